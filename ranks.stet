// Keeps blocks in a chain for each rank, so that the emptiest can be found without a scan. The pool
// ranks its closed blocks, and a purge that's short of room ranks the withdrawn ones.

part of pool

// Blocks of one rank need the same room to empty, and those of a lower rank need no more.
fn Block.rank(self) -> Int { 2 * Int(@live_pages) + Int(@sensitivity) }

pub fn Pool.rank(self, block: Int) -> Int {
  require 0 <= block < @blocks.size

  @blocks[block].rank()
}

pub fn Pool.rank_count(self) -> Int { 2 * (@pages_per_block + 1) }

// This doesn't call `rank_count`, since an importer can't rule out a panic by a claim that runs
// code.
pub spec fn Pool.has_chain_for_each_rank(self, ranked: Chains) -> Bool {
  ranked.chain_count() == 2 * (@pages_per_block + 1) and ranked.item_count() == @block_count()
}

pub spec fn Pool.rank_at(self, block: Int) -> Int {
  2 * @state(block).live_pages + Int(@state(block).sensitivity)
}

// Each block in these chains is in the one for its rank.
pub spec fn Pool.is_chained_by_rank(self, ranked: Chains) -> Bool {
  @has_chain_for_each_rank(ranked) and every block in 0..@block_count() {
    ranked.chain_of(block) == nothing or ranked.chain_of(block) == @rank_at(block)
  }
}

// A number of pages for each kind of block.
pub data PageCounts { ordinary: Int, sensitive: Int }

fn PageCounts.of(self, sensitivity: Sensitivity) -> Int {
  if sensitivity is :sensitive { @sensitive } else { @ordinary }
}

const any_number = PageCounts { ordinary: Int.max_value(), sensitive: Int.max_value() }

// The most pages that a block may have, for a search to return it.
pub data Limits { live: PageCounts = any_number, live_and_blank: PageCounts = any_number }

pub spec fn Pool.meets(self, block: Int, chip: Chip, limits: Limits) -> Bool {
  live = Int(@state(block).live_pages)
  live_and_blank = live + chip.room_at(block)
  match @state(block).sensitivity {
    :ordinary => live <= limits.live.ordinary and live_and_blank <= limits.live_and_blank.ordinary
    :sensitive =>
      live <= limits.live.sensitive and live_and_blank <= limits.live_and_blank.sensitive
  }
}

pub fn Pool.is_within(self, block: Int, chip: Chip, limits: Limits) -> Bool {
  proved require @has_block(block) and chip.geometry.blocks == @block_count()

  claim result == @meets(block, chip, limits)

  @live_pages(block) <= limits.live.of(@sensitivity(block))
    and @live_pages(block) + chip.room(block) <= limits.live_and_blank.of(@sensitivity(block))
}

// Of the ranked blocks that are within the limits, returns the one with the fewest live pages. It's
// inline so that cleanup doesn't pay for a limit that it doesn't set.
pub inline fn Pool.emptiest(self, ranked: Chains, chip: Chip, limits: Limits) -> Int? {
  proved require @is_chained_by_rank(ranked) and chip.geometry.blocks == @block_count()

  claim if result is some(block) {
    @has_block(block) and ranked.chain_of(block) != nothing and @meets(block, chip, limits)
  }

  claim every other in 0..@block_count() {
    if ranked.chain_of(other) != nothing and @meets(other, chip, limits) {
      result is some(block) and @state(block).live_pages <= @state(other).live_pages
    }
  }

  for rank in 0..@rank_count() {
    invariant every other in 0..@block_count() {
      if 0 <= ranked.chain_of(other) < rank { not @meets(other, chip, limits) }
    }

    // No chain reaches this bound. It shows an importer that the walk ends.
    var next = ranked.head(rank)
    for steps in 0..@blocks.size + 1 {
      invariant if next is some(rest) { ranked.position(rest) + steps <= @blocks.size }
      invariant if next is some(rest) { @has_block(rest) and ranked.chain_of(rest) == rank }
      invariant every other in 0..@block_count() {
        if ranked.chain_of(other) == rank and @meets(other, chip, limits) {
          next is some(rest) and (other == rest or ranked.is_older(other, rest))
        }
      }

      block = next else break

      // If this one has too many live pages, so has every block of its rank.
      if @live_pages(block) > limits.live.of(@sensitivity(block)) { break }
      if @is_within(block, chip, limits) { return block }
      next = ranked.next_older(block)
    }
  }

  none
}

pub inline fn Pool.emptiest_closed(self, chip: Chip, limits: Limits) -> Int? {
  proved require chip.geometry.blocks == @block_count()

  claim if result is some(block) {
    @has_block(block) and @state(block).stage is :closed and @meets(block, chip, limits)
  }

  claim every other, state in @blocks {
    if state.stage is :closed and @meets(other, chip, limits) {
      result is some(block) and @state(block).live_pages <= state.live_pages
    }
  }

  @emptiest(@closed, chip, limits)
}
