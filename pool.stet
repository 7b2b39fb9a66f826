// Keeps track of what each block is being used for. It never changes the chip.

part ranks
part proofs/queues

import ./chains { Chains, nothing, oldest_first }
import ./chip { Chip }

// The two kinds of write are kept in separate blocks.
pub type Sensitivity = ordinary | sensitive

// A block goes through these in order, and is then free again, or stuck if it wouldn't erase. A
// write or a purge that retries a stuck block withdraws it again. A purge that's short of room may
// also reopen a block to use its blank pages, and closes those that it strands.
pub type Stage = free | open | closed | withdrawn | stuck

pub data Block { stage: Stage = :free, sensitivity: Sensitivity = :ordinary, live_pages: u32 = 0 }

pub type Pool {
  blocks: List<Block>,

  // Blocks are reused in the order that they were erased, which spreads the wear.
  free: Deque<u32>,

  // The block that's taking new pages, for each Sensitivity.
  open: [Int?; 2] = [none, none],

  // The closed blocks, in a chain for each rank, so that cleanup needn't search through them.
  closed: Chains,

  stuck: Set<Int> = Set(),
  pub readonly pages_per_block: Int,
  pub readonly total_live_pages: u32 = 0,
}
  claim @pages_per_block >= 1 and @blocks.size * @pages_per_block <= u32.max_value()
  claim @closed.item_count() == @blocks.size and @closed.chain_count() == 2 * (@pages_per_block + 1)
  claim every state in @blocks { state.live_pages <= @pages_per_block }
  claim every state in @blocks {
    if state.stage is :free | :stuck { state.live_pages == 0 }
  }
  claim @total_live_pages == @blocks.sum(state => state.live_pages)
  // Each of the other tables agrees with the blocks' stages.
  claim every block in @free.items() { block < @blocks.size and @blocks[block].stage is :free }
  claim @free.items().all_distinct(block => block)
  claim every kind: Sensitivity {
    if @open[Int(kind)] is some(block) {
      @has_block(block) and @blocks[block].stage is :open and @blocks[block].sensitivity == kind
    }
  }
  claim every block, state in @blocks {
    if state.stage is :open { @open[Int(state.sensitivity)] == block }
  }
  claim every block, state in @blocks {
    @closed.chain_of(block) == if state.stage is :closed { state.rank() } else { nothing }
  }
  claim every block in @stuck { @has_block(block) }
  claim every block, state in @blocks { @stuck.has(block) == (state.stage is :stuck) }
  claim @free_block_count() == @blocks.count(state => state.stage is :free)
  claim @stuck_count() == @blocks.count(state => state.stage is :stuck)
  claim Int(@open[0] is not none) + Int(@open[1] is not none)
    == @blocks.count(state => state.stage is :open)

pub spec fn Pool.block_count(self) -> Int { @blocks.size }

pub spec fn Pool.free_block_count(self) -> Int { @free.items().size }

pub spec fn Pool.states(self) -> [Block] { @blocks }

// A block that isn't busy is free or stuck, or can become so without using another.
pub spec fn Block.is_busy(self) -> Bool {
  @stage is :open | :closed or (@stage is :withdrawn and @live_pages > 0)
}

pub spec fn Pool.busy_count(self) -> Int {
  opaque
  @blocks.count(state => state.is_busy())
}

pub spec fn Pool.open_for(self, sensitivity: Sensitivity) -> Int? { @open[Int(sensitivity)] }

pub spec fn Pool.has_block(self, block: Int) -> Bool { 0 <= block < @blocks.size }

pub spec fn Pool.state(self, block: Int) -> Block { @blocks.get(block) else Block {} }

// This block is now in this state, and every other is as it was.
pub spec fn Pool.only_set(self, before: Pool, block: Int, state: Block) -> Bool {
  @pages_per_block == before.pages_per_block
    and before.has_block(block)
    and @blocks == before.blocks.with_item_at(block, state)
    and @busy_count() - Int(state.is_busy())
      == before.busy_count() - Int(before.state(block).is_busy())
}

pub spec fn Pool.has_same_room(self, before: Pool) -> Bool {
  @free.size == before.free.size and @open == before.open
}

pub spec fn Pool.only_staged(self, before: Pool, block: Int, stage: Stage) -> Bool {
  @only_set(before, block, Block { ..before.state(block), stage })
}

pub fn Pool.new(block_count: Int, pages_per_block: Int) -> Pool {
  require block_count >= 0 and pages_per_block >= 1
  require 2 * (pages_per_block + 1) + block_count <= u32.max_value()
  require block_count * pages_per_block <= u32.max_value()

  claim result.block_count() == block_count and result.pages_per_block == pages_per_block
  claim every block in 0..block_count { result.state(block).stage is :free }
  claim result.busy_count() == 0

  var free = Deque<u32>()
  free.reserve(block_count)
  for block in 0..block_count {
    invariant free.items().size == block and every at, queued in free.items() { queued == at }

    free.push_back(u32(block))
  }

  Pool {
    blocks: List.filled(block_count, Block {}),
    free,
    closed: Chains(2 * (pages_per_block + 1), block_count),
    pages_per_block,
  }
}

// Makes a pool whose blocks are in these states, and wait in the order that `positions` gave.
// Returns none if a block is withdrawn, a free or stuck one has live pages, or two of a kind are
// open.
pub fn Pool.restore(states: [Block], positions: [u32], pages_per_block: Int) -> Pool? {
  require pages_per_block >= 1 and positions.size == states.size
  require 2 * (pages_per_block + 1) + states.size <= u32.max_value()
  require states.size * pages_per_block <= u32.max_value()
  proved require every state in states { state.live_pages <= pages_per_block }

  claim if result is some(pool) {
    pool.pages_per_block == pages_per_block
      and pool.states() == states
      and pool.is_ordered_by(positions)
  }

  claim (result is not none) == can_be_restored(states)

  prove states.sum(state => state.live_pages) <= states.size * pages_per_block

  // A withdrawn block is in none of the tables, so each can join its own in the usual way.
  var pool = Pool {
    blocks: states.map(state => Block { ..state, stage: :withdrawn }),
    free: Deque(),
    closed: Chains(2 * (pages_per_block + 1), states.size),
    pages_per_block,
    total_live_pages: u32(states.sum(state => state.live_pages)),
  }

  pool.free.reserve(states.size)
  order = oldest_first(positions)
  for done, block in order {
    invariant pool.pages_per_block == pages_per_block and pool.block_count() == states.size
    invariant pool.is_ordered_by(positions)
    invariant every other, state in states {
      if order[..done].has(other) {
        pool.state(other) == state and state.stage is not :withdrawn
      } else {
        pool.state(other) == Block { ..state, stage: :withdrawn }
      }
    }

    prove every other in 0..states.size {
      pool.state(other).stage is :withdrawn or positions[other] <= positions[block]
    }

    if not pool.take_back(block, states[block].stage) { return none }
  }

  pool
}

// Gives a withdrawn block this stage, or returns false if it can't have it.
fn Pool.take_back(edit self, block: Int, stage: Stage) -> Bool {
  require @blocks[block].stage is :withdrawn

  claim if result { @only_staged(old self, block, stage) }
  claim result == match stage {
    :free | :stuck => (old self).state(block).live_pages == 0
    :open => (old self).open_for((old self).state(block).sensitivity) is none
    :closed => true
    :withdrawn => false
  }

  claim if result {
    @free.items()
      == if stage is :free { (old @free).items() + [u32(block)] } else { (old @free).items() }
  }

  claim every a in 0..@block_count() {
    every b in 0..@block_count() {
      if @closed.is_older(a, b) { b == block or (old @closed).is_older(a, b) }
    }
  }

  match stage {
    :free if @live_pages(block) == 0 => @release(block)
    :stuck if @live_pages(block) == 0 => @mark_stuck(block)
    :closed => @close(block)
    :open if @open_block(@sensitivity(block)) is none => {
      @blocks[block].stage = :open
      @open[Int(@blocks[block].sensitivity)] = block
    }
    else => return false
  }

  true
}

// This leaves out the stuck blocks' Set, which is empty on a healthy chip.
pub fn Pool.size_in_bytes(self) -> Int {
  record_size = 8
  free_slot_size = 8  // A Deque's slot also records whether it's in use.
  @blocks.size * (record_size + free_slot_size) + @closed.size_in_bytes()
}

pub fn Pool.free_count(self) -> Int { @free.size }

pub fn Pool.stuck_count(self) -> Int { @stuck.size }

pub fn Pool.is_stuck(self, block: Int) -> Bool { @stuck.has(block) }

pub fn Pool.stage(self, block: Int) -> Stage {
  require 0 <= block < @blocks.size

  @blocks[block].stage
}

// The block has been programmed, holds nothing live, and isn't already on its way to be erased.
pub fn Pool.is_dead(self, block: Int) -> Bool {
  require 0 <= block < @blocks.size

  @blocks[block].stage is :open | :closed | :stuck and @blocks[block].live_pages == 0
}

pub fn Pool.stuck_blocks(self) -> List<Int> {
  claim every block in result { @has_block(block) and @state(block).stage is :stuck }
  claim every block in 0..@block_count() {
    if @state(block).stage is :stuck { result.has(block) }
  }

  claim result.all_distinct(block => block) and result.size == @stuck_count()

  @stuck.keys().sorted()
}

// Returns each block's position among the free ones, or among the closed ones of its rank. It's 0
// for the one that has waited longest, and for a block in any other stage.
pub fn Pool.positions(self) -> List<u32> {
  claim @has_positions(result)

  var positions = @closed.places().map(place => place?.position else 0)
  for position, block in @free {
    invariant positions.size == @blocks.size and @closed.has_positions(positions)
    invariant every at in 0..position { positions[@free.items()[at]] == at }
    invariant every other, state in @blocks {
      state.stage is :free | :closed or positions[other] == 0
    }

    positions[block] = u32(position)
  }

  positions
}

pub fn Pool.live_pages(self, block: Int) -> Int {
  require 0 <= block < @blocks.size

  @blocks[block].live_pages
}

pub fn Pool.sensitivity(self, block: Int) -> Sensitivity {
  require 0 <= block < @blocks.size

  @blocks[block].sensitivity
}

pub fn Pool.open_block(self, sensitivity: Sensitivity) -> Int? { @open[Int(sensitivity)] }

// Returns the block for the next page of this kind, and opens a free one if there's none.
pub fn Pool.destination(edit self, sensitivity: Sensitivity) -> Int {
  require @open_block(sensitivity) is not none or @free_count() > 0

  claim @open_block(sensitivity) == result
  claim if (old self).open_block(sensitivity) is some(block) {
    result == block and identical(self, old self)
  } else {
    (old self).state(result).stage is :free
      and @only_set(old self, result, Block { stage: :open, sensitivity })
      and @free_block_count() == (old self).free_block_count() - 1
  }

  if @open_block(sensitivity) is some(block) { return block }

  block = Int(@free.pop_front() else never)
  @blocks[block] = Block { stage: :open, sensitivity }
  @open[Int(sensitivity)] = block
  block
}

pub fn Pool.add_live_page(edit self, block: Int) {
  spec before = (old self).state(block)

  require @blocks[block].stage is :open and @blocks[block].live_pages < @pages_per_block

  claim @only_set(old self, block, Block { ..before, live_pages: before.live_pages + 1 })
  claim @free_block_count() == (old self).free_block_count()

  @blocks[block].live_pages += 1
  prove @blocks.sum(state => state.live_pages) <= @blocks.size * @pages_per_block
  @total_live_pages += 1
}

pub fn Pool.remove_live_page(edit self, block: Int) {
  spec before = (old self).state(block)

  require @blocks[block].live_pages > 0

  claim @only_set(old self, block, Block { ..before, live_pages: before.live_pages - 1 })
  claim @has_same_room(old self)

  @total_live_pages -= 1
  edit state = @blocks[block]
  state.live_pages -= 1
  if state.stage is :closed {
    @closed.remove(block)
    @closed.push(state.rank(), block)
  }
}

// Stops a block from taking new pages or being picked by cleanup, so that it can be erased.
pub fn Pool.withdraw(edit self, block: Int) {
  require @blocks[block].stage is not :free

  claim @only_staged(old self, block, :withdrawn)
    and @free_block_count() == (old self).free_block_count()
  claim (old self).state(block).stage is :open or @has_same_room(old self)

  match @blocks[block].stage {
    :open => @open[Int(@blocks[block].sensitivity)] = none
    :closed => @closed.remove(block)
    :stuck => _ = @stuck.swap_remove(block)
    :withdrawn => {}
    :free => never
  }

  @blocks[block].stage = :withdrawn
}

// Leaves an open or withdrawn block for cleanup to deal with.
pub fn Pool.close(edit self, block: Int) {
  require @blocks[block].stage is :open | :withdrawn

  claim @only_staged(old self, block, :closed)
    and @free_block_count() == (old self).free_block_count()

  @withdraw(block)
  @blocks[block].stage = :closed
  @closed.push(@blocks[block].rank(), block)
}

// Makes a closed or withdrawn block take the new pages of its kind, and closes the one that did.
pub fn Pool.reopen(edit self, block: Int) {
  spec kind = (old self).state(block).sensitivity

  require @blocks[block].stage is :closed | :withdrawn

  claim @block_count() == (old self).block_count() and @pages_per_block == old @pages_per_block
  claim @free_block_count() == (old self).free_block_count()
  claim if (old self).state(block).is_busy() { @busy_count() == (old self).busy_count() }
  claim every other in 0..@block_count() {
    before = (old self).state(other)
    stage = if (old self).open_for(kind) == other { Stage.closed } else { before.stage }
    @state(other) == Block { ..before, stage: if other == block { :open } else { stage } }
  }

  claim every other: Sensitivity {
    @open_for(other) == if other == kind { some(block) } else { (old self).open_for(other) }
  }

  sensitivity = @blocks[block].sensitivity
  if @open_block(sensitivity) is some(current) { @close(current) }
  @withdraw(block)
  @blocks[block].stage = :open
  @open[Int(sensitivity)] = block
}

// Takes back a withdrawn block that has been erased.
pub fn Pool.release(edit self, block: Int) {
  require @blocks[block].stage is :withdrawn and @blocks[block].live_pages == 0

  claim @only_staged(old self, block, :free)
    and @free_block_count() == (old self).free_block_count() + 1

  @blocks[block].stage = :free
  @free.push_back(u32(block))
}

// Takes back a withdrawn block that refused to erase.
pub fn Pool.mark_stuck(edit self, block: Int) {
  require @blocks[block].stage is :withdrawn and @blocks[block].live_pages == 0

  claim @only_staged(old self, block, :stuck)
    and @free_block_count() == (old self).free_block_count()

  @blocks[block].stage = :stuck
  @stuck.add(block)
}
