// Keeps track of what each block is being used for. It never touches the chip.

import ./chains { Chains }

// The two kinds of write are kept in separate blocks.
pub type Sensitivity = ordinary | sensitive

// A block goes through these in order, and is then free again, or stuck if it wouldn't erase.
type Stage = free | open | closed | withdrawn | stuck

type Block { stage: Stage = :free, sensitivity: Sensitivity = :ordinary, live_pages: u32 = 0 }

pub type Pool {
  blocks: List<Block>,

  // Blocks are reused in the order that they were erased, which spreads the wear.
  free: Deque<u32>,

  // The block that's taking new pages, for each Sensitivity.
  open: [Int?; 2] = [none, none],

  // The closed blocks, in a chain for each rank, so that cleanup needn't search through them.
  closed: Chains,

  stuck: Set<Int> = Set(),
  pages_per_block: Int,
}

pub fn Pool.new(block_count: Int, pages_per_block: Int) -> Pool {
  var free = Deque<u32>()
  free.reserve(block_count)
  for block in 0..block_count { free.push_back(u32(block)) }
  Pool {
    blocks: List.filled(block_count, Block {}),
    free,
    closed: Chains(2 * (pages_per_block + 1), block_count),
    pages_per_block,
  }
}

// Blocks of one rank need the same room to empty, and those of a lower rank need no more.
fn Block.rank(self) -> Int { 2 * Int(@live_pages) + Int(@sensitivity) }

// This leaves out the stuck blocks' Set, which is empty on a healthy chip.
pub fn Pool.size_in_bytes(self) -> Int {
  record_size = 8
  free_slot_size = 8  // A Deque's slot also records whether it's in use.
  @blocks.size * (record_size + free_slot_size) + @closed.size_in_bytes()
}

pub fn Pool.free_count(self) -> Int { @free.size }

pub fn Pool.is_stuck(self, block: Int) -> Bool { @stuck.has(block) }

pub fn Pool.stuck_blocks(self) -> List<Int> { @stuck.keys().sorted() }

pub fn Pool.live_pages(self, block: Int) -> Int { @blocks[block].live_pages }

pub fn Pool.sensitivity(self, block: Int) -> Sensitivity { @blocks[block].sensitivity }

pub fn Pool.open_block(self, sensitivity: Sensitivity) -> Int? { @open[Int(sensitivity)] }

// Returns the block for the next page of this kind, and opens a free one if there's none.
pub fn Pool.destination(edit self, sensitivity: Sensitivity) -> Int {
  if @open_block(sensitivity) is some(block) { return block }

  block = Int(@free.pop_front() else panic("the caller has made sure of room"))
  @blocks[block] = Block { stage: :open, sensitivity }
  @open[Int(sensitivity)] = block
  block
}

pub fn Pool.add_live_page(edit self, block: Int) {
  require @blocks[block].stage is :open

  @blocks[block].live_pages += 1
}

pub fn Pool.remove_live_page(edit self, block: Int) {
  edit state = @blocks[block]
  state.live_pages -= 1
  if state.stage is :closed {
    @closed.remove(block)
    @closed.push(state.rank(), block)
  }
}

// Returns the closed block with the fewest live pages, among those that pass the test. A block
// whose pages are all live is never returned, since emptying it would gain nothing.
pub fn Pool.cheapest(self, can_be_emptied: fn(Int) -> Bool) -> Int? {
  for rank in 0..2 * @pages_per_block {
    if @closed.head(rank) is some(block) and can_be_emptied(block) { return block }
  }

  none
}

// Stops a block from taking new pages or being picked by cleanup, so that it can be erased.
pub fn Pool.withdraw(edit self, block: Int) {
  match @blocks[block].stage {
    :open => @open[Int(@sensitivity(block))] = none
    :closed => @closed.remove(block)
    :stuck => _ = @stuck.swap_remove(block)
    :free | :withdrawn => panic("only a block that's in use is withdrawn")
  }

  @blocks[block].stage = :withdrawn
}

// Leaves an open or withdrawn block for cleanup to deal with.
pub fn Pool.close(edit self, block: Int) {
  if @blocks[block].stage is not :withdrawn { @withdraw(block) }
  @blocks[block].stage = :closed
  @closed.push(@blocks[block].rank(), block)
}

// Takes back a withdrawn block that has been erased.
pub fn Pool.release(edit self, block: Int) {
  require @blocks[block].stage is :withdrawn

  @blocks[block].stage = :free
  @free.push_back(u32(block))
}

// Takes back a withdrawn block that refused to erase.
pub fn Pool.mark_stuck(edit self, block: Int) {
  require @blocks[block].stage is :withdrawn

  @blocks[block].stage = :stuck
  @stuck.add(block)
}
