// Keeps track of what each block is being used for. It never touches the chip.

// The two kinds of write are kept in separate blocks.
pub type Sensitivity = ordinary | sensitive

pub type Pool {
  free: Deque<u32>,

  // The block that's taking new pages, for each Sensitivity.
  open: [Int?; 2] = [none, none],
}

pub fn Pool.new(block_count: Int) -> Pool {
  Pool { free: Deque.of(List.filled_by(block_count, block => u32(block))) }
}

pub fn Pool.free_count(self) -> Int { @free.size }

pub fn Pool.open_block(self, sensitivity: Sensitivity) -> Int? { @open[Int(sensitivity)] }

// Returns the block for the next page of this kind, and opens a free one if there's none.
pub fn Pool.destination(edit self, sensitivity: Sensitivity) -> Int {
  if @open_block(sensitivity) is some(block) { return block }

  block = Int(@free.pop_front() else panic("the caller has made sure of room"))
  @open[Int(sensitivity)] = block
  block
}

pub fn Pool.close(edit self, sensitivity: Sensitivity) { @open[Int(sensitivity)] = none }
