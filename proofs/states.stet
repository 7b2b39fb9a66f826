// The terms in which the steps of cleanup and of a purge describe a drive at one moment.

part of forgetflash

// The sectors and the blocks that a purge works on.

spec fn Drive.are_targets(self, sectors: [Int]) -> Bool {
  sectors.all_distinct(sector => sector) and every sector in sectors { @has_sector(sector) }
}

spec fn Drive.are_in_use(self, blocks: [Int]) -> Bool {
  blocks.all_distinct(block => block)
    and every block in blocks { @pool.has_block(block) and @stage(block) is not :free }
}

spec fn Drive.are_withdrawn(self, blocks: [Int]) -> Bool {
  blocks.all_distinct(block => block)
    and every block in blocks { @pool.has_block(block) and @stage(block) is :withdrawn }
}

// These blocks have live pages, and no block can take them.
spec fn Drive.are_stranded(self, blocks: [Int]) -> Bool {
  every block in blocks { @live_count(block) > 0 and @is_out_of_room() }
}

spec fn Drive.are_all_withdrawn_live(self) -> Bool {
  every block in 0..@chip.geometry.blocks {
    if @stage(block) is :withdrawn { @live_count(block) > 0 }
  }
}

spec fn Drive.withdrawn_count(self) -> Int {
  opaque

  claim result >= 0

  range_list(0, @chip.geometry.blocks).count(block => @stage(block) is :withdrawn)
}

spec fn Drive.holds_stale_page(self, block: Int) -> Bool {
  any page in 0..@page_count() { @block_at(page) == block and @is_stale(page) }
}

// Blocks that refuse.

// The block is stuck, and would refuse again.
spec fn Drive.has_refused(self, block: Int) -> Bool {
  @stage(block) is :stuck and @chip.refuses(block)
}

spec fn Drive.will_all_erase(self, blocks: [Int]) -> Bool {
  every block in blocks { not @chip.refuses(block) }
}

// The last of these blocks was tried, and refused.
spec fn Drive.ends_in_refusal(self, blocks: [Int]) -> Bool {
  blocks.last() is some(block) and @stage(block) is not :withdrawn and @chip.refuses(block)
}

// The room that there is for pages.

// Returns how many pages of this kind can be programmed before another block has to be opened.
spec fn Drive.room_for(self, sensitivity: Sensitivity) -> Int {
  if @pool.open_for(sensitivity) is some(block) { @chip.room_at(block) } else { 0 }
}

// The block takes no pages, though it has more room than the open block of its kind.
spec fn Drive.hides_room(self, block: Int) -> Bool {
  @stage(block) is :closed and @chip.room_at(block) > @room_for(@pool.state(block).sensitivity)
}

spec fn Drive.needs_free_block(self, block: Int) -> Bool {
  @live_count(block) > @room_for(@pool.state(block).sensitivity)
}

spec fn Drive.has_room_to_empty(self, block: Int) -> Bool {
  @pool.free_block_count() > 0 or not @needs_free_block(block)
}

// Returns how many blocks will be busy once this withdrawn one is empty.
spec fn Drive.busy_once_emptied(self, block: Int) -> Int {
  @pool.busy_count() + Int(@needs_free_block(block)) - Int(@live_count(block) > 0)
}

// If the next write opens a block, the working and spare ones are still kept.
spec fn Drive.can_afford_write(self, sensitivity: Sensitivity) -> Bool {
  @room_for(sensitivity) > 0 or @pool.busy_count() < @busy_limit()
}

// The room that cleanup could gain.

// Cleanup could gain room from this block, now or once it's closed.
spec fn Drive.has_waste(self, block: Int) -> Bool {
  (@stage(block) is :closed and @live_count(block) < @pool.pages_per_block)
    or (@stage(block) is :open and @live_count(block) < @chip.used(block))
}

// Counts those with waste among the first `blocks`. Each round of cleanup lowers this, which is why
// it ends.
spec fn Drive.wasteful_blocks(self, blocks: Int) -> Int {
  claim result >= 0

  if blocks <= 0 { 0 } else { @wasteful_blocks(blocks - 1) + Int(@has_waste(blocks - 1)) }
}

spec fn Drive.has_only_full_closed_blocks(self) -> Bool {
  every state in @pool.states() {
    if state.stage is :closed { state.live_pages == @pool.pages_per_block }
  }
}

// Emptying the block would gain room, and the open block of its kind can take its live pages.
spec fn Drive.can_clean_into_open_block(self, block: Int) -> Bool {
  @stage(block) is :closed
    and @live_count(block) < @pool.pages_per_block
    and @live_count(block) <= @room_for(@pool.state(block).sensitivity)
}

// Three blocks are free, or cleanup can do no more without risking the last free one.
spec fn Drive.has_regained_room(self) -> Bool {
  opaque
  if @pool.free_block_count() <= 1 {
    every block in 0..@chip.geometry.blocks { not @can_clean_into_open_block(block) }
  } else {
    @pool.free_block_count() >= 3 or @has_only_full_closed_blocks()
  }
}

// The block could be freed without moving anything.
spec fn Drive.is_erasable(self, block: Int) -> Bool {
  @stage(block) is :open | :closed | :stuck and @live_count(block) == 0 and not @chip.refuses(block)
}

spec fn Drive.has_none_erasable(self) -> Bool {
  every block in 0..@chip.geometry.blocks { not @is_erasable(block) }
}

spec fn Drive.is_out_of_room(self) -> Bool {
  @pool.free_block_count() == 0 and @has_none_erasable()
}
