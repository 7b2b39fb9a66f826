// The terms in which the steps of cleanup and of a purge say what they change.

part of forgetflash

// Live pages have been moved out of this withdrawn block, and nothing else has happened.
spec fn Drive.only_moved_from(self, before: Drive, block: Int) -> Bool {
  @has_same_data(before)
    and @has_no_new_waste(before)
    and @busy_once_emptied(block) <= before.busy_once_emptied(block)
    and @chip.used(block) == before.chip.used(block)
    and @pool.state(block).sensitivity == before.pool.state(block).sensitivity
    and (every other in 0..@chip.geometry.blocks {
      if before.stage(other) is :free | :open {
        @stage(other) is :free | :open | :closed
      } else {
        @stage(other) == before.stage(other)
      }
    })
    and every page in 0..@page_count() {
      if @block_at(page) == block {
        @owner(page) == before.owner(page) and (not @live.has(page) or before.live.has(page))
      } else {
        @is_still_stale(before, page) or not (@is_stale(page) or before.is_stale(page))
      }
    }
}

// Cleanup has run. Of the withdrawn blocks, it has only reclaimed this one, which may be `nothing`.
spec fn Drive.only_cleaned(self, before: Drive, reclaimed: Int) -> Bool {
  @has_same_data(before)
    and @pool.busy_count() <= before.pool.busy_count()
    and @blames_fairly(before)
    and @tracks_copies_since(before)
    and every block in 0..@chip.geometry.blocks {
      (@stage(block) is :withdrawn) == (block != reclaimed and before.stage(block) is :withdrawn)
        and (if before.has_refused(block) { @has_refused(block) })
    }
}

// Each of these withdrawn blocks has been erased, has refused, or was skipped and is still waiting.
spec fn Drive.has_tried(self, before: Drive, blocks: [Int], skipped: [Int]) -> Bool {
  @has_same_data(before)
    and @pool.busy_count() <= before.pool.busy_count()
    and @blames_fairly(before)
    and @tracks_copies_since(before)
    and @are_withdrawn(skipped)
    and (every block in skipped { blocks.has(block) })
    and (every block in blocks {
      skipped.has(block) or @has_refused(block) or not @holds_stale_page(block)
    })
    and every block in 0..@chip.geometry.blocks {
      (@stage(block) is :withdrawn)
          == (before.stage(block) is :withdrawn and (skipped.has(block) or not blocks.has(block)))
        and (if before.has_refused(block) { @has_refused(block) })
    }
}

// Other blocks may now be the open ones, and nothing else has changed.
spec fn Drive.only_reopened(self, before: Drive) -> Bool {
  identical(self, Drive { ..before, pool: @pool })
    and @pool.free_blocks() == before.pool.free_blocks()
    and @pool.busy_count() == before.pool.busy_count()
    and every block in 0..@chip.geometry.blocks {
      @live_count(block) == before.live_count(block)
        and if before.stage(block) is :open | :closed {
          @stage(block) is :open | :closed
        } else {
          @stage(block) == before.stage(block)
        }
    }
}

// These blocks have been given this stage, and nothing else has changed.
spec fn Drive.only_staged(self, before: Drive, blocks: [Int], stage: pool.Stage) -> Bool {
  identical(self, Drive { ..before, pool: @pool })
    and @pool.free_blocks() == before.pool.free_blocks()
    and @pool.busy_count() <= before.pool.busy_count()
    and every block in 0..@chip.geometry.blocks {
      @stage(block) == (if blocks.has(block) { stage } else { before.stage(block) })
        and @live_count(block) == before.live_count(block)
        and @pool.state(block).sensitivity == before.pool.state(block).sensitivity
    }
}

spec fn Drive.only_moved_out_of(self, before: Drive, blocks: [Int]) -> Bool {
  every page in 0..@page_count() { blocks.has(@block_at(page)) or @has_not_moved(before, page) }
}

spec fn Drive.are_targets(self, sectors: [Int]) -> Bool {
  sectors.all_distinct(sector => sector) and every sector in sectors { @has_sector(sector) }
}

spec fn Drive.are_withdrawn(self, blocks: [Int]) -> Bool {
  blocks.all_distinct(block => block)
    and every block in blocks { @pool.has_block(block) and @stage(block) is :withdrawn }
}

spec fn Drive.are_in_use(self, blocks: [Int]) -> Bool {
  blocks.all_distinct(block => block)
    and every block in blocks { @pool.has_block(block) and @stage(block) is not :free }
}

// These blocks have live pages, and no block can take them.
spec fn Drive.are_stranded(self, blocks: [Int]) -> Bool {
  every block in blocks { @live_count(block) > 0 and @is_out_of_room() }
}

spec fn Drive.will_all_erase(self, blocks: [Int]) -> Bool {
  every block in blocks { not @chip.refuses(block) }
}

// The last of these blocks was tried, and refused.
spec fn Drive.ends_in_refusal(self, blocks: [Int], skipped: [Int]) -> Bool {
  blocks.last() is some(block) and not skipped.has(block) and @chip.refuses(block)
}

// Three blocks are free, or cleanup can do no more without risking the last free one.
spec fn Drive.has_regained_room(self) -> Bool {
  opaque
  if @pool.free_blocks() <= 1 {
    every block in 0..@chip.geometry.blocks { not @fits_in_open_block(block) }
  } else {
    @pool.free_blocks() >= 3 or @has_only_full_closed_blocks()
  }
}

// The block is stuck, and would refuse again.
spec fn Drive.has_refused(self, block: Int) -> Bool {
  @stage(block) is :stuck and @chip.refuses(block)
}

spec fn Drive.holds_stale_page(self, block: Int) -> Bool {
  any page in 0..@page_count() { @block_at(page) == block and @is_stale(page) }
}

spec fn Drive.is_still_stale(self, before: Drive, page: Int) -> Bool {
  @is_stale(page) and before.is_stale(page) and @owner(page) == before.owner(page)
}

// Each stale copy in a block that won't erase is still in its chain.
spec fn Drive.keeps_unerasable_copies(self, before: Drive) -> Bool {
  every page in 0..@page_count() {
    if before.is_stale(page) and @chip.refuses(@block_at(page)) { @is_still_stale(before, page) }
  }
}

// Besides that, new stale copies have only been left in blocks that refused.
spec fn Drive.tracks_copies_since(self, before: Drive) -> Bool {
  @keeps_unerasable_copies(before) and every page in 0..@page_count() {
    if @is_stale(page) {
      @has_refused(@block_at(page)) or @is_still_stale(before, page)
    }
  }
}

// Returns how many pages of this kind fit before another block has to be opened.
spec fn Drive.room_for(self, sensitivity: Sensitivity) -> Int {
  if @pool.open_for(sensitivity) is some(block) {
    @pool.pages_per_block - @chip.used(block)
  } else {
    0
  }
}

spec fn Drive.needs_free_block(self, block: Int) -> Bool {
  @live_count(block) > @room_for(@pool.state(block).sensitivity)
}

spec fn Drive.has_room_to_empty(self, block: Int) -> Bool {
  @pool.free_blocks() > 0 or not @needs_free_block(block)
}

// Returns how many blocks will be busy once this withdrawn one is empty.
spec fn Drive.busy_once_emptied(self, block: Int) -> Int {
  @pool.busy_count() + Int(@needs_free_block(block)) - Int(@live_count(block) > 0)
}

// If the next write opens a block, the working and spare ones are still kept.
spec fn Drive.can_afford_write(self, sensitivity: Sensitivity) -> Bool {
  @room_for(sensitivity) > 0 or @pool.busy_count() < @busy_limit()
}

spec fn Drive.has_only_full_closed_blocks(self) -> Bool {
  every state in @pool.states() {
    if state.stage is :closed { state.live_pages == @pool.pages_per_block }
  }
}

// Cleanup could gain room from this block, now or once it's closed.
spec fn Drive.has_waste(self, block: Int) -> Bool {
  (@stage(block) is :closed and @live_count(block) < @pool.pages_per_block)
    or (@stage(block) is :open and @live_count(block) < @chip.used(block))
}

// The block could be freed without moving anything.
spec fn Drive.is_erasable(self, block: Int) -> Bool {
  @stage(block) is :open | :closed | :stuck and @live_count(block) == 0 and not @chip.refuses(block)
}

spec fn Drive.has_none_erasable(self) -> Bool {
  every block in 0..@chip.geometry.blocks { not @is_erasable(block) }
}

spec fn Drive.is_out_of_room(self) -> Bool { @pool.free_blocks() == 0 and @has_none_erasable() }

spec fn Drive.has_no_new_waste(self, before: Drive) -> Bool {
  every block in 0..@chip.geometry.blocks {
    (if @has_waste(block) { before.has_waste(block) })
      and (if @is_erasable(block) { before.is_erasable(block) })
  }
}

// Counts those with waste among the first `blocks`. Each round of cleanup lowers this, which is why
// it ends.
spec fn Drive.wasteful_blocks(self, blocks: Int) -> Int {
  claim result >= 0

  if blocks <= 0 { 0 } else { @wasteful_blocks(blocks - 1) + Int(@has_waste(blocks - 1)) }
}
