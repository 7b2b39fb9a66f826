// The terms that a Drive's claims are written in. None of this is built into a program.

part of forgetflash

// One call of `write` that succeeded.
pub spec data Write { sector: Int, contents: List<u8>, sensitivity: Sensitivity }

// Returns what `read` would for this sector.
pub spec fn Drive.version(self, sector: Int) -> [u8]? {
  page = @copies.newest(sector)
  if @live.has(page) { @chip.contents(page) } else { none }
}

pub spec fn Drive.has_sector(self, sector: Int) -> Bool { 0 <= sector < @sector_count }

pub spec fn Drive.page_count(self) -> Int { @chip.geometry.page_count() }

pub spec fn Drive.block_at(self, page: Int) -> Int { @chip.geometry.block_at(page) }

// Returns the sector whose chain has this page, or `nothing`.
pub spec fn Drive.owner(self, page: Int) -> Int { @copies.chain_of(page) }

// The page holds a version of its owner that has been replaced, deleted or moved.
pub spec fn Drive.is_stale(self, page: Int) -> Bool {
  @owner(page) != nothing and not @live.has(page)
}

spec fn Drive.stage(self, block: Int) -> pool.Stage { @pool.state(block).stage }

spec fn Drive.live_count(self, block: Int) -> Int { @pool.state(block).live_pages }

spec fn was_written(
  writes: [Write],
  sector: Int,
  contents: [u8],
  sensitivity: Sensitivity,
) -> Bool {
  opaque
  any write in writes {
    write.sector == sector and write.contents == contents and write.sensitivity == sensitivity
  }
}

// Nothing that the caller chose has changed: the drive's shape, or which blocks are faulty.
pub spec fn Drive.has_same_setup(self, before: Drive) -> Bool {
  @chip.geometry == before.chip.geometry
    and @sector_count == before.sector_count
    and @spare_blocks == before.spare_blocks
    and every block in 0..@chip.geometry.blocks {
      @chip.refuses(block) == before.chip.refuses(block)
    }
}

// Nothing has been written, and every sector reads as before.
pub spec fn Drive.has_same_data(self, before: Drive) -> Bool {
  @has_same_setup(before)
    and @writes == before.writes
    and every sector in 0..@sector_count { @version(sector) == before.version(sector) }
}

// Live pages have been moved out of this withdrawn block, and nothing else has happened.
spec fn Drive.only_moved_from(self, before: Drive, block: Int) -> Bool {
  @has_same_data(before)
    and @has_no_new_waste(before)
    and @busy_once_emptied(block) <= before.busy_once_emptied(block)
    and @chip.used(block) == before.chip.used(block)
    and @pool.state(block).sensitivity == before.pool.state(block).sensitivity
    and (every other in 0..@chip.geometry.blocks {
      if before.stage(other) is :free | :open {
        @stage(other) is :free | :open | :closed
      } else {
        @stage(other) == before.stage(other)
      }
    })
    and every page in 0..@page_count() {
      if @block_at(page) == block {
        @owner(page) == before.owner(page) and (not @live.has(page) or before.live.has(page))
      } else {
        @is_still_stale(before, page) or not (@is_stale(page) or before.is_stale(page))
      }
    }
}

// Cleanup has run, and has left each withdrawn block alone but this one.
spec fn Drive.only_cleaned(self, before: Drive, reclaimed: Int) -> Bool {
  @has_same_data(before)
    and @pool.busy_count() <= before.pool.busy_count()
    and @blames_fairly(before)
    and @tracks_copies_since(before)
    and every block in 0..@chip.geometry.blocks {
      (@stage(block) is :withdrawn) == (block != reclaimed and before.stage(block) is :withdrawn)
        and (if before.has_refused(block) { @has_refused(block) })
    }
}

// Each of these withdrawn blocks has been erased, has refused, or was skipped and is still waiting.
spec fn Drive.has_tried(self, before: Drive, blocks: [Int], skipped: [Int]) -> Bool {
  @has_same_data(before)
    and @pool.busy_count() <= before.pool.busy_count()
    and @blames_fairly(before)
    and @tracks_copies_since(before)
    and @are_withdrawn(skipped)
    and (every block in skipped { blocks.has(block) })
    and (every block in blocks {
      skipped.has(block) or @has_refused(block) or not @holds_stale_page(block)
    })
    and every block in 0..@chip.geometry.blocks {
      (@stage(block) is :withdrawn)
          == (before.stage(block) is :withdrawn and (skipped.has(block) or not blocks.has(block)))
        and (if before.has_refused(block) { @has_refused(block) })
    }
}

// The block is stuck, and would refuse again.
spec fn Drive.has_refused(self, block: Int) -> Bool {
  @stage(block) is :stuck and @chip.refuses(block)
}

spec fn Drive.holds_stale_page(self, block: Int) -> Bool {
  any page in 0..@page_count() { @block_at(page) == block and @is_stale(page) }
}

spec fn Drive.are_erased(self, blocks: [Int]) -> Bool {
  every block in blocks { not @chip.refuses(block) and not @holds_stale_page(block) }
}

spec fn Drive.is_still_stale(self, before: Drive, page: Int) -> Bool {
  @is_stale(page) and before.is_stale(page) and @owner(page) == before.owner(page)
}

// Each stale copy in a block that won't erase is still in its chain.
spec fn Drive.keeps_unerasable_copies(self, before: Drive) -> Bool {
  every page in 0..@page_count() {
    if before.is_stale(page) and @chip.refuses(@block_at(page)) { @is_still_stale(before, page) }
  }
}

// Besides that, new stale copies have only been left in blocks that refused.
spec fn Drive.tracks_copies_since(self, before: Drive) -> Bool {
  @keeps_unerasable_copies(before) and every page in 0..@page_count() {
    if @is_stale(page) {
      @has_refused(@block_at(page)) or @is_still_stale(before, page)
    }
  }
}

// These blocks have been given this stage, and nothing else has changed.
spec fn Drive.only_staged(self, before: Drive, blocks: [Int], stage: pool.Stage) -> Bool {
  identical(self, Drive { ..before, pool: @pool })
    and @pool.free_blocks() == before.pool.free_blocks()
    and @pool.busy_count() <= before.pool.busy_count()
    and every block in 0..@chip.geometry.blocks {
      @stage(block) == (if blocks.has(block) { stage } else { before.stage(block) })
        and @live_count(block) == before.live_count(block)
        and @pool.state(block).sensitivity == before.pool.state(block).sensitivity
    }
}

spec fn Drive.are_withdrawn(self, blocks: [Int]) -> Bool {
  blocks.all_distinct(block => block)
    and every block in blocks { @pool.has_block(block) and @stage(block) is :withdrawn }
}

spec fn Drive.are_targets(self, sectors: [Int]) -> Bool {
  sectors.all_distinct(sector => sector) and every sector in sectors { @has_sector(sector) }
}

pub spec fn Drive.is_stale_copy(self, page: Int, sectors: [Int]) -> Bool {
  @is_stale(page) and sectors.has(@owner(page))
}

pub spec fn Drive.holds_stale_copy(self, block: Int, sectors: [Int]) -> Bool {
  any page in 0..@page_count() { @block_at(page) == block and @is_stale_copy(page, sectors) }
}

// The page's raw bytes give nothing away about these sectors. They're blank, or else they're just
// what the caller wrote to some other sector.
pub spec fn Drive.is_innocent(self, page: Int, sectors: [Int]) -> Bool {
  is_blank(@chip.contents(page)) or any write in @writes {
    write.contents == @chip.contents(page) and not sectors.has(write.sector)
  }
}

// The page's raw bytes are what one of these sectors reads as.
pub spec fn Drive.is_current_version(self, page: Int, sectors: [Int]) -> Bool {
  any sector in sectors { @version(sector) == @chip.contents(page) }
}

// The receipt names exactly the blocks that still hold stale copies of these sectors. Those that it
// blames for refusing do refuse, and it only strands one if no block is free.
pub spec fn Drive.agrees_with(self, receipt: Receipt, sectors: [Int]) -> Bool {
  (every page in 0..@page_count() {
    if @is_stale_copy(page, sectors) { receipt.names(@block_at(page)) and not receipt.is_success() }
  })
    and (every block in receipt.refused_blocks {
      @holds_stale_copy(block, sectors) and @chip.refuses(block)
    })
    and (every block in receipt.stranded_blocks {
      @holds_stale_copy(block, sectors) and @pool.free_blocks() == 0
    })
    and (every block in receipt.erased_blocks {
      not @chip.refuses(block) and not receipt.names(block)
    })
}

pub spec fn Receipt.names(self, block: Int) -> Bool {
  @refused_blocks.has(block) or @stranded_blocks.has(block)
}

// Cleanup could gain room from this block, now or once it's closed.
spec fn Drive.has_waste(self, block: Int) -> Bool {
  (@stage(block) is :closed and @live_count(block) < @pool.pages_per_block)
    or (@stage(block) is :open and @live_count(block) < @chip.used(block))
}

spec fn Drive.has_no_new_waste(self, before: Drive) -> Bool {
  every block in 0..@chip.geometry.blocks {
    if @has_waste(block) { before.has_waste(block) }
  }
}

// Counts them among the first `blocks`. Each round of cleanup lowers this, which is why it ends.
spec fn Drive.wasteful_blocks(self, blocks: Int) -> Int {
  claim result >= 0

  if blocks <= 0 { 0 } else { @wasteful_blocks(blocks - 1) + Int(@has_waste(blocks - 1)) }
}

// Returns how many pages of this kind fit before another block has to be opened.
spec fn Drive.room_for(self, sensitivity: Sensitivity) -> Int {
  if @pool.open_for(sensitivity) is some(block) {
    @pool.pages_per_block - @chip.used(block)
  } else {
    0
  }
}

spec fn Drive.needs_free_block(self, block: Int) -> Bool {
  @live_count(block) > @room_for(@pool.state(block).sensitivity)
}

spec fn Drive.has_room_to_empty(self, block: Int) -> Bool {
  @pool.free_blocks() > 0 or not @needs_free_block(block)
}

// This is true of a new drive, and each call keeps it so. No block is left withdrawn, and the
// working and spare blocks are all free, apart from any that make up for stuck ones.
pub spec fn Drive.is_at_rest(self) -> Bool {
  @has_none_withdrawn() and @pool.busy_count() <= @busy_limit()
}

spec fn Drive.has_none_withdrawn(self) -> Bool {
  every block in 0..@chip.geometry.blocks { @stage(block) is not :withdrawn }
}

spec fn Drive.busy_limit(self) -> Int { @chip.geometry.blocks - working_blocks - @spare_blocks }

// Returns the size of `stuck_blocks()`.
pub spec fn Drive.stuck_count(self) -> Int { @pool.stuck_count() }

// A block only becomes stuck by refusing to erase.
pub spec fn Drive.blames_fairly(self, before: Drive) -> Bool {
  every block in 0..@chip.geometry.blocks {
    if @stage(block) is :stuck { @chip.refuses(block) or before.stage(block) is :stuck }
  }
}

// Returns how many blocks will be busy once this withdrawn one is empty.
spec fn Drive.busy_once_emptied(self, block: Int) -> Int {
  @pool.busy_count() + Int(@needs_free_block(block)) - Int(@live_count(block) > 0)
}

// If the next write opens a block, the working and spare ones are still kept.
spec fn Drive.can_afford_write(self, sensitivity: Sensitivity) -> Bool {
  @room_for(sensitivity) > 0 or @pool.busy_count() < @busy_limit()
}

spec fn Drive.has_only_full_closed_blocks(self) -> Bool {
  every state in @pool.states() {
    if state.stage is :closed { state.live_pages == @pool.pages_per_block }
  }
}

// These blocks have live pages, and no block is free to take them.
spec fn Drive.are_stranded(self, blocks: [Int]) -> Bool {
  every block in blocks { @live_count(block) > 0 and @pool.free_blocks() == 0 }
}

// A purge only strands a block once the stuck ones outnumber the spares by two.
pub spec fn Drive.had_room_for(self, receipt: Receipt) -> Bool {
  receipt.stranded_blocks.size == 0 or @stuck_count() >= @spare_blocks + 2
}

// If the page held a sector's current version, it still does.
pub spec fn Drive.has_not_moved(self, before: Drive, page: Int) -> Bool {
  if before.live.has(page) { @live.has(page) and @owner(page) == before.owner(page) } else { true }
}

spec fn Drive.only_moved_out_of(self, before: Drive, blocks: [Int]) -> Bool {
  every page in 0..@page_count() { blocks.has(@block_at(page)) or @has_not_moved(before, page) }
}

spec fn Drive.will_all_erase(self, blocks: [Int]) -> Bool {
  every block in blocks { not @chip.refuses(block) }
}

pub spec fn Drive.holds_any_copy(self, block: Int, sectors: [Int]) -> Bool {
  any page in 0..@page_count() { @block_at(page) == block and sectors.has(@owner(page)) }
}
