// The terms that a Drive's public claims are written in. None of this is built into a program.

part of forgetflash

// One call of `write` that succeeded.
pub spec data Write { sector: Int, contents: List<u8>, sensitivity: Sensitivity }

spec fn was_written(
  writes: [Write],
  sector: Int,
  contents: [u8],
  sensitivity: Sensitivity,
) -> Bool {
  opaque
  any write in writes {
    write.sector == sector and write.contents == contents and write.sensitivity == sensitivity
  }
}

// Returns what `read` would for this sector.
pub spec fn Drive.version(self, sector: Int) -> [u8]? {
  page = @copies.newest(sector)
  if @live.has(page) { @chip.contents(page) } else { none }
}

pub spec fn Drive.has_sector(self, sector: Int) -> Bool { 0 <= sector < @sector_count }

pub spec fn Drive.page_count(self) -> Int { @chip.geometry.page_count() }

pub spec fn Drive.block_at(self, page: Int) -> Int { @chip.geometry.block_at(page) }

// Returns the sector whose chain has this page, or `nothing`.
pub spec fn Drive.owner(self, page: Int) -> Int { @copies.chain_of(page) }

// The page holds a version of its owner that has been replaced, deleted or moved.
pub spec fn Drive.is_stale(self, page: Int) -> Bool {
  @owner(page) != nothing and not @live.has(page)
}

pub spec fn Drive.is_stale_copy(self, page: Int, sectors: [Int]) -> Bool {
  @is_stale(page) and sectors.has(@owner(page))
}

pub spec fn Drive.holds_any_copy(self, block: Int, sectors: [Int]) -> Bool {
  any page in 0..@page_count() { @block_at(page) == block and sectors.has(@owner(page)) }
}

pub spec fn Drive.holds_stale_copy(self, block: Int, sectors: [Int]) -> Bool {
  any page in 0..@page_count() { @block_at(page) == block and @is_stale_copy(page, sectors) }
}

// The page's raw bytes give nothing away about these sectors. They're blank, or else they're just
// what the caller wrote to some other sector.
pub spec fn Drive.is_innocent(self, page: Int, sectors: [Int]) -> Bool {
  is_blank(@chip.contents(page)) or any write in @writes {
    write.contents == @chip.contents(page) and not sectors.has(write.sector)
  }
}

// The page's raw bytes are what one of these sectors reads as.
pub spec fn Drive.is_current_version(self, page: Int, sectors: [Int]) -> Bool {
  any sector in sectors { @version(sector) == @chip.contents(page) }
}

pub spec fn Receipt.names(self, block: Int) -> Bool {
  @refused_blocks.has(block) or @stranded_blocks.has(block)
}

// The receipt names exactly the blocks that still hold stale copies of these sectors. Those that it
// blames for refusing do refuse, and it only strands one if no block is free.
pub spec fn Drive.agrees_with(self, receipt: Receipt, sectors: [Int]) -> Bool {
  (every page in 0..@page_count() {
    if @is_stale_copy(page, sectors) { receipt.names(@block_at(page)) and not receipt.is_success() }
  })
    and (every block in receipt.refused_blocks {
      @holds_stale_copy(block, sectors) and @chip.refuses(block)
    })
    and (every block in receipt.stranded_blocks {
      @holds_stale_copy(block, sectors) and @pool.free_block_count() == 0
    })
    and (every block in receipt.erased_blocks {
      not @chip.refuses(block) and not receipt.names(block)
    })
}

// The receipt counts each page that the chip has copied, whatever it was moved for.
pub spec fn Drive.counts_every_move(self, before: Drive, receipt: Receipt) -> Bool {
  receipt.pages_moved == @chip.pages_copied -% before.chip.pages_copied
}

// Nothing that the caller chose has changed: the drive's shape, or which blocks are faulty.
pub spec fn Drive.has_same_setup(self, before: Drive) -> Bool {
  @chip.geometry == before.chip.geometry
    and @sector_count == before.sector_count
    and @spare_blocks == before.spare_blocks
    and every block in 0..@chip.geometry.blocks {
      @chip.refuses(block) == before.chip.refuses(block)
    }
}

// Nothing has been written, and every sector reads as before.
pub spec fn Drive.has_same_data(self, before: Drive) -> Bool {
  @has_same_setup(before)
    and @writes == before.writes
    and every sector in 0..@sector_count { @version(sector) == before.version(sector) }
}

// All that the drive keeps is the same, apart from the bytes on its chip.
pub spec fn Drive.has_same_mapping(self, other: Drive) -> Bool {
  @has_same_setup(other)
    and @pages_moved == other.pages_moved
    and @copies.has_same_order(other.copies)
    and @pool.has_same_order(other.pool)
    and (every page: Int { @live.has(page) == other.live.has(page) })
    and every block in 0..@chip.geometry.blocks { @chip.used(block) == other.chip.used(block) }
}

pub spec fn Drive.has_same_state(self, other: Drive) -> Bool {
  @has_same_mapping(other)
    and @chip.bytes == other.chip.bytes
    and every sector in 0..@sector_count { @version(sector) == other.version(sector) }
}

// Each of `writes` is a copy that's on the chip, in the chain of the sector that it was written to.
pub spec fn Drive.has_only_writes_on_chip(self) -> Bool {
  every write in @writes {
    any page in 0..@page_count() {
      @owner(page) == write.sector and @chip.contents(page) == write.contents
    }
  }
}

// The bytes describe this drive, in the layout that README.md gives.
pub spec fn Drive.is_saved_as(self, bytes: [u8]) -> Bool {
  any snapshot: Snapshot {
    @is_described_by(snapshot) and bytes == image.layout(snapshot)
  }
}

// If the page held a sector's current version, it still does.
pub spec fn Drive.has_not_moved(self, before: Drive, page: Int) -> Bool {
  not before.live.has(page) or (@live.has(page) and @owner(page) == before.owner(page))
}

spec fn Drive.stage(self, block: Int) -> pool.Stage { @pool.state(block).stage }

spec fn Drive.live_count(self, block: Int) -> Int { @pool.state(block).live_pages }

// This is true of a new drive, and each call keeps it so. No block is left withdrawn, and the
// working and spare blocks are all free, apart from any that make up for stuck ones.
pub spec fn Drive.is_at_rest(self) -> Bool {
  @has_none_withdrawn() and @pool.busy_count() <= @busy_limit()
}

spec fn Drive.has_none_withdrawn(self) -> Bool {
  every block in 0..@chip.geometry.blocks { @stage(block) is not :withdrawn }
}

spec fn Drive.busy_limit(self) -> Int { @chip.geometry.blocks - working_blocks - @spare_blocks }

pub spec fn Drive.has_free_block(self) -> Bool { @pool.free_block_count() > 0 }

// Returns the size of `stuck_blocks()`.
pub spec fn Drive.stuck_count(self) -> Int { @pool.stuck_count() }

// A block only becomes stuck by refusing to erase.
pub spec fn Drive.blames_fairly(self, before: Drive) -> Bool {
  every block in 0..@chip.geometry.blocks {
    if @stage(block) is :stuck { @chip.refuses(block) or before.stage(block) is :stuck }
  }
}

// Each block is free, holds a current version or won't erase, so erasing alone can gain no room.
pub spec fn Drive.has_nothing_to_erase(self) -> Bool {
  every block in 0..@chip.geometry.blocks {
    @stage(block) is :free or @live_count(block) > 0 or @chip.refuses(block)
  }
}

// The block is in use, and isn't stuck.
spec fn Drive.is_working(self, block: Int) -> Bool { @stage(block) is not :free | :stuck }

// Returns how many pages of this kind the block could take.
spec fn Drive.blank_pages_in(self, block: Int, sensitivity: Sensitivity) -> Int {
  if @is_working(block) and @pool.state(block).sensitivity == sensitivity {
    @chip.room_at(block)
  } else {
    0
  }
}

spec fn Drive.blank_pages(self, sensitivity: Sensitivity) -> Int {
  opaque
  range_list(0, @chip.geometry.blocks).sum(block => @blank_pages_in(block, sensitivity))
}

// The block's live pages are no more than the blank pages of all the other blocks of its kind.
spec fn Drive.fits(self, block: Int) -> Bool {
  sensitivity = @pool.state(block).sensitivity
  @is_working(block)
    and @live_count(block) <= @blank_pages(sensitivity) - @blank_pages_in(block, sensitivity)
}

// No block can be emptied without a free one, however its pages were shared out.
pub spec fn Drive.has_nothing_to_empty(self) -> Bool {
  every block in 0..@chip.geometry.blocks { not @fits(block) }
}

// A purge only strands a block once the stuck ones outnumber the spares by two, and only if it
// couldn't have made room by erasing or emptying another.
pub spec fn Drive.had_room_for(self, receipt: Receipt) -> Bool {
  receipt.stranded_blocks.size == 0
    or (@stuck_count() >= @spare_blocks + 2 and @has_nothing_to_erase() and @has_nothing_to_empty())
}
