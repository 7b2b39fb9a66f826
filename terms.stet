// The terms that a Drive's claims are written in. None of this is built into a program.

part of forgetflash

// One call of `write` that succeeded.
pub spec data Write { sector: Int, contents: List<u8>, sensitivity: Sensitivity }

// Returns what `read` would for this sector.
pub spec fn Drive.version(self, sector: Int) -> [u8]? {
  page = @copies.newest(sector)
  if @live.has(page) { @chip.contents(page) } else { none }
}

pub spec fn Drive.has_sector(self, sector: Int) -> Bool { 0 <= sector < @sector_count }

pub spec fn Drive.page_count(self) -> Int { @chip.geometry.page_count() }

pub spec fn Drive.block_at(self, page: Int) -> Int { @chip.geometry.block_at(page) }

// Returns the sector whose chain has this page, or `nothing`.
pub spec fn Drive.owner(self, page: Int) -> Int { @copies.chain_of(page) }

// The page holds a version of its owner that has been replaced, deleted or moved.
pub spec fn Drive.is_stale(self, page: Int) -> Bool {
  @owner(page) != nothing and not @live.has(page)
}

spec fn Drive.stage(self, block: Int) -> pool.Stage { @pool.state(block).stage }

spec fn Drive.live_count(self, block: Int) -> Int { @pool.state(block).live_pages }

spec fn was_written(
  writes: [Write],
  sector: Int,
  contents: [u8],
  sensitivity: Sensitivity,
) -> Bool {
  opaque
  any write in writes {
    write.sector == sector and write.contents == contents and write.sensitivity == sensitivity
  }
}

// Nothing that the caller chose has changed: the drive's shape, or which blocks are faulty.
pub spec fn Drive.has_same_setup(self, before: Drive) -> Bool {
  @chip.geometry == before.chip.geometry
    and @sector_count == before.sector_count
    and @spare_blocks == before.spare_blocks
    and every block in 0..@chip.geometry.blocks {
      @chip.refuses(block) == before.chip.refuses(block)
    }
}

// Nothing has been written, and every sector reads as before.
pub spec fn Drive.has_same_data(self, before: Drive) -> Bool {
  @has_same_setup(before)
    and @writes == before.writes
    and every sector in 0..@sector_count { @version(sector) == before.version(sector) }
}

// Live pages have been moved out of this withdrawn block, and nothing else has happened.
spec fn Drive.only_moved_from(self, before: Drive, block: Int) -> Bool {
  @has_same_data(before)
    and @chip.used(block) == before.chip.used(block)
    and @pool.state(block).sensitivity == before.pool.state(block).sensitivity
    and (every other in 0..@chip.geometry.blocks {
      if before.stage(other) is :free | :open {
        @stage(other) is :free | :open | :closed
      } else {
        @stage(other) == before.stage(other)
      }
    })
}

// Cleanup has run, and has left each withdrawn block alone but this one.
spec fn Drive.only_cleaned(self, before: Drive, reclaimed: Int) -> Bool {
  @has_same_data(before) and every block in 0..@chip.geometry.blocks {
    (@stage(block) is :withdrawn) == (block != reclaimed and before.stage(block) is :withdrawn)
  }
}

// These blocks have been given this stage, and nothing else has changed.
spec fn Drive.only_staged(self, before: Drive, blocks: [Int], stage: pool.Stage) -> Bool {
  identical(self, Drive { ..before, pool: @pool })
    and @pool.free_count() == before.pool.free_count()
    and every block in 0..@chip.geometry.blocks {
      @stage(block) == (if blocks.has(block) { stage } else { before.stage(block) })
        and @live_count(block) == before.live_count(block)
        and @pool.state(block).sensitivity == before.pool.state(block).sensitivity
    }
}

spec fn Drive.are_withdrawn(self, blocks: [Int]) -> Bool {
  blocks.all_distinct(block => block)
    and every block in blocks { @pool.has_block(block) and @stage(block) is :withdrawn }
}

spec fn Drive.are_targets(self, sectors: [Int]) -> Bool {
  sectors.all_distinct(sector => sector) and every sector in sectors { @has_sector(sector) }
}

pub spec fn Drive.is_stale_copy(self, page: Int, sectors: [Int]) -> Bool {
  @is_stale(page) and sectors.has(@owner(page))
}

pub spec fn Drive.holds_stale_copy(self, block: Int, sectors: [Int]) -> Bool {
  any page in 0..@page_count() { @block_at(page) == block and @is_stale_copy(page, sectors) }
}
