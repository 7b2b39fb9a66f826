// Erases every block that holds a stale copy of the chosen sectors.

part of forgetflash

// Deletes the sectors, and erases every version of them from the chip. They read as none afterward,
// even if the receipt reports failure. If a sector doesn't exist, nothing is changed.
//
// Pass a document's sectors in one call, since purging them one by one would move the rest of them.
pub fn Drive.purge(edit self, sectors: [Int]) -> Receipt fails DriveError {
  claim fails == sectors.any(sector => not 0 <= sector < old @sector_count)
  claim if fails { identical(self, old self) }

  targets = @checked_targets(sectors)
  for sector in targets { @supersede(sector) }
  @erase_stale_copies(targets)
}

// Like `purge`, but each sector keeps its current version, and reads as before.
pub fn Drive.purge_history(edit self, sectors: [Int]) -> Receipt fails DriveError {
  claim fails == sectors.any(sector => not 0 <= sector < old @sector_count)
  claim if fails { identical(self, old self) }

  @erase_stale_copies(@checked_targets(sectors))
}

fn Drive.checked_targets(self, sectors: [Int]) -> List<Int> fails DriveError {
  for sector in sectors { @check_sector(sector) }
  var targets = sectors.sorted()
  targets.dedup()
  targets
}

fn Drive.erase_stale_copies(edit self, take sectors: List<Int>) -> Receipt {
  moved_before = @pages_moved
  found = @find_stale_copies(sectors)

  erased_blocks = @erase_blocks(found.blocks)

  // Success depends on what the chains say is left, and not on what the steps above set out to do.
  left = @find_stale_copies(sectors).blocks
  Receipt {
    sectors,
    copies_found: found.count,
    pages_moved: @pages_moved - moved_before,
    erased_blocks,
    refused_blocks: left.filter(block => @pool.is_stuck(block)),
    stranded_blocks: left.filter(block => not @pool.is_stuck(block)),
  }
}

// Erases as many of the blocks as it can, and returns those, in order.
fn Drive.erase_blocks(edit self, blocks: [Int]) -> List<Int> {
  // All are withdrawn before any is emptied, so that no page moves into a block that has to go.
  for block in blocks { @pool.withdraw(block) }
  if @pool.free_count() == 0 { @retry_stuck_blocks() }

  // The emptiest go first, since they make room for the others and lose least by refusing.
  var waiting = blocks.sorted_by(block => @pool.live_pages(block)), erased = List<Int>()
  loop {
    var skipped = List<Int>()
    for block in waiting {
      if @blocks_to_empty(block) > @pool.free_count() {
        skipped.push(block)
      } else if @reclaim(block) {
        erased.push(block)
      } else {
        @regain_room()
      }
    }

    if skipped.size == waiting.size { break }
    waiting = skipped
  }

  for block in waiting { @pool.close(block) }
  erased.sorted()
}

// A block that refuses has used up room and given none back. This keeps a free block beyond the
// working ones, so that the purge can carry on after the next refusal too.
fn Drive.regain_room(edit self) {
  while @pool.free_count() <= working_blocks {
    if not @clean_one_block() { return }
  }
}

// The blocks are in order, and without repeats.
type StaleCopies { count: Int, blocks: List<Int> }

fn Drive.find_stale_copies(self, sectors: [Int]) -> StaleCopies {
  var count = 0, blocks = Set<Int>()
  for sector in sectors {
    for page in @copies.items(sector) {
      if @live.has(page) { continue }
      count += 1
      blocks.add(@chip.geometry.block_of(page))
    }
  }

  StaleCopies { count, blocks: blocks.keys().sorted() }
}
