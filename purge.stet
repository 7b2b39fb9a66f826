// Erases every block that holds a stale copy of the chosen sectors.

part of forgetflash

// Deletes the sectors, and erases every version of them from the chip. They read as none afterward,
// even if the receipt reports failure. If a sector doesn't exist, nothing is changed.
//
// Pass a document's sectors in one call, since purging them one by one would move the rest of them.
pub fn Drive.purge(edit self, sectors: [Int]) -> Receipt fails DriveError {
  claim fails == sectors.any(sector => not 0 <= sector < old @sector_count)
  claim if fails { identical(self, old self) }

  // The sectors are gone, and every other one reads as before.
  claim @has_same_setup(old self)
  claim if succeeds {
    every sector in 0..@sector_count {
      @version(sector) == if sectors.has(sector) { none } else { (old self).version(sector) }
    }
  }

  targets = @checked_targets(sectors)
  for done, sector in targets {
    invariant identical(self, Drive { ..old self, live: @live, pool: @pool })
    invariant every other in 0..@sector_count {
      @version(other) == if targets[..done].has(other) { none } else { (old self).version(other) }
    }

    @supersede(sector)
  }

  @erase_stale_copies(targets)
}

// Like `purge`, but each sector keeps its current version, and reads as before.
pub fn Drive.purge_history(edit self, sectors: [Int]) -> Receipt fails DriveError {
  claim fails == sectors.any(sector => not 0 <= sector < old @sector_count)
  claim if fails { identical(self, old self) }
  claim @has_same_data(old self)

  @erase_stale_copies(@checked_targets(sectors))
}

fn Drive.checked_targets(self, sectors: [Int]) -> List<Int> fails DriveError {
  claim fails == sectors.any(sector => not @has_sector(sector))
  claim if succeeds {
    every sector: Int { result.has(sector) == sectors.has(sector) }
  }

  claim if succeeds { @are_targets(result) }

  for sector in sectors { @check_sector(sector) }
  var targets = sectors.sorted()
  targets.dedup()
  targets
}

fn Drive.erase_stale_copies(edit self, take sectors: List<Int>) -> Receipt {
  proved require @are_targets(sectors)

  claim @has_same_data(old self)

  moved_before = @pages_moved
  found = @find_stale_copies(sectors)

  erased_blocks = @erase_blocks(found.blocks)

  // Success depends on what the chains say is left, and not on what the steps above set out to do.
  left = @find_stale_copies(sectors).blocks
  Receipt {
    sectors,
    copies_found: found.count,
    pages_moved: @pages_moved - moved_before,
    erased_blocks,
    refused_blocks: left.filter(block => @pool.is_stuck(block)),
    stranded_blocks: left.filter(block => not @pool.is_stuck(block)),
  }
}

// Erases as many of the blocks as it can, and returns those, in order.
fn Drive.erase_blocks(edit self, blocks: [Int]) -> List<Int> {
  proved require blocks.all_distinct(block => block)
  proved require every block in blocks { @pool.has_block(block) and @stage(block) is not :free }

  claim @has_same_data(old self)

  // All are withdrawn before any is emptied, so that no page moves into a block that has to go.
  @withdraw_all(blocks)
  if @pool.free_count() == 0 { @retry_stuck_blocks() }

  // The emptiest go first, since they make room for the others and lose least by refusing.
  var waiting = blocks.sorted_by(block => @pool.live_pages(block)), erased = List<Int>()
  loop {
    invariant @has_same_data(old self) and @are_withdrawn(waiting)

    var skipped = List<Int>()
    for done, block in waiting {
      invariant @has_same_data(old self)
        and @are_withdrawn(skipped)
        and @are_withdrawn(waiting[done..])
      invariant every other in skipped { not waiting[done..].has(other) }

      if @blocks_to_empty(block) > @pool.free_count() {
        skipped.push(block)
      } else if @reclaim(block) {
        erased.push(block)
      } else {
        @regain_room()
      }
    }

    if skipped.size == waiting.size { break }
    waiting = skipped
  }

  @close_all(waiting)
  erased.sorted()
}

fn Drive.withdraw_all(edit self, blocks: [Int]) {
  proved require every block in blocks { @pool.has_block(block) and @stage(block) is not :free }

  claim @only_staged(old self, blocks, :withdrawn)

  for done, block in blocks {
    invariant @only_staged(old self, blocks[..done], :withdrawn)

    @pool.withdraw(block)
  }
}

fn Drive.close_all(edit self, blocks: [Int]) {
  proved require @are_withdrawn(blocks)

  claim @only_staged(old self, blocks, :closed)

  for done, block in blocks {
    invariant @only_staged(old self, blocks[..done], :closed)

    @pool.close(block)
  }
}

// A block that refuses has used up room and given none back. This keeps a free block beyond the
// working ones, so that the purge can carry on after the next refusal too.
fn Drive.regain_room(edit self) {
  claim @only_cleaned(old self, nothing)

  while @pool.free_count() <= working_blocks {
    invariant @only_cleaned(old self, nothing)

    if not @clean_one_block() { return }
  }
}

// The blocks are in order, and without repeats.
type StaleCopies { count: Int, blocks: List<Int> }

fn Drive.find_stale_copies(self, sectors: [Int]) -> StaleCopies {
  proved require @are_targets(sectors)

  claim result.blocks.all_distinct(block => block)
  claim every block in result.blocks { @holds_stale_copy(block, sectors) }

  var count = 0, blocks = Set<Int>()
  for sector in sectors {
    invariant every block in blocks { @holds_stale_copy(block, sectors) }

    for page in @copies.items(sector) {
      invariant every block in blocks { @holds_stale_copy(block, sectors) }

      if @live.has(page) { continue }
      count += 1
      blocks.add(@chip.geometry.block_of(page))
    }
  }

  StaleCopies { count, blocks: blocks.keys().sorted() }
}
