// The terms in which the steps of cleanup and of a purge say what they change. Each compares a
// drive with how it was before.

part of forgetflash

// What a step does to the copies.

spec fn Drive.is_still_stale(self, before: Drive, page: Int) -> Bool {
  @is_stale(page) and before.is_stale(page) and @owner(page) == before.owner(page)
}

// No stale copy has gone, and the only new ones are in this block.
spec fn Drive.only_made_stale_in(self, before: Drive, block: Int) -> Bool {
  every page in 0..@page_count() {
    if @block_at(page) == block {
      @owner(page) == before.owner(page) and (not @live.has(page) or before.live.has(page))
    } else {
      @is_still_stale(before, page) or not (@is_stale(page) or before.is_stale(page))
    }
  }
}

// Each stale copy in a block that won't erase is still in its chain.
spec fn Drive.keeps_unerasable_copies(self, before: Drive) -> Bool {
  every page in 0..@page_count() {
    if before.is_stale(page) and @chip.refuses(@block_at(page)) { @is_still_stale(before, page) }
  }
}

// Besides that, new stale copies have only been left in blocks that refused.
spec fn Drive.tracks_copies_since(self, before: Drive) -> Bool {
  @keeps_unerasable_copies(before) and every page in 0..@page_count() {
    if @is_stale(page) {
      @has_refused(@block_at(page)) or @is_still_stale(before, page)
    }
  }
}

spec fn Drive.only_moved_out_of(self, before: Drive, blocks: [Int]) -> Bool {
  every page in 0..@page_count() { blocks.has(@block_at(page)) or @has_not_moved(before, page) }
}

// What a step leaves true of the blocks.

spec fn Drive.keeps_withdrawn_except(self, before: Drive, blocks: [Int]) -> Bool {
  every block in 0..@chip.geometry.blocks {
    if before.stage(block) is :withdrawn { @stage(block) is :withdrawn or blocks.has(block) }
  }
}

spec fn Drive.keeps_refusals(self, before: Drive) -> Bool {
  every block in 0..@chip.geometry.blocks {
    if before.has_refused(block) { @has_refused(block) }
  }
}

// Apart from this one, each block that's closed or withdrawn is as it was, unless it has filled up.
spec fn Drive.keeps_idle_blocks(self, before: Drive, emptied: Int) -> Bool {
  every block in 0..@chip.geometry.blocks {
    if block != emptied and @stage(block) is :closed | :withdrawn {
      (@pool.state(block) == before.pool.state(block)
          and @chip.used(block) == before.chip.used(block))
        or (@stage(block) is :closed and @chip.used(block) == @pool.pages_per_block)
    }
  }
}

spec fn Drive.has_no_new_waste(self, before: Drive) -> Bool {
  every block in 0..@chip.geometry.blocks {
    (if @has_waste(block) { before.has_waste(block) })
      and (if @is_erasable(block) { before.is_erasable(block) })
  }
}

// Steps that only change the blocks' stages.

// These blocks have been given this stage, and nothing else has changed.
spec fn Drive.only_staged(self, before: Drive, blocks: [Int], stage: pool.Stage) -> Bool {
  identical(self, Drive { ..before, pool: @pool })
    and @pool.free_block_count() == before.pool.free_block_count()
    and @pool.busy_count() <= before.pool.busy_count()
    and every block in 0..@chip.geometry.blocks {
      @stage(block) == (if blocks.has(block) { stage } else { before.stage(block) })
        and @live_count(block) == before.live_count(block)
        and @pool.state(block).sensitivity == before.pool.state(block).sensitivity
    }
}

// Other blocks may now be the open ones, and nothing else has changed.
spec fn Drive.only_reopened(self, before: Drive) -> Bool {
  identical(self, Drive { ..before, pool: @pool })
    and @pool.free_block_count() == before.pool.free_block_count()
    and @pool.busy_count() == before.pool.busy_count()
    and every block in 0..@chip.geometry.blocks {
      @live_count(block) == before.live_count(block)
        and @pool.state(block).sensitivity == before.pool.state(block).sensitivity
        and if before.stage(block) is :open | :closed {
          @stage(block) is :open | :closed
        } else {
          @stage(block) == before.stage(block)
        }
    }
}

// Steps that move pages, and erase nothing.

// Live pages have been moved out of this withdrawn block, and nothing else has happened.
spec fn Drive.only_moved_from(self, before: Drive, block: Int) -> Bool {
  @has_same_data(before)
    and @has_no_new_waste(before)
    and @busy_once_emptied(block) <= before.busy_once_emptied(block)
    and @chip.used(block) == before.chip.used(block)
    and @pool.state(block).sensitivity == before.pool.state(block).sensitivity
    and (every other in 0..@chip.geometry.blocks {
      if before.stage(other) is :free | :open {
        @stage(other) is :free | :open | :closed
      } else {
        @stage(other) == before.stage(other)
      }
    })
    and @only_made_stale_in(before, block)
}

// No block is free, and the pages that left this one went to the open block of its kind.
spec fn Drive.only_filled_open_block(self, before: Drive, block: Int) -> Bool {
  sensitivity = before.pool.state(block).sensitivity
  not @has_free_block()
    and @live_count(block) <= before.live_count(block)
    and @pool.busy_count() - Int(@live_count(block) > 0)
      == before.pool.busy_count() - Int(before.live_count(block) > 0)
    and @live_count(block) - @room_for(sensitivity)
      == before.live_count(block) - before.room_for(sensitivity)
    and every other in 0..@chip.geometry.blocks {
      if before.stage(other) is :open and before.pool.state(other).sensitivity == sensitivity {
        @stage(other) is :open | :closed
          and @pool.state(other).sensitivity == sensitivity
          and @live_count(other) >= before.live_count(other)
      } else if other != block {
        @pool.state(other) == before.pool.state(other)
          and @chip.used(other) == before.chip.used(other)
      }
    }
}

// Live pages have been moved out of this withdrawn block, into the open one and these donors.
spec fn Drive.only_shared(self, before: Drive, block: Int, donors: [Int]) -> Bool {
  @has_same_data(before)
    and not @has_free_block()
    and @pool.busy_count() - Int(@live_count(block) > 0)
      <= before.pool.busy_count() - Int(before.live_count(block) > 0)
    and @live_count(block) <= before.live_count(block)
    and @has_no_new_donors(before)
    and (every other in 0..@chip.geometry.blocks {
      @pool.state(other).sensitivity == before.pool.state(other).sensitivity
        and (other == block or @live_count(other) >= before.live_count(other))
        and if before.stage(other) is :open | :closed {
          @stage(other) is :open | :closed
        } else {
          @stage(other) == before.stage(other)
        }
    })
    and (every other in 0..@chip.geometry.blocks {
      if other != block and not donors.has(other) and before.stage(other) is :closed | :withdrawn {
        @pool.state(other) == before.pool.state(other)
          and @chip.used(other) == before.chip.used(other)
      }
    })
    and @only_made_stale_in(before, block)
}

// Steps that erase blocks. They differ in what they do with the withdrawn ones.

// This is true of all of them: no data, room or track of a copy is lost.
spec fn Drive.erases_safely(self, before: Drive) -> Bool {
  @has_same_data(before)
    and @pool.busy_count() <= before.pool.busy_count()
    and @blames_fairly(before)
    and @tracks_copies_since(before)
}

// Cleanup has run. Of the withdrawn blocks, it has only reclaimed this one, which may be `nothing`.
spec fn Drive.only_cleaned(self, before: Drive, reclaimed: Int) -> Bool {
  @erases_safely(before) and @keeps_refusals(before) and every block in 0..@chip.geometry.blocks {
    (@stage(block) is :withdrawn) == (block != reclaimed and before.stage(block) is :withdrawn)
  }
}

// This block has been erased or has refused, and cleanup may have followed.
spec fn Drive.has_reclaimed(self, before: Drive, block: Int) -> Bool {
  @only_cleaned(before, block)
    and @has_no_new_donors(before)
    and (if before.has_none_erasable() { @has_none_erasable() })
    and (@has_refused(block) or not @holds_stale_page(block))
}

// Cleanup has run, and each block that's no longer withdrawn has been erased or has refused.
spec fn Drive.only_tried_withdrawn(self, before: Drive) -> Bool {
  @erases_safely(before)
    and @keeps_refusals(before)
    and (every block in 0..@chip.geometry.blocks {
      if @stage(block) is :withdrawn { before.stage(block) is :withdrawn }
    })
    and every page in 0..@page_count() {
      block = @block_at(page)
      if @is_stale(page) and before.stage(block) is :withdrawn {
        @stage(block) is :withdrawn or @has_refused(block)
      }
    }
}

// Each of these blocks has been erased or has refused, unless it's still withdrawn. No other block
// has gained a stale copy without refusing.
spec fn Drive.only_purged(self, before: Drive, blocks: [Int]) -> Bool {
  @erases_safely(before)
    and (every block in 0..@chip.geometry.blocks {
      if @stage(block) is :withdrawn { blocks.has(block) or before.stage(block) is :withdrawn }
    })
    and every page in 0..@page_count() {
      block = @block_at(page)
      if @is_stale(page) and blocks.has(block) {
        @stage(block) is :withdrawn or @has_refused(block)
      }
    }
}
