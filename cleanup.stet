// Reclaims space, by moving the live pages out of a block and then erasing it.

part of forgetflash

// Cleans up until a write would leave the working blocks and enough spares free. If stuck blocks
// make that impossible, it may still go ahead, as long as it leaves one for purges.
fn Drive.make_room_to_write(edit self, sensitivity: Sensitivity) -> Bool {
  claim @only_cleaned(old self, nothing)
  claim result == (@pool.free_block_count() > Int(@room_for(sensitivity) == 0))
  claim if result and @has_none_withdrawn() { @can_afford_write(sensitivity) }
  claim result or @has_none_erasable()

  proof stages_add_up(@pool.states())
  if not @needs_cleanup(sensitivity) { return true }

  @clean_up_to_write(sensitivity)
  if @free_blocks_after_write(sensitivity) < 1 {
    @erase_dead_blocks()
    prove @only_cleaned(old self, nothing)
    @clean_up_to_write(sensitivity)
  }

  @free_blocks_after_write(sensitivity) >= 1
}

fn Drive.clean_up_to_write(edit self, sensitivity: Sensitivity) {
  claim @only_cleaned(old self, nothing) and @has_no_new_waste(old self)
  claim if @pool.free_block_count() > 1 and @has_none_withdrawn() { @can_afford_write(sensitivity) }

  while @needs_cleanup(sensitivity) {
    invariant @only_cleaned(old self, nothing) and @has_no_new_waste(old self)
    decreases @wasteful_blocks(@chip.geometry.blocks)

    if not @clean_one_block() { break }
  }

  proof stages_add_up(@pool.states())
  proof if @has_only_full_closed_blocks() { full_blocks_are_few(self) }
}

fn Drive.needs_cleanup(self, sensitivity: Sensitivity) -> Bool {
  @free_blocks_after_write(sensitivity) < working_blocks + @spares_to_keep_free()
}

// A spare stands in for a stuck block once the data needs the room. If the spares took every block
// that's left over, cleanup would empty a whole block for each page that goes stale. So beyond the
// first two, they only get half.
fn Drive.spares_to_keep_free(self) -> Int {
  claim result >= @spare_blocks - @stuck_count()

  stuck = @pool.stuck_count()
  if stuck == 0 { return @spare_blocks }

  data_blocks = Int(@pool.total_live_pages).ceil_div(@pool.pages_per_block)
  left_over = @chip.geometry.blocks - working_blocks - open_blocks - data_blocks - stuck
  share = max(left_over / 2, min(left_over, 2))
  share.clamp(max(@spare_blocks - stuck, 0), @spare_blocks)
}

// Reclaims the emptiest closed block that it may, or returns false if there's none.
fn Drive.clean_one_block(edit self) -> Bool {
  spec blocks = old @chip.geometry.blocks

  claim @only_cleaned(old self, nothing) and @has_no_new_waste(old self)
  claim @keeps_idle_blocks(old self, nothing)
  claim if result {
    @wasteful_blocks(blocks) < (old self).wasteful_blocks(blocks)
  }

  claim if result and not (old self).has_free_block() {
    @pool.busy_count() < (old @pool).busy_count()
  }

  claim if not result and @pool.free_block_count() > 1 { @has_only_full_closed_blocks() }
  claim if not result {
    identical(self, old self) and every block in 0..blocks { not @can_clean_into_open_block(block) }
  }

  block = @pool.emptiest_closed(@chip, Limits { live: @most_to_clean() }) else return false
  @pool.withdraw(block)
  _ = @reclaim(block)
  proof waste_falls(old self, self, block, blocks)
  true
}

// Returns the most live pages that cleanup may move out of a block. Emptying one whose pages are
// all live would gain nothing. Nor does it move pages into the last free block, since if the
// emptied block then refused to erase, a purge would have nowhere to work.
fn Drive.most_to_clean(self) -> PageCounts {
  if @pool.free_count() > 1 {
    all_but_one = @pool.pages_per_block - 1
    PageCounts { ordinary: all_but_one, sensitive: all_but_one }
  } else {
    PageCounts { ordinary: @open_room(:ordinary), sensitive: @open_room(:sensitive) }
  }
}

fn Drive.free_blocks_after_write(self, sensitivity: Sensitivity) -> Int {
  @pool.free_count() - Int(@open_room(sensitivity) == 0)
}

// A block is free, or else the open one can take all of this one's live pages.
fn Drive.can_empty(self, block: Int) -> Bool {
  proved require @pool.has_block(block)

  claim result == @has_room_to_empty(block)

  @pool.free_count() > 0 or @pool.live_pages(block) <= @open_room(@pool.sensitivity(block))
}

fn Drive.open_room(self, sensitivity: Sensitivity) -> Int {
  claim result == @room_for(sensitivity)

  if @pool.open_block(sensitivity) is some(block) { @chip.room(block) } else { 0 }
}

// Tries to erase every block that has nothing live, which gains room without needing any. That
// includes the stuck ones, since they may have recovered.
fn Drive.erase_dead_blocks(edit self) {
  claim @only_cleaned(old self, nothing) and @only_moved_out_of(old self, [])
  claim @has_none_erasable() and @keeps_idle_blocks(old self, nothing)

  for block in 0..@chip.geometry.blocks {
    invariant @only_cleaned(old self, nothing) and @only_moved_out_of(old self, [])
    invariant every passed in 0..block { not @is_erasable(passed) }

    if not @pool.is_dead(block) { continue }
    proof live_count_is_zero(@live, @chip.geometry.start(block), @pool.pages_per_block)
    spec before = self
    @pool.withdraw(block)
    _ = @reclaim(block)

    // An importer has to find this proof again, and these steps keep its search short.
    prove @only_moved_out_of(before, [])
    prove @only_cleaned(before, nothing)
    prove @has_same_data(old self) and @blames_fairly(old self)
    prove @tracks_copies_since(old self)
  }
}

// Empties a withdrawn block and erases it. Returns false if it refused, and is now stuck.
fn Drive.reclaim(edit self, block: Int) -> Bool {
  proved require @pool.has_block(block) and @stage(block) is :withdrawn
  proved require @has_room_to_empty(block)

  claim @only_cleaned(old self, block) and @only_moved_out_of(old self, [block])
  claim result == not @chip.refuses(block) and @keeps_idle_blocks(old self, nothing)
  claim @has_no_new_waste(old self) and @pool.busy_count() <= (old self).busy_once_emptied(block)
  claim if result { not @holds_stale_page(block) }
  claim @stage(block) == if result { :free } else { :stuck }
  claim if result { @has_free_block() }
  claim every other in 0..@chip.geometry.blocks {
    if (old self).stage(other) is :stuck { @stage(other) is :stuck }
  }

  @move_out_of(block)
  proof live_count_is_zero(@live, @chip.geometry.start(block), @pool.pages_per_block)
  if @erase_emptied(block) { return true }

  // Its pages stay in their chains, so that every later purge finds them.
  @pool.mark_stuck(block)
  false
}

// Pages leave their chains here and nowhere else, once the chip has really erased them.
fn Drive.erase_emptied(edit self, block: Int) -> Bool {
  proved require @pool.has_block(block) and @stage(block) is :withdrawn and @live_count(block) == 0

  claim result == not (old @chip).refuses(block)
  claim if not result { identical(self, old self) }
  claim @has_same_data(old self) and identical(@live, old @live)
  claim if result {
    @pool.only_staged(old @pool, block, :free)
      and @pool.free_block_count() == (old @pool).free_block_count() + 1
      and (every other in 0..@chip.geometry.blocks {
        other == block or @chip.used(other) == (old @chip).used(other)
      })
      and every page in 0..@page_count() {
        @owner(page) == if @block_at(page) == block { nothing } else { (old self).owner(page) }
      }
  }

  first = @chip.geometry.first_page(block)
  end = first + @chip.programmed_pages(block)
  proof live_count_is_zero(@live, first, @pool.pages_per_block)
  if not @chip.erase(block) { return false }

  for page in first..end {
    invariant @copies.chain_count() == @sector_count and @copies.item_count() == @page_count()
    invariant every other in 0..@page_count() {
      @owner(other) == if first <= other < page { nothing } else { (old self).owner(other) }
    }

    invariant every sector in 0..@sector_count {
      newest = (old @copies).newest(sector)
      if @live.has(newest) { @copies.newest(sector) == newest }
    }

    @copies.remove(page)
  }

  @pool.release(block)
  true
}

// Moves the live pages out of a withdrawn block, until no open or free block can take any more.
fn Drive.move_out_of(edit self, block: Int) {
  spec sensitivity = (old @pool).state(block).sensitivity

  proved require @pool.has_block(block) and @stage(block) is :withdrawn

  claim @only_moved_from(old self, block) and @only_moved_out_of(old self, [block])
  claim if (old self).has_room_to_empty(block) { @live_count(block) == 0 }
  claim @live_count(block) == 0 or not (@has_free_block() or @room_for(sensitivity) > 0)
  claim @keeps_idle_blocks(old self, block)
  claim if not (old self).has_free_block() { @only_filled_open_block(old self, block) }

  first = @chip.geometry.first_page(block)
  end = first + @chip.programmed_pages(block)
  for page in first..end {
    invariant @only_moved_from(old self, block) and @only_moved_out_of(old self, [block])
    invariant if (old self).has_room_to_empty(block) { @has_room_to_empty(block) }
    invariant @keeps_idle_blocks(old self, block)
    invariant if not (old self).has_free_block() { @only_filled_open_block(old self, block) }
    invariant every passed in first..page { not @live.has(passed) }

    if not @live.has(page) { continue }
    if @pool.free_count() == 0 and @open_room(@pool.sensitivity(block)) == 0 { return }
    @move_page(page, @pool.sensitivity(block))
  }

  proof live_count_is_zero(@live, first, @pool.pages_per_block)
}

// The page that's left behind becomes a stale copy like any other.
fn Drive.move_page(edit self, page: Int, sensitivity: Sensitivity) {
  spec block = (old self).block_at(page)

  require @live.has(page)
  proved require @stage(block) is :withdrawn
  proved require sensitivity == @pool.state(block).sensitivity
  proved require @has_free_block() or @room_for(sensitivity) > 0

  claim @only_moved_from(old self, block)
  claim @only_moved_out_of(old self, [block])
  claim every other in 0..@page_count() {
    if @block_at(other) == block {
      @live.has(other) == (other != page and (old @live).has(other))
    }
  }

  claim if (old self).has_room_to_empty(block) { @has_room_to_empty(block) }
  claim @keeps_idle_blocks(old self, block)
  claim if not (old self).has_free_block() { @only_filled_open_block(old self, block) }

  sector = @copies.headed_by(page)
  @supersede(sector)
  _ = @append(sector, :page(page), sensitivity)

  // An importer has to find this proof again, and these steps keep its search short.
  prove @has_same_data(old self)
  prove @has_no_new_waste(old self)
  prove @live_count(block) == (old self).live_count(block) - 1
  prove @busy_once_emptied(block) <= (old self).busy_once_emptied(block)
}
