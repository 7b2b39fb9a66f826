// Reclaims space, by moving the live pages out of a block and then erasing it.

part of forgetflash

// Cleans up until a write would leave all the working and spare blocks free. If stuck blocks make
// that impossible, it may still go ahead, as long as it leaves one for purges.
fn Drive.make_room_to_write(edit self, sensitivity: Sensitivity) -> Bool {
  @clean_up_to_write(sensitivity)
  if @free_blocks_after_write(sensitivity) < 1 {
    @retry_stuck_blocks()
    @clean_up_to_write(sensitivity)
  }

  @free_blocks_after_write(sensitivity) >= 1
}

fn Drive.clean_up_to_write(edit self, sensitivity: Sensitivity) {
  while @free_blocks_after_write(sensitivity) < working_blocks + @spare_blocks {
    if not @clean_one_block() { return }
  }
}

// Returns false if there's nothing to reclaim. It never moves pages into the last free block, since
// if the emptied block then refused to erase, a purge would have nowhere to work.
fn Drive.clean_one_block(edit self) -> Bool {
  block = @pool.cheapest(candidate => @pool.free_count() > 1 or @blocks_to_empty(candidate) == 0)
    else return false

  @pool.withdraw(block)
  _ = @reclaim(block)
  true
}

fn Drive.free_blocks_after_write(self, sensitivity: Sensitivity) -> Int {
  @pool.free_count() - Int(@open_room(sensitivity) == 0)
}

// Returns how many free blocks it would take to move this one's live pages, which is 0 or 1.
fn Drive.blocks_to_empty(self, block: Int) -> Int {
  Int(@pool.live_pages(block) > @open_room(@pool.sensitivity(block)))
}

fn Drive.open_room(self, sensitivity: Sensitivity) -> Int {
  if @pool.open_block(sensitivity) is some(block) { @chip.room(block) } else { 0 }
}

fn Drive.retry_stuck_blocks(edit self) {
  for block in @pool.stuck_blocks() {
    @pool.withdraw(block)
    _ = @reclaim(block)
  }
}

// Empties a withdrawn block and erases it. Returns false if it refused, and is now stuck.
fn Drive.reclaim(edit self, block: Int) -> Bool {
  first = @chip.geometry.first_page(block)
  end = first + @chip.geometry.pages_per_block - @chip.room(block)
  for page in first..end {
    if @live.has(page) { @move_page(page, @pool.sensitivity(block)) }
  }

  if @pool.live_pages(block) != 0 { panic("a block is empty before it's erased") }
  if not @chip.erase(block) {
    // Its pages stay in their chains, so that every later purge finds them.
    @pool.mark_stuck(block)
    return false
  }

  for page in first..end { @copies.remove(page) }
  @pool.release(block)
  true
}

// The page that's left behind becomes a stale copy like any other.
fn Drive.move_page(edit self, page: Int, sensitivity: Sensitivity) {
  block = @pool.destination(sensitivity)
  new_page = @chip.copy_page(page, block)
  @make_current(@copies.headed_by(page), new_page, block)
  @pages_moved += 1
}
