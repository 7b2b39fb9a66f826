// Reclaims space, by moving the live pages out of a block and then erasing it.

part of forgetflash

// Cleans up until a write would leave the whole reserve free. If stuck blocks make that impossible,
// a write may still go ahead, but the last free block is kept for purges.
fn Drive.make_room_to_write(edit self, sensitivity: Sensitivity) -> Bool {
  @clean_up(sensitivity, 1, @reserve_blocks)
  if @free_blocks_after(sensitivity, 1) < 1 {
    @retry_stuck_blocks()
    @clean_up(sensitivity, 1, @reserve_blocks)
  }

  @free_blocks_after(sensitivity, 1) >= 1
}

// Reclaims blocks until programming this many pages would leave `wanted` of them free, or until
// there's nothing more to reclaim.
fn Drive.clean_up(edit self, sensitivity: Sensitivity, pages: Int, wanted: Int) {
  while @free_blocks_after(sensitivity, pages) < wanted {
    block = @pool.cheapest(candidate => @has_room_to_empty(candidate)) else return
    @pool.withdraw(block)
    _ = @reclaim(block)
  }
}

// Returns how many blocks would be free after programming up to a block's worth of pages, or -1 if
// they wouldn't fit.
fn Drive.free_blocks_after(self, sensitivity: Sensitivity, pages: Int) -> Int {
  room = if @pool.open_block(sensitivity) is some(block) { @chip.room(block) } else { 0 }
  @pool.free_count() - Int(pages > room)
}

fn Drive.has_room_to_empty(self, block: Int) -> Bool {
  @free_blocks_after(@pool.sensitivity(block), @pool.live_pages(block)) >= 0
}

fn Drive.retry_stuck_blocks(edit self) {
  for block in @pool.stuck_blocks() {
    @pool.withdraw(block)
    _ = @reclaim(block)
  }
}

// Empties a withdrawn block and erases it. Returns false if it refused, and is now stuck.
fn Drive.reclaim(edit self, block: Int) -> Bool {
  first = @chip.geometry.first_page(block)
  end = first + @chip.geometry.pages_per_block - @chip.room(block)
  for page in first..end {
    if @live.has(page) { @move_page(page, @pool.sensitivity(block)) }
  }

  if @pool.live_pages(block) != 0 { panic("a block is empty before it's erased") }
  if not @chip.erase(block) {
    // Its pages stay in their chains, so that every later purge finds them.
    @pool.mark_stuck(block)
    return false
  }

  for page in first..end { @copies.remove(page) }
  @pool.release(block)
  true
}

// The page that's left behind becomes a stale copy like any other.
fn Drive.move_page(edit self, page: Int, sensitivity: Sensitivity) {
  block = @pool.destination(sensitivity)
  new_page = @chip.copy_page(page, block)
  @make_current(@copies.headed_by(page), new_page, block)
  @pages_moved += 1
}
