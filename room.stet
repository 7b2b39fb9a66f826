// Lets a purge go on with no free block, by sharing a block's live pages among the blank pages of
// the others. The blocks that the purge still has to erase are the withdrawn ones.

part of forgetflash

// Tries the withdrawn blocks, and frees another whenever that's the only way to go on. It stops
// early only if no block fits.
fn Drive.erase_withdrawn_blocks(edit self) {
  var has_erased_dead_blocks = false
  while @emptiest(block => @pool.stage(block) is :withdrawn) is some(first) {
    if @pool.free_count() == 0 and not has_erased_dead_blocks {
      @erase_dead_blocks()
      has_erased_dead_blocks = true
    }

    if @blocks_to_empty(first) <= @pool.free_count() {
      if not @reclaim(first) { @regain_room() }
      continue
    }

    donors = [@find_donors(:ordinary), @find_donors(:sensitive)]
    block = @choose_block(donors) else return
    is_own = @pool.stage(block) is :withdrawn
    @pool.withdraw(block)
    @share_out(block, donors[Int(@pool.sensitivity(block))])
    if not @reclaim(block) and is_own { @regain_room() }
  }
}

// A donor has blank pages, though it isn't the open block of its kind.
fn Drive.is_donor(self, block: Int, sensitivity: Sensitivity) -> Bool {
  @pool.stage(block) is :closed | :withdrawn
    and @pool.sensitivity(block) == sensitivity
    and @chip.room(block) > 0
}

// The withdrawn ones come last, since whatever moves into them has to move again.
fn Drive.find_donors(self, sensitivity: Sensitivity) -> List<Int> {
  List
    .filled_by(@chip.geometry.blocks, block => block)
    .filter(block => @is_donor(block, sensitivity))
    .sorted_by(block => @pool.stage(block) is :withdrawn)
}

// The blank pages of one kind. The lasting ones are in blocks that the purge needn't erase.
type Room { total: Int, lasting: Int }

fn Drive.room_in(self, donors: [Int], sensitivity: Sensitivity) -> Room {
  lasting = donors.filter(block => @pool.stage(block) is :closed)
  Room {
    total: @open_room(sensitivity) + donors.sum(block => @chip.room(block)),
    lasting: @open_room(sensitivity) + lasting.sum(block => @chip.room(block)),
  }
}

// Returns the emptiest of the purge's own blocks that fit, or else of the others. Its own start
// with those whose pages would move just once.
fn Drive.choose_block(self, donors: [List<Int>; 2]) -> Int? {
  rooms = [@room_in(donors[0], :ordinary), @room_in(donors[1], :sensitive)]
  moving_once = @emptiest(block => {
    @pool.stage(block) is :withdrawn
      and @pool.live_pages(block) <= rooms[Int(@pool.sensitivity(block))].lasting
  })

  moving_once
    else @emptiest(block => @pool.stage(block) is :withdrawn and @fits_in(block, rooms))
    else @emptiest(block => @pool.stage(block) is :open | :closed and @fits_in(block, rooms))
}

// The total includes the block's own blank pages, which are no use to it.
fn Drive.fits_in(self, block: Int, rooms: [Room; 2]) -> Bool {
  @pool.live_pages(block) <= rooms[Int(@pool.sensitivity(block))].total - @chip.room(block)
}

fn Drive.emptiest(self, is_wanted: fn(Int) -> Bool) -> Int? {
  List
    .filled_by(@chip.geometry.blocks, block => block)
    .filter(is_wanted)
    .min_by(block => @pool.live_pages(block))
}

// Moves a withdrawn block's live pages into the open block, and then into each donor in turn.
fn Drive.share_out(edit self, block: Int, donors: [Int]) {
  @move_out_of(block)
  for donor in donors {
    if donor == block or @pool.live_pages(block) == 0 { continue }

    is_own = @pool.stage(donor) is :withdrawn
    @pool.reopen(donor)
    @move_out_of(block)
    if is_own { @pool.withdraw(donor) }
  }
}
