// Lets a purge go on with no free block, by sharing a block's live pages among the blank pages of
// the others. The blocks that the purge still has to erase are the withdrawn ones.
//
// A worn drive can need a choice for nearly every block. So the blocks are only scanned at the
// start, and a choice then takes time in proportion to the pages of one block.

part of forgetflash

// Tries the withdrawn blocks, and frees another whenever that's the only way to go on. It stops
// early only if no block fits.
fn Drive.erase_withdrawn_blocks(edit self) {
  var waiting = @rank_withdrawn_blocks()
  var donors = [@find_donors(:ordinary), @find_donors(:sensitive)]
  var has_erased_dead_blocks = false

  whole_block = [@pool.pages_per_block; 2]
  while @emptiest_that_fits(waiting, whole_block, whole_block) is some(emptiest) {
    // Once is enough, since every block that's emptied afterward is tried there and then.
    if @pool.free_count() == 0 and not has_erased_dead_blocks {
      @erase_dead_blocks()
      has_erased_dead_blocks = true
    }

    if @blocks_to_empty(emptiest) <= @pool.free_count() {
      @erase_waiting_block(emptiest, edit waiting)
      continue
    }

    @gather(edit donors[0], :ordinary)
    @gather(edit donors[1], :sensitive)
    block = @choose_block(waiting, donors) else return
    @erase_by_sharing(block, donors[Int(@pool.sensitivity(block))].ready, edit waiting)
  }
}

// Returns the withdrawn blocks in a chain for each rank, as the pool keeps the closed ones.
fn Drive.rank_withdrawn_blocks(self) -> Chains {
  var ranked = Chains(@pool.rank_count(), @chip.geometry.blocks)
  for block in reverse 0..@chip.geometry.blocks {
    if @pool.stage(block) is :withdrawn { ranked.push(@pool.rank(block), block) }
  }

  ranked
}

fn Drive.erase_waiting_block(edit self, block: Int, edit waiting: Chains) {
  waiting.remove(block)
  if not @reclaim(block) { @regain_room() }
}

fn Drive.erase_by_sharing(edit self, block: Int, donors: [Int], edit waiting: Chains) {
  is_waiting = @pool.stage(block) is :withdrawn
  @pool.withdraw(block)
  @share_out(block, donors)
  if is_waiting { @erase_waiting_block(block, edit waiting) } else { _ = @reclaim(block) }

  // The waiting blocks that took pages have a new rank.
  for donor in donors {
    if @pool.stage(donor) is not :withdrawn { continue }
    waiting.remove(donor)
    waiting.push(@pool.rank(donor), donor)
  }
}

// The donors of one kind. Those that are ready are used in order, and then the last in reserve.
// Either list may have blocks that are no longer donors, but no block becomes one.
type Donors { ready: List<Int>, reserve: List<Int> }

// A donor has blank pages, though it isn't the open block of its kind.
fn Drive.is_donor(self, block: Int, sensitivity: Sensitivity) -> Bool {
  @pool.stage(block) is :closed | :withdrawn
    and @pool.sensitivity(block) == sensitivity
    and @chip.room(block) > 0
}

// The withdrawn ones are used last, since whatever moves into them has to move again.
fn Drive.find_donors(self, sensitivity: Sensitivity) -> Donors {
  reserve = List
    .filled_by(@chip.geometry.blocks, block => block)
    .filter(block => @is_donor(block, sensitivity))
    .sorted_by(block => @pool.stage(block) is :closed)

  Donors { ready: [], reserve }
}

// Makes every donor ready, or else one for each page of a block, which is room for any to fit.
fn Drive.gather(self, edit donors: Donors, sensitivity: Sensitivity) {
  donors.ready.retain(block => @is_donor(block, sensitivity))
  while donors.ready.size < @pool.pages_per_block {
    block = donors.reserve.pop() else return
    if @is_donor(block, sensitivity) { donors.ready.push(block) }
  }
}

// Adds up the blank pages of these donors and of the open block.
fn Drive.room_with(self, donors: [Int], sensitivity: Sensitivity) -> Int {
  @open_room(sensitivity) + donors.sum(block => @chip.room(block))
}

// Returns the emptiest of the waiting blocks that fit, or else of the others.
fn Drive.choose_block(self, waiting: Chains, donors: [Donors; 2]) -> Int? {
  room = [@room_with(donors[0].ready, :ordinary), @room_with(donors[1].ready, :sensitive)]

  // It's best if no page has to move into another waiting block, and so move twice.
  lasting_room = [
    @room_with(donors[0].ready.filter(block => @pool.stage(block) is :closed), :ordinary),
    @room_with(donors[1].ready.filter(block => @pool.stage(block) is :closed), :sensitive),
  ]

  if @emptiest_that_fits(waiting, room, lasting_room) is some(block) { return block }
  if @emptiest_that_fits(waiting, room, room) is some(block) { return block }

  var best = @emptiest_that_fits(@pool.closed, room, room)
  for sensitivity in Sensitivity.all {
    open = @pool.open_block(sensitivity) else continue
    if not @fits_in(open, room) { continue }
    if best is some(block) and @pool.live_pages(block) <= @pool.live_pages(open) { continue }
    best = open
  }

  best
}

// The room of each kind includes the block's own blank pages, which are no use to it.
fn Drive.fits_in(self, block: Int, room: [Int; 2]) -> Bool {
  @pool.live_pages(block) + @chip.room(block) <= room[Int(@pool.sensitivity(block))]
}

// Of the ranked blocks that fit, and have at most `most_live` pages, returns the one with fewest.
fn Drive.emptiest_that_fits(self, ranked: Chains, room: [Int; 2], most_live: [Int; 2]) -> Int? {
  for rank in 0..@pool.rank_count() {
    head = ranked.head(rank) else continue
    if @pool.live_pages(head) > most_live[Int(@pool.sensitivity(head))] { continue }

    // Only a donor can be passed over here, and only if there are fewer than a block has pages.
    if ranked.newest_where(rank, block => @fits_in(block, room)) is some(block) { return block }
  }

  none
}

// Moves a withdrawn block's live pages into the open block, and then into each donor in turn.
fn Drive.share_out(edit self, block: Int, donors: [Int]) {
  @move_out_of(block)
  for donor in donors {
    if donor == block or @pool.live_pages(block) == 0 { continue }

    is_own = @pool.stage(donor) is :withdrawn
    @pool.reopen(donor)
    @move_out_of(block)
    if is_own { @pool.withdraw(donor) }
  }
}
