// Lets a purge go on with no free block, by sharing a block's live pages among the blank pages of
// the others of its kind. A block fits if those are enough, all added up.
//
// A worn drive can need a choice for nearly every block. So the blocks are only scanned at the
// start, and a choice then takes time in proportion to the pages of one block.

part of forgetflash

// Returns the withdrawn block with the fewest live pages.
fn Drive.emptiest(self, withdrawn: Chains) -> Int? {
  proved require @ranks(withdrawn)

  claim if result is some(block) { @pool.has_block(block) and @stage(block) is :withdrawn }
  claim every other in 0..@chip.geometry.blocks {
    if @stage(other) is :withdrawn {
      result is some(block) and @live_count(block) <= @live_count(other)
    }
  }

  for rank in 0..@pool.rank_count() {
    invariant every other in 0..@chip.geometry.blocks {
      if @stage(other) is :withdrawn { withdrawn.chain_of(other) >= rank }
    }

    if withdrawn.head(rank) is some(block) { return block }
  }

  none
}

// Returns the withdrawn blocks in a chain for each rank, as the pool keeps the closed ones.
fn Drive.rank_withdrawn_blocks(self) -> Chains {
  claim @ranks(result)

  var ranked = Chains(@pool.rank_count(), @chip.geometry.blocks)
  for block in reverse 0..@chip.geometry.blocks {
    invariant every other in 0..@chip.geometry.blocks {
      ranked.chain_of(other) == if other >= block { @withdrawn_rank(other) } else { nothing }
    }

    if @pool.stage(block) is :withdrawn { ranked.push(@pool.rank(block), block) }
  }

  ranked
}

// Empties a block that fits, and tries to erase it.
fn Drive.erase_by_sharing(edit self, block: Int, donors: [Int], edit withdrawn: Chains) {
  // A purge that's making room to go on stops as soon as one block is free.
  proved require not @has_free_block()
  proved require @pool.has_block(block) and @is_working(block) and @fits_with(block, donors)
  proved require @are_donors(donors, @pool.state(block).sensitivity)
  proved require @ranks(withdrawn) and @are_all_withdrawn_live()

  claim @has_reclaimed(old self, block) and @ranks(withdrawn)
  claim if (old self).stage(block) is :withdrawn {
    if @chip.refuses(block) { @has_regained_room() }
  } else {
    @pool.busy_count() < (old @pool).busy_count()
  }

  was_withdrawn = @pool.stage(block) is :withdrawn
  if was_withdrawn { withdrawn.remove(block) }
  proof own_blank_pages_count_once(@chip, block, donors)
  @pool.withdraw(block)
  @share_out(block, donors)
  prove if not was_withdrawn { @pool.busy_count() < (old @pool).busy_count() }
  prove @keeps_unerasable_copies(old self) and @blames_fairly(old self)
  if was_withdrawn { @purge_block(block) } else { _ = @reclaim(block) }
  prove @has_same_data(old self) and @blames_fairly(old self)
  prove @keeps_unerasable_copies(old self)
  prove @tracks_copies_since(old self)
  prove @only_cleaned(old self, block)
  prove @has_no_new_donors(old self)
  prove if (old self).has_none_erasable() { @has_none_erasable() }
  @rank_again(donors, edit withdrawn)
}

// A withdrawn block that has taken pages has a new rank.
fn Drive.rank_again(self, blocks: [Int], edit withdrawn: Chains) {
  proved require every block in blocks { @pool.has_block(block) }
  proved require @ranks_all_but(withdrawn, blocks)

  claim @ranks(withdrawn)

  for done, block in blocks {
    invariant @ranks_all_but(withdrawn, blocks[done..])

    if @pool.stage(block) is not :withdrawn { continue }
    withdrawn.remove(block)
    withdrawn.push(@pool.rank(block), block)
  }
}

// The donors of one kind. Those that are ready are used in order, and then the last in reserve.
// Either list may have blocks that are no longer donors, but no block becomes one.
type Donors { ready: List<Int>, reserve: List<Int> }

// A donor has blank pages, though it isn't the open block of its kind.
fn Drive.is_donor(self, block: Int, sensitivity: Sensitivity) -> Bool {
  require 0 <= block < @chip.geometry.blocks

  claim result == @can_donate(block, sensitivity)

  @pool.stage(block) is :closed | :withdrawn
    and @pool.sensitivity(block) == sensitivity
    and @chip.room(block) > 0
}

// The withdrawn ones are used last, since whatever moves into them has to move again.
fn Drive.find_donors(self, sensitivity: Sensitivity) -> Donors {
  claim @lists(result, sensitivity)

  var blocks = List<Int>()
  for block in 0..@chip.geometry.blocks {
    invariant blocks.all_distinct(other => other) and every other in blocks { 0 <= other < block }
    invariant every other in 0..block { blocks.has(other) == @can_donate(other, sensitivity) }

    if @is_donor(block, sensitivity) { blocks.push(block) }
  }

  Donors { ready: [], reserve: blocks.sorted_by(block => @pool.stage(block) is :closed) }
}

// Makes every donor ready, or else one for each page of a block, which is room for any to fit.
fn Drive.gather(self, edit donors: Donors, sensitivity: Sensitivity) {
  proved require @lists(donors, sensitivity)

  claim @lists(donors, sensitivity) and @are_enough(donors.ready, sensitivity)

  ready = donors.ready.filter(block => @is_donor(block, sensitivity))
  prove every block in donors.ready { ready.has(block) == @can_donate(block, sensitivity) }
  prove ready.size <= donors.ready.size and ready.all_distinct(block => block)
  donors.ready = ready
  while donors.ready.size < @pool.pages_per_block {
    invariant @lists(donors, sensitivity) and @are_donors(donors.ready, sensitivity)
    decreases donors.reserve.size

    block = donors.reserve.pop() else return
    if @is_donor(block, sensitivity) { donors.ready.push(block) }
  }
}

// Adds up the blank pages of these donors and of the open block.
fn Drive.room_with(self, donors: [Int], sensitivity: Sensitivity) -> Int {
  proved require donors.size <= @pool.pages_per_block
  proved require every block in donors { @pool.has_block(block) }

  claim result == @room_for(sensitivity) + blank_pages_of(@chip, donors)

  @open_room(sensitivity) + donors.sum(block => @chip.room(block))
}

// Returns the emptiest of the withdrawn blocks that fit, or else of the others.
fn Drive.choose_block(self, withdrawn: Chains, donors: [Donors; 2]) -> Int? {
  proved require @ranks(withdrawn)
  proved require @are_enough(donors[0].ready, :ordinary)
    and @are_enough(donors[1].ready, :sensitive)

  claim if result is none { @has_nothing_to_empty() }
  claim if result is some(block) {
    @pool.has_block(block)
      and @is_working(block)
      and @fits_with(block, donors[Int(@pool.state(block).sensitivity)].ready)
  }

  // Another block is only freed if none of the purge's own fits, and no emptier one does.
  claim if result is some(block) and @stage(block) is not :withdrawn {
    every other in 0..@chip.geometry.blocks {
      if @fits(other) {
        @stage(other) is not :withdrawn and @live_count(block) <= @live_count(other)
      }
    }
  }

  proof donors_have_the_room(self, donors[0].ready, :ordinary)
  proof donors_have_the_room(self, donors[1].ready, :sensitive)
  room = [@room_with(donors[0].ready, :ordinary), @room_with(donors[1].ready, :sensitive)]

  // It's best if no page has to move into another withdrawn block, and so move twice.
  lasting_room = [
    @room_with(donors[0].ready.filter(block => @pool.stage(block) is :closed), :ordinary),
    @room_with(donors[1].ready.filter(block => @pool.stage(block) is :closed), :sensitive),
  ]

  if @emptiest_that_fits(withdrawn, room, lasting_room) is some(block) { return block }
  if @emptiest_that_fits(withdrawn, room, room) is some(block) { return block }

  var best = @emptiest_that_fits(@pool.closed, room, room)
  for sensitivity in Sensitivity.all {
    open = @pool.open_block(sensitivity) else continue
    if not @fits_in(open, room) { continue }
    if best is some(block) and @pool.live_pages(block) <= @pool.live_pages(open) { continue }
    best = open
  }

  best
}

// The room of each kind includes the block's own blank pages, which are no use to it.
fn Drive.fits_in(self, block: Int, room: [Int; 2]) -> Bool {
  require 0 <= block < @chip.geometry.blocks

  @pool.live_pages(block) + @chip.room(block) <= room[Int(@pool.sensitivity(block))]
}

// Of the ranked blocks that fit, and have at most `most_live` pages, returns the one with fewest.
fn Drive.emptiest_that_fits(self, ranked: Chains, room: [Int; 2], most_live: [Int; 2]) -> Int? {
  proved require @is_ranking(ranked)

  claim if result is some(block) {
    @pool.has_block(block) and @is_candidate(block, ranked, room, most_live)
  }

  claim every other in 0..@chip.geometry.blocks {
    if @is_candidate(other, ranked, room, most_live) {
      result is some(block) and @live_count(block) <= @live_count(other)
    }
  }

  for rank in 0..@pool.rank_count() {
    invariant every other in 0..@chip.geometry.blocks {
      if @is_candidate(other, ranked, room, most_live) { ranked.chain_of(other) >= rank }
    }

    var next = ranked.head(rank)
    while next is some(block) {
      invariant if next is some(rest) { @pool.has_block(rest) and ranked.chain_of(rest) == rank }
      invariant every other in 0..@chip.geometry.blocks {
        if @is_candidate(other, ranked, room, most_live) and ranked.chain_of(other) == rank {
          next is some(rest) and (other == rest or ranked.is_older(other, rest))
        }
      }

      decreases if next is some(rest) { ranked.position(rest) + 1 } else { 0 }

      if @pool.live_pages(block) > most_live[Int(@pool.sensitivity(block))] { break }
      if @fits_in(block, room) { return block }

      // This one has blank pages. Few do, or there would be room for any block.
      next = ranked.next_older(block)
    }
  }

  none
}

// Moves a withdrawn block's live pages into the open block, and then into each donor in turn.
fn Drive.share_out(edit self, block: Int, donors: [Int]) {
  spec sensitivity = (old @pool).state(block).sensitivity

  proved require @pool.has_block(block) and @stage(block) is :withdrawn and not @has_free_block()
  proved require donors.all_distinct(donor => donor)
  proved require every donor in donors {
    donor == block
      or (@pool.has_block(donor)
        and @can_donate(donor, sensitivity)
        and @pool.state(donor).is_busy())
  }

  proved require @live_count(block)
    <= @room_for(sensitivity) + blank_pages_beside(@chip, block, donors)

  claim @only_shared(old self, block, donors) and @live_count(block) == 0

  @move_out_of(block)
  for done, donor in donors {
    invariant @only_shared(old self, block, donors[..done])
    invariant @live_count(block) == 0
      or (@room_for(sensitivity) == 0
        and @live_count(block) <= blank_pages_beside(old @chip, block, donors[done..]))

    prove not donors[..done].has(donor)
    if donor != block and @pool.live_pages(block) > 0 { @move_into(donor, block) }
  }
}

// Moves as many of a withdrawn block's live pages as the donor can take.
fn Drive.move_into(edit self, donor: Int, block: Int) {
  spec sensitivity = (old @pool).state(block).sensitivity

  proved require @pool.has_block(block) and @stage(block) is :withdrawn and donor != block
  proved require @pool.has_block(donor)
    and @can_donate(donor, sensitivity)
    and @pool.state(donor).is_busy()
  proved require not @has_free_block() and @room_for(sensitivity) == 0

  claim @only_shared(old self, block, [donor])
  claim @live_count(block) == 0
    or (@room_for(sensitivity) == 0
      and @live_count(block)
        == (old self).live_count(block) - (old self).blank_pages_in(donor, sensitivity))

  was_withdrawn = @pool.stage(donor) is :withdrawn
  @pool.reopen(donor)
  @move_out_of(block)

  // Otherwise cleanup could move more pages into it, or pick it.
  if was_withdrawn { @pool.withdraw(donor) }
}
