// Lets a purge go on with no free block, by sharing a block's live pages among the blank pages of
// the others of its kind. A block fits if those are enough, all added up.
//
// A worn drive can need a choice for nearly every block. So the blocks are only scanned at the
// start, and a choice then takes time in proportion to the pages of one block.

part of forgetflash

// A donor is a block that has blank pages to give, though it isn't the open one of its kind.
type Donors { ordinary: DonorQueue, sensitive: DonorQueue }

// Those that are ready are used in order, and then the last in reserve. Either list may have blocks
// that are no longer donors, but no block becomes one.
type DonorQueue { ready: List<Int>, reserve: List<Int> }

fn Donors.ready(self, sensitivity: Sensitivity) -> [Int] {
  match sensitivity {
    :ordinary => @ordinary.ready
    :sensitive => @sensitive.ready
  }
}

// The withdrawn ones are used last, since whatever moves into them has to move again.
fn Drive.find_donors(self, sensitivity: Sensitivity) -> DonorQueue {
  claim @has_every_donor_in(result, sensitivity)

  var blocks = List<Int>()
  for block in 0..@chip.geometry.blocks {
    invariant blocks.all_distinct(other => other) and every other in blocks { 0 <= other < block }
    invariant every other in 0..block { blocks.has(other) == @can_donate(other, sensitivity) }

    if @is_donor(block, sensitivity) { blocks.push(block) }
  }

  DonorQueue { ready: [], reserve: blocks.sorted_by(block => @pool.stage(block) is :closed) }
}

fn Drive.is_donor(self, block: Int, sensitivity: Sensitivity) -> Bool {
  require 0 <= block < @chip.geometry.blocks

  claim result == @can_donate(block, sensitivity)

  @pool.stage(block) is :closed | :withdrawn
    and @pool.sensitivity(block) == sensitivity
    and @chip.room(block) > 0
}

// Makes every donor ready, or else one for each page of a block, which is room for any to fit.
fn Drive.gather(self, edit queue: DonorQueue, sensitivity: Sensitivity) {
  proved require @has_every_donor_in(queue, sensitivity)

  claim @has_every_donor_in(queue, sensitivity)
    and @are_all_donors_or_one_per_page(queue.ready, sensitivity)

  ready = queue.ready.filter(block => @is_donor(block, sensitivity))
  prove every block in queue.ready { ready.has(block) == @can_donate(block, sensitivity) }
  prove ready.size <= queue.ready.size and ready.all_distinct(block => block)
  queue.ready = ready
  while queue.ready.size < @pool.pages_per_block {
    invariant @has_every_donor_in(queue, sensitivity) and @are_donors(queue.ready, sensitivity)
    decreases queue.reserve.size

    block = queue.reserve.pop() else return
    if @is_donor(block, sensitivity) { queue.ready.push(block) }
  }
}

// Returns the withdrawn blocks in a chain for each rank, as the pool keeps the closed ones.
fn Drive.rank_withdrawn_blocks(self) -> Chains {
  claim @has_withdrawn_ranked_in(result)

  var ranked = Chains(@pool.rank_count(), @chip.geometry.blocks)
  for block in reverse 0..@chip.geometry.blocks {
    invariant every other in 0..@chip.geometry.blocks {
      ranked.chain_of(other) == if other >= block { @withdrawn_rank(other) } else { nothing }
    }

    if @pool.stage(block) is :withdrawn { ranked.push(@pool.rank(block), block) }
  }

  ranked
}

fn Drive.emptiest_withdrawn(self, withdrawn: Chains) -> Int? {
  proved require @has_withdrawn_ranked_in(withdrawn)

  claim if result is some(block) { @pool.has_block(block) and @stage(block) is :withdrawn }
  claim every other in 0..@chip.geometry.blocks {
    if @stage(other) is :withdrawn {
      result is some(block) and @live_count(block) <= @live_count(other)
    }
  }

  @pool.emptiest(withdrawn, @chip, Limits {})
}

// Returns the block to empty next. That's the emptiest of the withdrawn blocks that fit without
// moving a page twice, or else of the withdrawn ones that fit at all, or else of any others that
// do.
fn Drive.choose_block(self, withdrawn: Chains, donors: Donors) -> Int? {
  proved require @has_withdrawn_ranked_in(withdrawn)
  proved require @are_all_donors_or_one_per_page(donors.ordinary.ready, :ordinary)
    and @are_all_donors_or_one_per_page(donors.sensitive.ready, :sensitive)

  claim if result is none { @has_nothing_to_empty() }
  claim if result is some(block) {
    @pool.has_block(block) and @is_working(block) and match @pool.state(block).sensitivity {
      :ordinary => @fits_with(block, donors.ordinary.ready)
      :sensitive => @fits_with(block, donors.sensitive.ready)
    }
  }

  // Another block is only freed if none of the purge's own fits, and no emptier one does.
  claim if result is some(block) and @stage(block) is not :withdrawn {
    every other in 0..@chip.geometry.blocks {
      if @fits(other) {
        @stage(other) is not :withdrawn and @live_count(block) <= @live_count(other)
      }
    }
  }

  proof donors_have_the_room(self, donors.ordinary.ready, :ordinary)
  proof donors_have_the_room(self, donors.sensitive.ready, :sensitive)
  room = PageCounts {
    ordinary: @room_with(donors.ordinary.ready, :ordinary),
    sensitive: @room_with(donors.sensitive.ready, :sensitive),
  }

  lasting_room = PageCounts {
    ordinary: @lasting_room_with(donors.ordinary.ready, :ordinary),
    sensitive: @lasting_room_with(donors.sensitive.ready, :sensitive),
  }

  // The room includes a block's own blank pages, which are no use to it. A search has to step past
  // each block that those rule out, but few have any, or there would be room for every block.
  fits = Limits { live: room, live_and_blank: room }
  fits_moving_once = Limits { ..fits, live: lasting_room }

  if @pool.emptiest(withdrawn, @chip, fits_moving_once) is some(block) { return block }
  if @pool.emptiest(withdrawn, @chip, fits) is some(block) { return block }
  @emptiest_closed_or_open(fits)
}

// Adds up the blank pages of these donors and of the open block.
fn Drive.room_with(self, donors: [Int], sensitivity: Sensitivity) -> Int {
  proved require donors.size <= @pool.pages_per_block
  proved require every block in donors { @pool.has_block(block) }

  claim result == @room_for(sensitivity) + blank_pages_of(@chip, donors)

  var room = @open_room(sensitivity)
  for done, block in donors {
    invariant room == @room_for(sensitivity) + blank_pages_of(@chip, donors[..done])
    invariant 0 <= room <= (done + 1) * (1 << 31)

    room += @chip.room(block)
  }

  room
}

// This leaves out the withdrawn donors, since a page that moves into one has to move again.
fn Drive.lasting_room_with(self, donors: [Int], sensitivity: Sensitivity) -> Int {
  proved require donors.size <= @pool.pages_per_block
  proved require every block in donors { @pool.has_block(block) }

  @room_with(donors.filter(block => @pool.stage(block) is :closed), sensitivity)
}

fn Drive.emptiest_closed_or_open(self, limits: Limits) -> Int? {
  claim if result is some(block) {
    @pool.has_block(block)
      and @stage(block) is :closed | :open
      and @pool.meets(block, @chip, limits)
  }

  claim every other in 0..@chip.geometry.blocks {
    if @stage(other) is :closed | :open and @pool.meets(other, @chip, limits) {
      result is some(block) and @live_count(block) <= @live_count(other)
    }
  }

  var best = @pool.emptiest_closed(@chip, limits)
  for sensitivity in Sensitivity.all {
    open = @pool.open_block(sensitivity) else continue
    if not @pool.is_within(open, @chip, limits) { continue }
    if best is some(block) and @pool.live_pages(block) <= @pool.live_pages(open) { continue }
    best = open
  }

  best
}

// Empties a block that fits, and tries to erase it.
fn Drive.erase_by_sharing(edit self, block: Int, donors: [Int], edit withdrawn: Chains) {
  // A purge that's making room to go on stops as soon as one block is free.
  proved require not @has_free_block()
  proved require @pool.has_block(block) and @is_working(block) and @fits_with(block, donors)
  proved require @are_donors(donors, @pool.state(block).sensitivity)
  proved require @has_withdrawn_ranked_in(withdrawn) and @are_all_withdrawn_live()

  claim @has_reclaimed(old self, block) and @has_withdrawn_ranked_in(withdrawn)
  claim if (old self).stage(block) is :withdrawn {
    if @chip.refuses(block) { @has_regained_room() }
  } else {
    @pool.busy_count() < (old @pool).busy_count()
  }

  was_withdrawn = @pool.stage(block) is :withdrawn
  if was_withdrawn { withdrawn.remove(block) }
  proof own_blank_pages_count_once(@chip, block, donors)
  @pool.withdraw(block)
  @share_out(block, donors)
  prove if not was_withdrawn { @pool.busy_count() < (old @pool).busy_count() }
  prove @keeps_unerasable_copies(old self) and @blames_fairly(old self)
  if was_withdrawn { @purge_block(block) } else { _ = @reclaim(block) }
  prove @has_same_data(old self) and @blames_fairly(old self)
  prove @keeps_unerasable_copies(old self)
  prove @tracks_copies_since(old self)
  prove @only_cleaned(old self, block)
  prove if (old self).has_none_erasable() { @has_none_erasable() }
  @rank_again(donors, edit withdrawn)
}

// Moves a withdrawn block's live pages into the open block, and then into each donor in turn.
fn Drive.share_out(edit self, block: Int, donors: [Int]) {
  spec sensitivity = (old @pool).state(block).sensitivity

  proved require @pool.has_block(block) and @stage(block) is :withdrawn and not @has_free_block()
  proved require donors.all_distinct(donor => donor)
  proved require every donor in donors {
    donor == block
      or (@pool.has_block(donor)
        and @can_donate(donor, sensitivity)
        and @pool.state(donor).is_busy())
  }

  proved require @live_count(block)
    <= @room_for(sensitivity) + blank_pages_beside(@chip, block, donors)

  claim @only_shared(old self, block, donors) and @live_count(block) == 0

  @move_out_of(block)
  for done, donor in donors {
    invariant @only_shared(old self, block, donors[..done])
    invariant @live_count(block) == 0
      or (@room_for(sensitivity) == 0
        and @live_count(block) <= blank_pages_beside(old @chip, block, donors[done..]))

    prove not donors[..done].has(donor)
    if donor != block and @pool.live_pages(block) > 0 { @move_into(donor, block) }
  }
}

// Moves as many of a withdrawn block's live pages as the donor can take.
fn Drive.move_into(edit self, donor: Int, block: Int) {
  spec sensitivity = (old @pool).state(block).sensitivity

  proved require @pool.has_block(block) and @stage(block) is :withdrawn and donor != block
  proved require @pool.has_block(donor)
    and @can_donate(donor, sensitivity)
    and @pool.state(donor).is_busy()
  proved require not @has_free_block() and @room_for(sensitivity) == 0

  claim @only_shared(old self, block, [donor])
  claim @live_count(block) == 0
    or (@room_for(sensitivity) == 0
      and @live_count(block)
        == (old self).live_count(block) - (old self).blank_pages_in(donor, sensitivity))

  // Only `append` programs pages, so that none is left out of the chains, and it always uses the
  // open block of their kind. So the donor has to be that block while it takes them.
  was_withdrawn = @pool.stage(donor) is :withdrawn
  @pool.reopen(donor)
  @move_out_of(block)

  // If the purge still has to erase it, cleanup mustn't move more pages into it, or pick it.
  if was_withdrawn { @pool.withdraw(donor) }
}

// A withdrawn block that has taken pages has a new rank.
fn Drive.rank_again(self, blocks: [Int], edit withdrawn: Chains) {
  proved require every block in blocks { @pool.has_block(block) }
  proved require @has_withdrawn_ranked_except(withdrawn, blocks)

  claim @has_withdrawn_ranked_in(withdrawn)

  for done, block in blocks {
    invariant @has_withdrawn_ranked_except(withdrawn, blocks[done..])

    if @pool.stage(block) is not :withdrawn { continue }
    withdrawn.remove(block)
    withdrawn.push(@pool.rank(block), block)
  }
}
