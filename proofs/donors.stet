// The terms and lemmas of room.stet. They show why a purge that's short of room can choose a block
// without looking at all of them.

part of forgetflash

spec fn Drive.withdrawn_rank(self, block: Int) -> Int {
  if @stage(block) is :withdrawn { @pool.rank_at(block) } else { nothing }
}

// The chains have just the withdrawn blocks, by rank.
spec fn Drive.has_withdrawn_ranked_in(self, ranked: Chains) -> Bool {
  @pool.has_chain_for_each_rank(ranked)
    and every block in 0..@chip.geometry.blocks { ranked.chain_of(block) == @withdrawn_rank(block) }
}

// The chains have just the withdrawn blocks, and only these may be in the wrong one.
spec fn Drive.has_withdrawn_ranked_except(self, ranked: Chains, blocks: [Int]) -> Bool {
  @pool.has_chain_for_each_rank(ranked) and every block in 0..@chip.geometry.blocks {
    ranked.chain_of(block) == @withdrawn_rank(block)
      or (blocks.has(block) and @stage(block) is :withdrawn and ranked.chain_of(block) != nothing)
  }
}

spec fn Drive.can_donate(self, block: Int, sensitivity: Sensitivity) -> Bool {
  @stage(block) is :closed | :withdrawn and @blank_pages_in(block, sensitivity) > 0
}

spec fn Drive.has_no_new_donors(self, before: Drive) -> Bool {
  every block in 0..@chip.geometry.blocks {
    sensitivity = @pool.state(block).sensitivity
    if @can_donate(block, sensitivity) { before.can_donate(block, sensitivity) }
  }
}

// Every donor of this kind is listed, and no block is listed twice.
spec fn Drive.has_every_donor_in(self, queue: DonorQueue, sensitivity: Sensitivity) -> Bool {
  queue.ready.size <= @pool.pages_per_block
    and queue.ready.all_distinct(block => block)
    and queue.reserve.all_distinct(block => block)
    and (every block in queue.ready { @pool.has_block(block) and not queue.reserve.has(block) })
    and (every block in queue.reserve { @pool.has_block(block) })
    and every block in 0..@chip.geometry.blocks {
      if @can_donate(block, sensitivity) { queue.ready.has(block) or queue.reserve.has(block) }
    }
}

spec fn Drive.are_donors(self, blocks: [Int], sensitivity: Sensitivity) -> Bool {
  blocks.all_distinct(block => block)
    and every block in blocks { @pool.has_block(block) and @can_donate(block, sensitivity) }
}

// These are all the donors of this kind, or as many as a block has pages.
spec fn Drive.are_all_donors_or_one_per_page(
  self,
  blocks: [Int],
  sensitivity: Sensitivity,
) -> Bool {
  @are_donors(blocks, sensitivity)
    and blocks.size <= @pool.pages_per_block
    and (blocks.size == @pool.pages_per_block or every block in 0..@chip.geometry.blocks {
      if @can_donate(block, sensitivity) { blocks.has(block) }
    })
}

spec fn blank_pages_of(flash: Chip, blocks: [Int]) -> Int {
  blocks.sum(block => flash.room_at(block))
}

spec fn blank_pages_beside(flash: Chip, block: Int, donors: [Int]) -> Int {
  donors.sum(donor => if donor == block { 0 } else { flash.room_at(donor) })
}

proof fn own_blank_pages_count_once(flash: Chip, block: Int, donors: [Int]) {
  require donors.all_distinct(donor => donor)
  claim blank_pages_of(flash, donors) - blank_pages_beside(flash, block, donors)
    == if donors.has(block) { flash.room_at(block) } else { 0 }

  if donors.size > 0 {
    own_blank_pages_count_once(flash, block, donors[..donors.size - 1])
  }
}

// The block's live pages fit in the open block and these donors, without its own blank pages.
spec fn Drive.fits_with(self, block: Int, donors: [Int]) -> Bool {
  @live_count(block) + @chip.room_at(block)
    <= @room_for(@pool.state(block).sensitivity) + blank_pages_of(@chip, donors)
}

// A block that fits among all the blocks of its kind fits among just these.
proof fn donors_have_the_room(drive: Drive, donors: [Int], sensitivity: Sensitivity) {
  require drive.are_all_donors_or_one_per_page(donors, sensitivity)
  claim every block in 0..drive.chip.geometry.blocks {
    if drive.pool.state(block).sensitivity == sensitivity and drive.fits(block) {
      drive.fits_with(block, donors)
    }
  }

  if donors.size == drive.pool.pages_per_block {
    prove blank_pages_of(drive.chip, donors) >= donors.size
    prove every block in 0..drive.chip.geometry.blocks {
      drive.live_count(block) <= drive.chip.used(block)
    } by {
      live_pages_are_programmed(drive, block)
    }
  } else {
    donors_hold_the_blank_pages(drive, donors, sensitivity, drive.chip.geometry.blocks)
  }
}

proof fn donors_hold_the_blank_pages(
  drive: Drive,
  donors: [Int],
  sensitivity: Sensitivity,
  blocks: Int,
) {
  spec open = drive.pool.open_for(sensitivity) else blocks

  require 0 <= blocks <= drive.chip.geometry.blocks and drive.are_donors(donors, sensitivity)
  require every block in 0..blocks {
    if drive.can_donate(block, sensitivity) { donors.has(block) }
  }

  claim range_list(0, blocks).sum(block => drive.blank_pages_in(block, sensitivity))
    <= blank_pages_of(drive.chip, donors)
      + if open < blocks { drive.room_for(sensitivity) } else { 0 }

  if blocks > 0 {
    if donors.find(blocks - 1) is some(at) {
      donors_hold_the_blank_pages(drive, donors.without(at), sensitivity, blocks - 1)
    } else {
      donors_hold_the_blank_pages(drive, donors, sensitivity, blocks - 1)
    }
  }
}

proof fn live_pages_are_programmed(drive: Drive, block: Int) {
  require drive.pool.has_block(block)
  claim drive.live_count(block) <= drive.chip.used(block)

  live_count_is_bounded(
    drive.live,
    drive.chip.geometry.start(block),
    drive.pool.pages_per_block,
    drive.chip.used(block),
  )
}

proof fn live_count_is_bounded(live: BitSet, from: Int, size: Int, used: Int) {
  require 0 <= from <= from + size <= Int.max_value() and 0 <= used
  require every page in from + used..from + size { not live.has(page) }
  claim count_live(live, from, size) <= used
}
