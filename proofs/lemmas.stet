// The lemmas that a Drive's proofs use.

part of forgetflash

spec fn count_live(live: BitSet, from: Int, size: Int) -> Int {
  require 0 <= from and from + size <= Int.max_value()

  claim 0 <= result <= max(size, 0)

  if size <= 0 {
    0
  } else {
    count_live(live, from, size - 1) + Int(live.has(from + size - 1))
  }
}

proof fn live_count_is_zero(live: BitSet, from: Int, size: Int) {
  require 0 <= from <= from + size <= Int.max_value()
  claim (count_live(live, from, size) == 0)
    == every page in from..from + size { not live.has(page) }
}

proof fn live_count_follows(before: BitSet, after: BitSet, page: Int, from: Int, size: Int) {
  require 0 <= from <= from + size <= Int.max_value() and 0 <= page <= Int.max_value()
  require every other in from..from + size {
    other == page or after.has(other) == before.has(other)
  }

  claim count_live(after, from, size)
    == count_live(before, from, size)
      + if from <= page < from + size { Int(after.has(page)) - Int(before.has(page)) } else { 0 }
}

// Adding or removing one live page changes the count of that page's block, and no other's.
proof fn live_counts_follow(before: BitSet, after: BitSet, page: Int, geometry: Geometry) {
  require geometry.is_laid_out() and 0 <= page < geometry.page_count()
  require every other: Int { other == page or after.has(other) == before.has(other) }
  claim every block in 0..geometry.blocks {
    change = Int(after.has(page)) - Int(before.has(page))
    count_live(after, geometry.start(block), geometry.pages_per_block)
      == count_live(before, geometry.start(block), geometry.pages_per_block)
        + if block == geometry.block_at(page) { change } else { 0 }
  } by {
    live_count_follows(before, after, page, geometry.start(block), geometry.pages_per_block)
  }
}

// A page that isn't in these sectors' chains gives nothing away about them.
proof fn others_are_innocent(drive: Drive, sectors: [Int]) {
  claim every page in 0..drive.page_count() {
    (drive.owner(page) != nothing and sectors.has(drive.owner(page)))
      or drive.is_innocent(page, sectors)
  }
}

proof fn waste_falls(before: Drive, after: Drive, reclaimed: Int, blocks: Int) {
  require every block in 0..blocks {
    if after.has_waste(block) { before.has_waste(block) }
  }

  require before.has_waste(reclaimed) and not after.has_waste(reclaimed)
  claim after.wasteful_blocks(blocks) + Int(0 <= reclaimed < blocks)
    <= before.wasteful_blocks(blocks)
}

proof fn stages_add_up(states: [pool.Block]) {
  spec busy = states.count(state => state.is_busy())
  spec open = states.count(state => state.stage is :open)
  spec closed = states.count(state => state.stage is :closed)
  spec free = states.count(state => state.stage is :free)
  spec stuck = states.count(state => state.stage is :stuck)
  claim if every state in states { state.stage is not :withdrawn } {
    busy == open + closed and busy + free + stuck == states.size
  }
}

// Lists the live pages below `end`.
spec fn live_list(live: BitSet, end: Int) -> [Int] {
  require 0 <= end <= Int.max_value()

  claim result.size == count_live(live, 0, end)
  claim every page in result { 0 <= page < end and live.has(page) }
  claim result.all_distinct(page => page)

  if end == 0 { return [] }
  if live.has(end - 1) { live_list(live, end - 1) + [end - 1] } else { live_list(live, end - 1) }
}

proof fn live_counts_join(live: BitSet, from: Int, size: Int) {
  require 0 <= from <= from + size <= Int.max_value()
  claim count_live(live, 0, from + size) == count_live(live, 0, from) + count_live(live, from, size)
}

proof fn full_blocks_hold_live_pages(drive: Drive, blocks: Int) {
  spec size = drive.pool.pages_per_block

  require drive.has_only_full_closed_blocks() and 0 <= blocks <= drive.chip.geometry.blocks

  claim drive.pool.states()[..blocks].count(state => state.stage is :closed) * size
    <= count_live(drive.live, 0, blocks * size)
  if blocks > 0 {
    full_blocks_hold_live_pages(drive, blocks - 1)
    prove drive.chip.geometry.start(blocks - 1) == (blocks - 1) * size
    live_counts_join(drive.live, (blocks - 1) * size, size)
  }
}

// Each live page belongs to a different sector, so they can't fill more blocks than the sectors do.
proof fn full_blocks_are_few(drive: Drive) {
  require drive.has_only_full_closed_blocks()
  claim drive.pool.states().count(state => state.stage is :closed)
    <= drive.busy_limit() - open_blocks

  full_blocks_hold_live_pages(drive, drive.chip.geometry.blocks)
  pigeonhole_in_range(
    live_list(drive.live, drive.page_count()),
    page => drive.owner(page),
    0,
    drive.sector_count,
  )
}

proof fn reclaiming_adds_up(start: Drive, before: Drive, after: Drive, block: Int) {
  require before.only_tried_withdrawn(start) and after.only_cleaned(before, block)
  require block == nothing or after.has_refused(block) or not after.holds_stale_page(block)
  claim after.only_tried_withdrawn(start)
}

proof fn passes_add_up(start: Drive, before: Drive, after: Drive, blocks: [Int]) {
  require before.only_purged(start, blocks) and after.only_tried_withdrawn(before)
  claim after.only_purged(start, blocks)
}

proof fn withdrawn_count_follows(before: Drive, after: Drive, tried: Int) {
  require after.chip.geometry == before.chip.geometry
  require every block in 0..after.chip.geometry.blocks {
    (after.stage(block) is :withdrawn) == (block != tried and before.stage(block) is :withdrawn)
  }

  claim after.withdrawn_count() == before.withdrawn_count() - Int(before.stage(tried) is :withdrawn)

  blocks = range_list(0, after.chip.geometry.blocks)
  count_differs_at(
    blocks,
    if before.pool.has_block(tried) { tried } else { 0 },
    block => before.stage(block) is :withdrawn,
    block => after.stage(block) is :withdrawn,
  )
}

// Opening, closing or withdrawing blocks doesn't change which of them fit.
proof fn staging_makes_no_room(before: Drive, after: Drive) {
  require identical(after, Drive { ..before, pool: after.pool }) and before.has_nothing_to_empty()
  require every block in 0..after.chip.geometry.blocks {
    after.is_working(block) == before.is_working(block)
      and after.live_count(block) == before.live_count(block)
      and after.pool.state(block).sensitivity == before.pool.state(block).sensitivity
  }

  claim after.has_nothing_to_empty()

  prove every sensitivity: Sensitivity {
    after.blank_pages(sensitivity) == before.blank_pages(sensitivity)
  }
}
