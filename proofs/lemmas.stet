// The lemmas that a Drive's proofs use.

part of forgetflash

spec fn count_live(live: BitSet, from: Int, size: Int) -> Int {
  require 0 <= from and from + size <= Int.max_value()

  claim 0 <= result <= max(size, 0)

  if size <= 0 {
    0
  } else {
    count_live(live, from, size - 1) + Int(live.has(from + size - 1))
  }
}

proof fn live_count_is_zero(live: BitSet, from: Int, size: Int) {
  require 0 <= from <= from + size <= Int.max_value()
  claim (count_live(live, from, size) == 0)
    == every page in from..from + size { not live.has(page) }
}

proof fn live_count_follows(before: BitSet, after: BitSet, page: Int, from: Int, size: Int) {
  require 0 <= from <= from + size <= Int.max_value() and 0 <= page <= Int.max_value()
  require every other in from..from + size {
    other == page or after.has(other) == before.has(other)
  }

  claim count_live(after, from, size)
    == count_live(before, from, size)
      + if from <= page < from + size { Int(after.has(page)) - Int(before.has(page)) } else { 0 }
}

// Adding or removing one live page changes the count of that page's block, and no other's.
proof fn live_counts_follow(before: BitSet, after: BitSet, page: Int, geometry: Geometry) {
  require geometry.is_laid_out() and 0 <= page < geometry.page_count()
  require every other: Int { other == page or after.has(other) == before.has(other) }
  claim every block in 0..geometry.blocks {
    change = Int(after.has(page)) - Int(before.has(page))
    count_live(after, geometry.start(block), geometry.pages_per_block)
      == count_live(before, geometry.start(block), geometry.pages_per_block)
        + if block == geometry.block_at(page) { change } else { 0 }
  } by {
    live_count_follows(before, after, page, geometry.start(block), geometry.pages_per_block)
  }
}

// A page that isn't in these sectors' chains gives nothing away about them.
proof fn others_are_innocent(drive: Drive, sectors: [Int]) {
  claim every page in 0..drive.page_count() {
    (drive.owner(page) != nothing and sectors.has(drive.owner(page)))
      or drive.is_innocent(page, sectors)
  }
}

proof fn waste_falls(before: Drive, after: Drive, reclaimed: Int, blocks: Int) {
  require every block in 0..blocks {
    if after.has_waste(block) { before.has_waste(block) }
  }

  require before.has_waste(reclaimed) and not after.has_waste(reclaimed)
  claim after.wasteful_blocks(blocks) + Int(0 <= reclaimed < blocks)
    <= before.wasteful_blocks(blocks)
}
