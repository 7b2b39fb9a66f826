// What a receipt's text says, and how much of that reaches a log.

import random
import system { FakeLog }

import forgetflash { Drive, Geometry, Receipt }

import ./helpers { desk_drive, filled }

// Block 0 has sectors 0 to 3, and so on. Four more blocks are free.
fn drive_of_full_blocks(blocks: Int) -> Drive {
  geometry = Geometry { blocks: blocks + 4, pages_per_block: 4, page_size: 4 }
  filled(Drive(geometry, 4 * blocks, spare_blocks: 0))
}

fn logged(receipt: Receipt) -> Text {
  var log = FakeLog.new()
  with Log = edit log { Log.line("{receipt}") }
  log.lines.join("\n")
}

test "a receipt counts each sector once, and there may be none" {
  var drive = desk_drive()
  expect "{drive.purge([])}" == "purged 0 sectors: found 0 copies, moved 0 pages, erased blocks []"
  expect "{drive.purge([5, 5])}"
    == "purged 1 sector: found 0 copies, moved 0 pages, erased blocks []"
}

test "the log of a long purge names the block that refused" {
  var drive = drive_of_full_blocks(300)
  drive.set_erase_fault(299, true)
  receipt = drive.purge(List.filled_by(1200, sector => sector))

  expect logged(receipt).contains("blocks [299] refused to erase")
  expect "{receipt}"
    == "FAILED to purge 1,200 sectors: blocks [299] refused to erase; found 1,200 copies, "
      + "moved 0 pages, erased blocks {List.filled_by(299, block => block)}"
}

test "a log names every block that still holds a copy, however many were erased" (seed: u32) {
  var rng = random.new(seed)
  blocks = rng.between(8, 600)
  var drive = drive_of_full_blocks(blocks)

  // The last few blocks keep two neighbors, so they go last, and enough refusals strand some.
  shared_from = blocks - rng.between(0, 8)
  sectors = List
    .filled_by(4 * blocks, sector => sector)
    .filter(sector => sector < 4 * shared_from or sector % 4 < 2)

  for block in rng.between(shared_from - 8, blocks - 1)..blocks {
    if block >= 0 { drive.set_erase_fault(block, true) }
  }

  receipt = drive.purge(sectors)
  (before_erased, _) = logged(receipt).cut_text("erased blocks")
  for left in [receipt.refused_blocks, receipt.stranded_blocks] {
    expect left.is_empty() or before_erased.contains("blocks {left}")
  }
}
