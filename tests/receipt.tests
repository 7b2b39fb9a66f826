// What a receipt's text says, and how much of that reaches a log.

import system { FakeLog }

import forgetflash { Drive, Geometry, Receipt }

// Block 0 has sectors 0 to 3, and so on. Four more blocks are free.
fn drive_of_full_blocks(blocks: Int) -> Drive {
  geometry = Geometry { blocks: blocks + 4, pages_per_block: 4, page_size: 4 }
  var drive = Drive(geometry, 4 * blocks, spare_blocks: 0)
  for sector in 0..drive.sector_count { drive.write(sector, "text", :sensitive) }
  drive
}

fn logged(receipt: Receipt) -> Text {
  var log = FakeLog.new()
  with Log = edit log { Log.line("{receipt}") }
  log.lines.join("\n")
}

test "the log of a long purge names the block that refused" {
  var drive = drive_of_full_blocks(300)
  drive.set_erase_fault(299, true)
  receipt = drive.purge(List.filled_by(1200, sector => sector))

  expect logged(receipt).contains("blocks [299] refused to erase")
  expect "{receipt}"
    == "FAILED to purge 1,200 sectors: blocks [299] refused to erase; found 1,200 copies, "
      + "moved 0 pages, erased blocks {List.filled_by(299, block => block)}"
}
