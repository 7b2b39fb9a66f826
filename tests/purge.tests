import forgetflash { Drive }

import ./helpers { contents, desk_drive, full_drive, is_on_chip, small_drive, text_of }

test "a purge erases every version, and moves only the neighbors" {
  var drive = small_drive()
  drive.write(0, "ver1", :sensitive)
  drive.write(1, "next", :sensitive)
  drive.write(2, "news", :ordinary)
  drive.write(0, "ver2", :sensitive)

  receipt = drive.purge([0])
  expect receipt.is_success()
  expect "{receipt}" == "purged 1 sector: found 2 copies, moved 1 page, erased blocks [0]"
  expect not is_on_chip(drive, "ver")
  expect contents(drive)[..3] == [none, "next", "news"]
}

test "a purge finds what was written before the sector became sensitive, or after it was deleted" {
  var drive = small_drive()
  drive.write(0, "ver1", :ordinary)
  drive.write(0, "ver2", :sensitive)
  drive.delete(0)
  drive.write(0, "ver3", :sensitive)
  drive.delete(0)
  expect drive.purge([0]).erased_blocks == [0, 1]
  expect not is_on_chip(drive, "ver")
}

test "purging a sector's history keeps its current version, even from a block that's erased" {
  var drive = small_drive()
  for text in ["old1", "old2", "new3"] { drive.write(0, text, :sensitive) }

  receipt = drive.purge_history([0])
  expect receipt.is_success() and receipt.copies_found == 2 and receipt.pages_moved == 1
  expect text_of(drive, 0) == "new3" and not is_on_chip(drive, "old")
  expect drive.purge_history([0]).erased_blocks.is_empty()
}

test "a purge finds a copy that cleanup made" {
  var drive = full_drive()
  for sector in [0, 4, 5, 6, 8, 9, 12, 13, 15] { drive.write(sector, "next", :sensitive) }
  drive.write(7, "next", :sensitive)
  expect drive.pages_moved == 1 and is_on_chip(drive, "a007")

  expect drive.purge([7]).is_success()
  expect not is_on_chip(drive, "a007")
}

test "a purge doesn't reach the same bytes in another sector, or in an earlier image" {
  var drive = desk_drive()
  drive.write(7, "draft #1", :sensitive)
  drive.write(9, "draft #1", :ordinary)
  earlier = drive.save()

  expect "{drive.purge([7])}" == "purged 1 sector: found 1 copy, moved 0 pages, erased blocks [0]"
  expect text_of(drive, 9) == "draft #1"
  expect text_of(Drive.open(earlier), 7) == "draft #1"
}

test "a full drive can purge from every block at once, and moves each neighbor once" {
  var drive = full_drive(), expected = contents(drive)
  receipt = drive.purge([12, 0, 8, 4, 0])
  expect receipt.is_success() and receipt.sectors == [0, 4, 8, 12]
  expect receipt.copies_found == 4 and receipt.pages_moved == 12

  for sector in receipt.sectors { expected[sector] = none }
  expect contents(drive) == expected
}

test "a block that refuses is named, the others are erased, and a later purge tries again" {
  var drive = full_drive()
  drive.set_erase_fault(1, true)
  receipt = drive.purge([4, 8])
  expect not receipt.is_success()
  expect "{receipt}"
    == "FAILED to purge 2 sectors: blocks [1] refused to erase; "
      + "found 2 copies, moved 6 pages, erased blocks [2]"

  expect is_on_chip(drive, "a004") and not is_on_chip(drive, "a008")
  expect text_of(drive, 4) is none and text_of(drive, 5) == "a005"
  expect drive.purge([4]).refused_blocks == [1]

  drive.set_erase_fault(1, false)
  expect drive.purge([4]).is_success()
  expect not is_on_chip(drive, "a004") and drive.stuck_blocks().is_empty()
}

test "purging the history finishes a failed purge and keeps new work, which a full one deletes" {
  var drive = desk_drive()
  drive.write(31, "draft #1", :sensitive)
  drive.set_erase_fault(0, true)
  expect not drive.purge([31]).is_success()

  drive.write(31, "new work", :sensitive)
  drive.set_erase_fault(0, false)
  if each(true, false) {
    expect "{drive.purge_history([31])}"
      == "purged 1 sector: found 1 copy, moved 0 pages, erased blocks [0]"
    expect text_of(drive, 31) == "new work"
  } else {
    expect drive.purge([31]).is_success() and text_of(drive, 31) is none
  }

  expect not is_on_chip(drive, "draft #1")
}

test "a neighbor's own purge fails too, if it left a copy in a block that refused" {
  var drive = full_drive()
  drive.set_erase_fault(1, true)
  _ = drive.purge([4])
  receipt = drive.purge([5])
  expect receipt.copies_found == 2 and receipt.refused_blocks == [1]
}

test "a faulty block that holds no copy doesn't fail a purge" {
  var drive = full_drive()
  drive.set_erase_fault(1, true)
  _ = drive.purge([4])
  expect drive.purge([0]).is_success()
}

test "purging nothing, or what was never written, succeeds and touches nothing" {
  var drive = small_drive()
  drive.write(0, "kept", :sensitive)
  before = copy drive.chip.bytes
  expect drive.purge([]).is_success() and drive.purge([1]).is_success()
  expect drive.chip.bytes == before
}

test "one bad sector number stops a purge before it deletes anything" {
  var drive = full_drive()
  expect drive.purge([0, each(-1, 16)]) fails :no_such_sector(_)
  expect drive.purge_history([0, 16]) fails :no_such_sector(16)
  expect text_of(drive, 0) == "a000"
}
