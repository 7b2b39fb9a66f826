// Changing how many sectors a drive has.

import forgetflash { Drive, ResizeError, Sensitivity }

import ./helpers { desk_drive, drive_with_drafts, filled, is_on_chip, reopen, text_of }

test "added sectors read as none, and can be written" {
  var drive = drive_with_drafts(sectors: 16)
  expect drive.write(31, "contacts", :sensitive) fails :no_such_sector(31)

  raw = drive.chip.bytes
  drive.set_sector_count(32)
  expect drive.chip.bytes == raw and drive.read(31) is none
  expect text_of(drive, 7) == "draft #2" and drive.stale_pages(7) == [0]

  drive.write(31, "contacts", :sensitive)
  expect drive.chip.page(3) == "contacts".bytes
  expect "{drive.purge([7])}" == "purged 1 sector: found 2 copies, moved 2 pages, erased blocks [0]"
  expect text_of(drive, 31) == "contacts"

  drive.delete(31)
  expect drive.read(31) is none
  expect drive.purge([31]).is_success() and not is_on_chip(drive, "contacts")
}

test "a number that a new drive would refuse changes nothing, and nor does the same one" {
  var drive = drive_with_drafts(sectors: 16)
  saved = drive.save()
  for count in [33, 0, -1, Int.max_value(), Int.min_value()] {
    expect drive.set_sector_count(count) fails :bad_sector_count(32)
    expect drive.save() == saved
  }

  drive.set_sector_count(16)
  expect drive.save() == saved
}

test "the spares aren't available for added sectors" {
  var drive = desk_drive(16, spare_blocks: 2)
  expect drive.set_sector_count(25) fails :bad_sector_count(24)
  drive.set_sector_count(24)
  expect drive.sector_count == 24
}

test "a shrunk drive is like one that was made with that many sectors" {
  var drive = drive_with_drafts()
  drive.set_sector_count(9)
  expect text_of(drive, 8) == "expenses"
  expect drive.read(9) fails :no_such_sector(9)
  expect drive.write(9, "contacts", :sensitive) fails :no_such_sector(9)
  expect drive.delete(9) fails :no_such_sector(9)
  expect drive.purge([9]) fails :no_such_sector(9)

  twin = drive_with_drafts(sectors: 9)
  expect drive.save() == twin.save() and drive.tracking_bytes() == twin.tracking_bytes()
}

test "a shrink names the lowest sector that it would lose" {
  var drive = drive_with_drafts()
  saved = drive.save()
  expect drive.set_sector_count(8) fails :sector_in_use(8)
  expect drive.set_sector_count(5) fails :sector_in_use(7)
  expect drive.sector_count == 32 and drive.save() == saved
}

test "a purged sector can be dropped, and comes back empty" {
  var drive = drive_with_drafts()
  expect "{drive.purge([8])}" == "purged 1 sector: found 1 copy, moved 1 page, erased blocks [0]"
  drive.set_sector_count(8)
  drive.set_sector_count(32)
  expect drive.read(8) is none and drive.stale_pages(8) == []
  expect text_of(drive, 7) == "draft #2"
}

test "a drive with a stuck block can grow as far as a new one, and remembers what's in it" {
  var drive = filled(desk_drive(16))
  drive.set_erase_fault(0, true)
  expect not drive.purge([0]).is_success()

  drive.set_sector_count(32)
  reopen(edit drive)
  expect drive.sector_count == 32 and drive.stuck_blocks() == [0]
  expect "{drive.purge([0])}"
    == "FAILED to purge 1 sector: blocks [0] refused to erase; "
      + "found 1 copy, moved 0 pages, erased blocks []"
}

test "a drive that's grown to the most can be rewritten over and over" {
  var drive = desk_drive(16)
  drive.set_sector_count(32)
  for round in 0..10 {
    for sector in 0..32 {
      sensitivity: Sensitivity = if sector % 2 == 0 { :sensitive } else { :ordinary }
      drive.write(sector, "take{round}-{sector.zero_pad(2)}", sensitivity)
    }
  }

  for sector in 0..32 {
    expect text_of(drive, sector) == "take9-{sector.zero_pad(2)}"
  }
}

test "a deleted sector can't be dropped until it's purged" {
  var drive = drive_with_drafts()
  drive.write(20, "contacts", each(Sensitivity.all))
  drive.delete(20)
  saved = drive.save()
  expect drive.set_sector_count(each(9, 20)) fails :sector_needs_purge(20)
  expect drive.save() == saved

  expect drive.purge([20]).is_success()
  drive.set_sector_count(9)
  expect not is_on_chip(drive, "contacts")
}

test "a sector whose purge failed can't be dropped until one succeeds" {
  var drive = drive_with_drafts()
  drive.set_erase_fault(0, true)
  expect not drive.purge([8]).is_success()
  expect drive.set_sector_count(8) fails :sector_needs_purge(8)

  drive.set_erase_fault(0, false)
  expect drive.purge([8]).is_success()
  drive.set_sector_count(8)
  expect not is_on_chip(drive, "expenses")
}

test "a deleted sector is no obstacle once its block has been erased for another" {
  var drive = drive_with_drafts()
  drive.delete(8)
  expect drive.purge_history([7]).is_success() and not is_on_chip(drive, "expenses")
  drive.set_sector_count(8)
  expect drive.sector_count == 8 and text_of(drive, 7) == "draft #2"
}

test "a sector that's in use is named before a lower one that needs a purge" {
  var drive = drive_with_drafts()
  drive.delete(7)
  expect drive.set_sector_count(5) fails :sector_in_use(8)
  drive.delete(8)
  expect drive.set_sector_count(5) fails :sector_needs_purge(7)
}

test "a refusal says what's in the way" {
  expect "{ResizeError.bad_sector_count(32)}"
    == "a drive needs a sector, and with this spare_blocks the chip can hold 32 at most"

  expect "{ResizeError.sector_in_use(8)}" == "shrinking would drop sector 8, which is in use"
  expect "{ResizeError.sector_needs_purge(8)}"
    == "shrinking would drop sector 8, which still has copies on the chip: purge it first"
}
