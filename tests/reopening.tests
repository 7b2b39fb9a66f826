// A drive that's saved and opened again carries on as it would have.

import forgetflash { Drive }

import ./helpers { desk_drive, drive_with_drafts, full_desk_drive, reopen, text_of }

test "stale copies are still tracked, and can be purged" {
  var drive = drive_with_drafts()
  reopen(edit drive)
  expect text_of(drive, 7) == "draft #2" and drive.stale_pages(7) == [0]

  drive.delete(7)
  reopen(edit drive)
  expect drive.read(7) is none and drive.stale_pages(7) == [2, 0]
  expect "{drive.purge([7])}" == "purged 1 sector: found 2 copies, moved 1 page, erased blocks [0]"

  saved = drive.save()
  at = saved.find_bytes("expenses") else panic("sector 8 is in the image")
  expect not saved[at + 1..].contains("expenses") and not saved.contains("draft #")
}

test "a page of 0xff isn't taken for a blank one, and its block keeps its kind" {
  var drive = desk_drive()
  ones: [u8; 8] = [0xff; 8]
  drive.write(3, ones, :sensitive)
  reopen(edit drive)
  expect drive.read(3) == ones[..]

  drive.write(4, "ordinary", :ordinary)
  drive.write(5, "a secret", :sensitive)
  expect drive.chip.page(4) == "ordinary".bytes and drive.chip.page(1) == "a secret".bytes
}

test "a fault is kept before it's met, and a failed purge can be retried" {
  var drive = drive_with_drafts()
  drive.set_erase_fault(0, true)
  reopen(edit drive)
  expect drive.stuck_blocks() == []
  expect "{drive.purge([7])}"
    == "FAILED to purge 1 sector: blocks [0] refused to erase; "
      + "found 2 copies, moved 1 page, erased blocks []"

  reopen(edit drive)
  expect drive.stuck_blocks() == [0] and drive.pages_moved == 1 and drive.read(7) is none

  drive.set_erase_fault(0, false)
  expect "{drive.purge([7])}" == "purged 1 sector: found 2 copies, moved 0 pages, erased blocks [0]"
  expect text_of(drive, 8) == "expenses"
}

test "a drive with no free block can still make room" {
  var drive = full_desk_drive()
  for block in 0..5 { drive.set_erase_fault(block, true) }
  _ = drive.purge([0, 4, 8, 12, 16])
  for sector in [24, 25, 26] { drive.delete(sector) }
  reopen(edit drive)
  expect "{drive.purge([28])}" == "purged 1 sector: found 1 copy, moved 4 pages, erased blocks [7]"
}

test "free blocks are still used in the order that they were erased" {
  var drive = full_desk_drive()
  _ = drive.purge([20, 21, 22, 23])
  _ = drive.purge([4, 5, 6, 7])
  if each(true, false) { reopen(edit drive) }

  for n in 0..24 {
    text = "write {n.zero_pad(2)}"
    drive.write(8 + n % 4, text, :sensitive)
    page = if n < 16 { 32 + n } else if n < 20 { 20 + n % 4 } else { 4 + n % 4 }
    expect drive.chip.page(page) == text.bytes
  }
}
