import forgetflash { Drive, DriveError, Geometry, SetupError }

import ./helpers { desk_drive, is_on_chip, small, small_drive, text_of }

test "a sector reads as it was last written, and its old versions linger" {
  var drive = small_drive()
  expect text_of(drive, 3) is none

  for text in ["ver1", "ver2", "ver3"] { drive.write(3, text, :sensitive) }
  expect text_of(drive, 3) == "ver3"
  expect drive.stale_pages(3).map(page => drive.chip.page(page).utf8_lossy()) == ["ver2", "ver1"]
}

test "deleting a sector hides it, but leaves it on the chip" {
  var drive = small_drive()
  drive.write(0, "memo", :sensitive)
  drive.delete(0)
  drive.delete(0)
  expect text_of(drive, 0) is none
  expect is_on_chip(drive, "memo") and drive.stale_pages(0) == [0]
}

test "data that looks like an erased page is still data" {
  var drive = small_drive()
  drive.write(0, [0xff; 4], :ordinary)
  expect drive.read(0) is some([0xff, 0xff, 0xff, 0xff])
}

test "sensitive writes are kept together, even between ordinary ones" {
  var drive = small_drive()
  for n in 0..4 {
    drive.write(n, "ord{n}", :ordinary)
    drive.write(4 + n, "SEC{n}", :sensitive)
  }

  expect drive.chip.bytes.starts_with("ord0ord1ord2ord3SEC0SEC1SEC2SEC3")
}

test "a sector that doesn't exist is refused" {
  var drive = small_drive()
  sector = each(-1, 16, Int.max_value())
  expect drive.read(sector) fails :no_such_sector(_)
  expect drive.write(sector, "text", :ordinary) fails :no_such_sector(_)
  expect drive.delete(sector) fails :no_such_sector(_)
  expect drive.stale_pages(sector) fails :no_such_sector(_)
}

test "a write of the wrong size changes nothing" {
  var drive = small_drive()
  drive.write(0, "kept", :ordinary)
  expect drive.write(0, each("", "abc", "abcde"), :ordinary) fails :wrong_size(4)
  expect text_of(drive, 0) == "kept" and drive.stale_pages(0).is_empty()
}

test "a drive that can't be built is refused" {
  expect Drive(Geometry { ..small, page_size: 0 }, 1) fails :impossible_geometry
  expect Drive(small, 1, spare_blocks: each(-1, Int.min_value())) fails :negative_spare_blocks
  expect Drive(small, each(0, 17), spare_blocks: 0) fails :bad_sector_count(16)
  expect Drive(small, 1, spare_blocks: each(4, Int.max_value())) fails :bad_sector_count(0)
}

test "tracking takes at most 12.5 bytes a page, and doesn't grow with a sector's history" {
  geometry = Geometry { blocks: 256, pages_per_block: 64, page_size: 4 }
  var drive = Drive(geometry, 250 * 64)
  before = drive.tracking_bytes()
  expect 2 * before <= 25 * geometry.pages()

  for _ in 0..10_000 { drive.write(0, "text", :sensitive) }
  expect drive.stale_pages(0).size == 9_999 and drive.tracking_bytes() == before
}

test "a refusal says what the limit is" {
  expect "{SetupError.bad_sector_count(16)}"
    == "a drive needs a sector, and with this spare_blocks the chip can hold 16 at most"

  expect "{DriveError.wrong_size(4096)}" == "a sector takes exactly 4096 bytes"
}

test "a refusal names the sector or the block that doesn't exist" {
  var drive = desk_drive()
  expect drive.read(32) fails error and "{error}" == "the drive has no sector 32"
  expect drive.set_erase_fault(12, true) fails error and "{error}" == "the chip has no block 12"
}
