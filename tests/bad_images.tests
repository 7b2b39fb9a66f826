// Images that are damaged, or that were edited and had their checksum put right.

import crc
import random
import sim

import forgetflash { Drive, Sensitivity }

import ./helpers { desk_drive, drive_with_drafts, is_on_chip, text_of }

// Where the README's layout puts things, for 12 blocks of 4 pages of 8 bytes.
const blocks_at = 16
const sector_count_at = 32
const spare_blocks_at = 36

fn chip_page_at(page: Int) -> Int { 48 + 8 * page }

fn block_record_at(block: Int) -> Int { chip_page_at(48) + 11 * block }

fn page_record_at(page: Int) -> Int { block_record_at(12) + 9 * page }

fn forged(saved: [u8], at: Int, bytes: [u8]) -> List<u8> {
  var body = copy saved[..saved.size - 4]
  body[at..at + bytes.size].copy_from(bytes)
  concat([body, crc.crc32(0, body).be_bytes()])
}

test "bytes without the mark aren't an image" {
  expect Drive.open([]) fails :not_an_image
  expect Drive.open(drive_with_drafts().chip.bytes) fails :not_an_image
}

test "an image that's cut short or has bytes added is refused" {
  saved = drive_with_drafts().save()
  for size in 0..12 { expect Drive.open(saved[..size]) fails :not_an_image }
  for size in 12..saved.size { expect Drive.open(saved[..size]) fails :damaged }
  expect Drive.open(saved + [0]) fails :damaged
  expect Drive.open(forged(saved + [0], 0, [])) fails :damaged
}

test "an image with any one byte changed is refused" {
  var changed = drive_with_drafts().save()
  change: u8 = each(1, 0x80, 0xff)
  for at in 0..changed.size {
    changed[at] ^= change
    match at {
      0..=11 => expect Drive.open(changed) fails :not_an_image
      12..=15 => expect Drive.open(changed) fails :unknown_format(_)
      else => expect Drive.open(changed) fails :damaged
    }

    changed[at] ^= change
  }
}

test "another format is reported, whatever follows its number" {
  var saved = drive_with_drafts().save()
  saved[15] += 1
  expect Drive.open(saved) fails :unknown_format(2)
  expect Drive.open(saved[..16]) fails :unknown_format(2)
}

test "data on a blank page is damage, but a forged version can't be noticed" {
  saved = drive_with_drafts().save()
  expect Drive.open(forged(saved, chip_page_at(each(3, 47)), "draft #1")) fails :damaged
  expect text_of(Drive.open(forged(saved, chip_page_at(2), "draft #3")), 7) == "draft #3"
}

test "sizes that an image only declares are refused before anything is allocated" {
  at = each(blocks_at, blocks_at + 4, blocks_at + 8, blocks_at + 12)
  huge = forged(drive_with_drafts().save(), at, u32(each(1 << 28, 0xffff_ffff, 13)).be_bytes())
  expect Drive.open(huge) fails :damaged
  expect sim.bytes_allocated(() => {
    _ = Drive.open(huge) catch _ {}
  }) == 0
}

// Block 0 is open, with a stale page of sector 7, the page of sector 8 and the current one of 7.
test "records that describe no sound drive are damaged" {
  (at, bytes): (Int, List<u8>) = each(
    (sector_count_at, [0, 0, 0, 0]),
    (sector_count_at, [0, 0, 0, 8]),  // Sector 8 has a page.
    (sector_count_at, [0, 0, 0, 33]),
    (spare_blocks_at, [0, 0, 0, 1]),  // That leaves room for 28 sectors.
    (spare_blocks_at, [0xff, 0xff, 0xff, 0xff]),
    (block_record_at(0), [0]),  // It's free, but programmed.
    (block_record_at(0), [3]),  // It's in the middle of a purge.
    (block_record_at(0), [4]),  // It's stuck, but has live pages.
    (block_record_at(0), [5]),
    (block_record_at(0), [1, 2]),
    (block_record_at(0), [1, 1, 2]),
    (block_record_at(0), [1, 1, 0, 0, 0, 0, 2]),  // A page of a sector isn't programmed.
    (block_record_at(0), [2, 1, 0, 0, 0, 0, 4]),  // A programmed page has no sector.
    (block_record_at(0), [2, 1, 0, 0, 0, 0, 5]),
    (block_record_at(11), [4, 0, 0, 0, 0, 0, 0, 0, 0, 0, 0]),  // It's stuck, but blank.
    (page_record_at(0), [2]),  // Sector 7 has two current versions.
    (page_record_at(0), [0, 0, 0, 0, 0]),  // A purge would miss the first draft.
    (page_record_at(0), [3]),
    (page_record_at(1), [2, 0, 0, 0, 32]),
    (page_record_at(3), [1]),
  )

  expect Drive.open(forged(drive_with_drafts().save(), at, bytes)) fails :damaged
}

test "a current version with a newer copy is damaged" {
  saved = forged(drive_with_drafts().save(), page_record_at(2), [1])
  expect Drive.open(saved).read(7) is none
  expect Drive.open(forged(saved, page_record_at(0), [2])) fails :damaged
}

test "an image that swaps two versions of a sector opens, and a purge goes by its records" {
  saved = drive_with_drafts().save()
  first = saved[page_record_at(0)..page_record_at(1)]
  third = saved[page_record_at(2)..page_record_at(3)]
  var drive = Drive.open(forged(forged(saved, page_record_at(0), third), page_record_at(2), first))
  expect text_of(drive, 7) == "draft #1" and drive.stale_pages(7) == [2]

  expect "{drive.purge_history([7])}"
    == "purged 1 sector: found 1 copy, moved 2 pages, erased blocks [0]"
  expect not is_on_chip(drive, "draft #2")
}

test "a field that the drive doesn't need can't hide anything" {
  at = each(
    block_record_at(0) + 10,  // An open block has no position.
    block_record_at(1) + 1,   // A free one has no sensitivity.
    block_record_at(1) + 10,  // Two free blocks can't share a position.
    block_record_at(11) + 9,  // Nor can there be a gap.
    page_record_at(0) + 8,
    page_record_at(2) + 7,
    page_record_at(47) + 4,  // A blank page has no sector.
    page_record_at(47) + 8,
  )

  expect Drive.open(forged(drive_with_drafts().save(), at, [1])) fails :damaged
}

test "an open block has room, and is the only one of its kind" {
  var drive = drive_with_drafts()
  drive.write(9, "forecast", :ordinary)
  expect Drive.open(forged(drive.save(), block_record_at(1), [1, 1])) fails :damaged

  drive.write(10, "a source", :sensitive)
  expect Drive.open(forged(drive.save(), block_record_at(0), [1])) fails :damaged
}

test "an image can't claim spares that its drive hasn't kept free" {
  var drive = desk_drive()
  for _ in 0..36 { drive.write(0, "draft #1", :sensitive) }

  // Nine blocks are in use, and two are always kept for cleanup and purges.
  saved = forged(drive.save(), sector_count_at, [0, 0, 0, 1])
  expect Drive.open(forged(saved, spare_blocks_at, [0, 0, 0, 1])).spare_blocks == 1
  expect Drive.open(forged(saved, spare_blocks_at, [0, 0, 0, 2])) fails :damaged
}

test "a count of moves that's about to wrap still gives a right receipt" {
  var drive = Drive.open(forged(drive_with_drafts().save(), 40, u64(Int.max_value()).be_bytes()))
  expect drive.purge([7]).pages_moved == 1
  expect Drive.open(drive.save()).pages_moved == Int.min_value()
}

test "a forgery that opens is saved as the same bytes, and can be wiped" (seed: u32) {
  var rng = random.new(seed), drive = desk_drive()
  for _ in 0..rng.below(80) {
    sensitivity: Sensitivity = if rng.chance(0.5) { :sensitive } else { :ordinary }
    drive.write(rng.below(32), "any text", sensitivity) catch :no_room { break }
    if rng.chance(0.1) { drive.set_erase_fault(rng.below(2), true) }
    if rng.chance(0.1) { _ = drive.purge([rng.below(32)]) }
  }

  // Each forgery that opens is the start of the next, so they drift away from any real drive.
  var saved = drive.save()
  for _ in 0..200 {
    at = if rng.chance(0.1) {
      rng.between(16, 47)
    } else {
      rng.between(block_record_at(0), saved.size - 5)
    }

    edited = forged(saved, at, [u8(rng.below(5))])
    drive = Drive.open(edited) catch :damaged { continue }
    expect drive.save() == edited
    saved = edited
  }

  for block in 0..12 { drive.set_erase_fault(block, false) }
  expect drive.purge(List.filled_by(drive.sector_count, sector => sector)).is_success()
  expect drive.chip.bytes.all(byte => byte == 0xff)
}
