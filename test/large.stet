// Runs the extremes on a chip of a million pages: one sector with the longest possible chain, and a
// purge that touches every block, with and without room. Each drive is saved and opened first.
// Another grows and shrinks as far as it can. Any of that would take hours if it were quadratic.

import forgetflash { Drive, Geometry }

import ./checks { check_that }

const geometry = Geometry { blocks: 16_384, pages_per_block: 64, page_size: 4 }
const sectors = (16_384 - 6) * 64

fn reopen(edit drive: Drive) {
  image = drive.save()
  most = drive.chip.bytes.size + 16 * geometry.pages() + 32 * geometry.blocks + 256
  check_that(image.size <= most, "the image is small")
  drive = Drive.open(image)
  check_that(drive.save() == image, "the image is saved again as it was")
}

fn main() {
  purge_longest_chain()
  purge_from_every_block()
  purge_with_no_free_block()
  grow_and_shrink()
}

fn purge_longest_chain() {
  var drive = Drive(geometry, sectors)
  for _ in 0..2 * geometry.pages() { drive.write(0, "memo", :sensitive) }

  reopen(edit drive)
  receipt = drive.purge([0])
  check_that(receipt.is_success() and receipt.copies_found > 1_000_000, "the chain is purged")
  check_that(drive.chip.bytes.all(byte => byte == 0xff), "the chip is blank")
}

fn purge_from_every_block() {
  var drive = Drive(geometry, sectors)
  for sector in 0..sectors {
    contents = if sector % 2 == 0 { "memo".bytes } else { u32(sector).le_bytes()[..] }
    drive.write(sector, contents, :sensitive)
  }

  reopen(edit drive)
  receipt = drive.purge(List.filled_by(sectors / 2, n => 2 * n))
  check_that(receipt.is_success() and not drive.chip.bytes.contains("memo"), "the memos are gone")
  check_that(receipt.pages_moved == sectors / 2, "each neighbor moves once")
  for sector in 1..sectors by 2 {
    check_that(drive.read(sector)?.le32(0) == u32(sector), "each neighbor reads as before")
  }
}

fn purge_with_no_free_block() {
  var drive = Drive(geometry, sectors)
  for sector in 0..sectors { drive.write(sector, u32(sector).le_bytes(), :sensitive) }

  // Six refusals use up the free blocks, and leave 62 pages in the open one.
  for block in 0..6 { drive.set_erase_fault(block, true) }
  _ = drive.purge(List.filled_by(62, n => n % 6 * 64 + n / 6))

  // Each of the next 62 blocks keeps one live page, and only the first of them will erase.
  for block in 6..68 {
    for page in 1..64 { drive.delete(block * 64 + page) }
    drive.set_erase_fault(block, block > 6)
  }

  reopen(edit drive)
  document = List.filled_by(sectors / 64 - 68, n => (68 + n) * 64)
  receipt = drive.purge(document)
  check_that(receipt.is_success(), "the purge makes room")

  refusals = drive.stuck_blocks().size - 6
  check_that(receipt.pages_moved == refusals + 1 + 63 * document.size, "it frees just one block")
  for sector in 6 * 64..68 * 64 by 64 {
    check_that(drive.read(sector)?.le32(0) == u32(sector), "what it moved reads as before")
  }
}

fn grow_and_shrink() {
  var drive = Drive(geometry, 1)
  for _ in 0..geometry.pages() / 2 { drive.write(0, "memo", :sensitive) }
  saved = drive.save()

  drive.set_sector_count(sectors)
  drive.set_sector_count(1)
  check_that(drive.save() == saved, "growing and shrinking back changes nothing")

  // Only the very last sector is in the way.
  drive.set_sector_count(sectors)
  drive.write(sectors - 1, "last", :ordinary)
  drive.delete(sectors - 1)
  drive.set_sector_count(1) catch :sector_needs_purge(sector) { _ = drive.purge([sector]) }
  check_that(drive.sector_count == sectors, "the deleted sector stops the shrink")

  drive.set_sector_count(1)
  check_that(not drive.chip.bytes.contains("last"), "nothing of a dropped sector is left")
  check_that(drive.stale_pages(0).size == geometry.pages() / 2 - 1, "the chain is kept")
}
