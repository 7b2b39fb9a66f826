import random

import forgetflash { Drive, Geometry, Sensitivity }

import ./helpers {
  blank_blocks, bytes_of_block, contents, desk_drive, filled, full_desk_drive, full_drive,
  is_on_chip, text_of,
}

test "a full drive can be rewritten many times over" {
  var drive = full_drive(), expected = contents(drive)
  for n in 0..500 {
    sector = (n * n + n / 7) % 16
    text = "b{n.zero_pad(3)}"
    drive.write(sector, text, if n % 3 == 0 { :sensitive } else { :ordinary })
    expected[sector] = text
    expect contents(drive) == expected
  }

  expect drive.pages_moved > 0
}

test "cleanup picks the block with the least to move" {
  var drive = full_drive()
  for sector in [0, 4, 5, 6, 8, 9, 12, 13] { drive.write(sector, "next", :sensitive) }
  expect drive.pages_moved == 0

  drive.write(15, "next", :sensitive)
  expect drive.pages_moved == 1 and not is_on_chip(drive, "a004")
  expect text_of(drive, 7) == "a007"
}

test "a copy that cleanup leaves in a stuck block stays in its chain" {
  var drive = full_drive()
  drive.set_erase_fault(1, true)
  for sector in [0, 4, 5, 6, 8, 9, 12, 13, 15] { drive.write(sector, "next", :sensitive) }
  expect drive.stuck_blocks() == [1]
  expect text_of(drive, 7) == "a007" and drive.stale_pages(7) == [7]
}

test "a block stays stuck after its fault clears, until a purge needs it" {
  var drive = full_desk_drive()
  drive.set_erase_fault(0, true)
  expect not drive.purge([0]).is_success()
  drive.set_erase_fault(0, false)

  for n in 0..200 { drive.write(4 + n % 28, "new work", :sensitive) }
  expect drive.stuck_blocks() == [0] and is_on_chip(drive, "sector00")

  expect "{drive.purge_history([0])}"
    == "purged 1 sector: found 1 copy, moved 0 pages, erased blocks [0]"
  expect drive.stuck_blocks() == [] and not is_on_chip(drive, "sector00")
}

test "a stuck block takes no pages, though it has blank ones" {
  var drive = desk_drive()
  drive.write(7, "draft #1", :sensitive)
  drive.set_erase_fault(0, true)
  expect not drive.purge([7]).is_success()

  drive.write(8, "expenses", :sensitive)
  expect drive.chip.page(4) == "expenses".bytes
  expect bytes_of_block(drive, 0) == concat(["draft #1", [0xff; 24]])
}

test "rewriting a full drive in order moves nothing, even once its spares are in use" {
  var drive = Drive(Geometry { blocks: 16, pages_per_block: 8, page_size: 4 }, 80)
  for block in 0..2 { drive.set_erase_fault(block, true) }
  for sector in 0..80 { drive.write(sector, "text", :ordinary) }
  _ = drive.purge(List.filled_by(16, sector => sector))
  for n in 0..3 * 80 { drive.write(n % 80, "text", :ordinary) }
  expect drive.stuck_blocks() == [0, 1] and drive.pages_moved == 0
}

test "a full drive moves no more pages for stuck blocks that it has spares for" (seed: u32) {
  var rng = random.new(seed)
  spares = rng.between(1, 4)
  usable_blocks = rng.between(1, 8)
  pages_per_block = rng.between(1, 8)
  geometry = Geometry { blocks: usable_blocks + spares + 4, pages_per_block, page_size: 4 }
  sectors = usable_blocks * pages_per_block - rng.below(pages_per_block)

  var healthy = Drive(geometry, sectors, spares), worn = Drive(geometry, sectors, spares)
  for _ in 0..spares { worn.set_erase_fault(rng.below(geometry.blocks), true) }

  // Every sector is written once. After that, a write may jump, and may be sensitive.
  jump_rate = [0.0, 0.1, 1.0][rng.below(3)]
  sensitive_rate = [0.0, 0.3][rng.below(2)]
  for n in 0..5 * geometry.pages() {
    sector = if n >= sectors and rng.chance(jump_rate) { rng.below(sectors) } else { n % sectors }
    sensitivity: Sensitivity = if rng.chance(sensitive_rate) { :sensitive } else { :ordinary }
    healthy.write(sector, "text", sensitivity)
    worn.write(sector, "text", sensitivity)
    expect worn.pages_moved == healthy.pages_moved
  }
}

test "a drive whose data leaves room keeps its spares free, despite stuck blocks" {
  var drive = Drive(Geometry { blocks: 16, pages_per_block: 8, page_size: 4 }, 80)
  for block in 0..2 { drive.set_erase_fault(block, true) }
  for sector in 0..80 { drive.write(sector, "text", :ordinary) }
  for sector in 64..80 { drive.delete(sector) }
  for n in 0..3 * 64 { drive.write(n % 64, "text", :ordinary) }

  expect drive.stuck_blocks() == [0, 1] and blank_blocks(drive).size == 2 + drive.spare_blocks
}

// Every sector has been written, and the first few blocks are stuck.
fn drive_with_stuck_blocks(geometry: Geometry, sectors: Int, spares: Int, stuck: Int) -> Drive {
  var drive = filled(Drive(geometry, sectors, spares))
  for block in 0..stuck { drive.set_erase_fault(block, true) }

  purged = List.filled_by(stuck * geometry.pages_per_block, sector => sector)
  expect drive.purge(purged).refused_blocks.size == stuck
  for sector in purged { drive.write(sector, "text", :sensitive) }
  drive
}

test "spares that stuck blocks have used up never make writes far slower" (seed: u32) {
  set_time_limit(120s)
  var rng = random.new(seed)
  data_blocks = rng.between(30, 50)
  unused_blocks = rng.between(4, 24)
  stuck = rng.between(3, 30)
  geometry = Geometry {
    blocks: data_blocks + unused_blocks + stuck + 4,
    pages_per_block: rng.between(8, 24),
    page_size: 4,
  }

  sectors = data_blocks * geometry.pages_per_block
  var many = drive_with_stuck_blocks(geometry, sectors, rng.between(3, stuck), stuck)
  var two = drive_with_stuck_blocks(geometry, sectors, 2, stuck)
  for _ in 0..3 * sectors {
    sector = rng.below(sectors)
    many.write(sector, "text", :sensitive)
    two.write(sector, "text", :sensitive)
  }

  expect many.pages_moved <= 3 * two.pages_moved
}

test "a worn drive's spares get half of the blocks that are left over" {
  (spares, stuck, left_over, kept) = each(
    (12, 12, 12, 6),
    (12, 12, 13, 6),
    (12, 12, 30, 12),  // There are no more spares than that.
    (12, 2, 12, 10),   // No stuck block needs these ten.
    (12, 0, 12, 12),
    (12, 12, 3, 2),  // The first two may take more than half.
    (2, 2, 2, 2),
    (2, 2, 1, 1),
  )

  geometry = Geometry { blocks: 20 + left_over + stuck + 4, pages_per_block: 4, page_size: 4 }
  var drive = drive_with_stuck_blocks(geometry, 80, spares, stuck)
  for n in 0..5 * 80 { drive.write(n % 80, "text", :sensitive) }

  expect blank_blocks(drive).size == 2 + kept
}

test "a worn-out drive refuses writes, loses nothing, and recovers if its blocks do" {
  var drive = full_drive()
  for block in 0..8 { drive.set_erase_fault(block, true) }
  for sector in 0..9 { drive.write(sector, "next", :sensitive) }

  before = contents(drive)
  expect drive.write(12, "lost", :sensitive) fails :no_room
  expect contents(drive) == before and drive.stuck_blocks() == [0, 1, 2]

  drive.set_erase_fault(1, false)
  drive.write(12, "kept", :sensitive)
  expect text_of(drive, 12) == "kept" and drive.stuck_blocks() == [0, 2]
}

test "a drive that's too worn to write can still purge" {
  var drive = full_drive()
  for block in 0..3 { drive.set_erase_fault(block, true) }
  for sector in [0, 1, 4, 5, 8, 9, 12, 13, 2, 6, 10, 14] {
    drive.write(sector, "next", :sensitive) catch :no_room { break }
  }

  expect drive.write(0, "lost", :sensitive) fails :no_room
  expect drive.purge([15]).is_success() and not is_on_chip(drive, "a015")
}

test "a write with no room gets some from an open block that has nothing live" {
  var drive = full_drive()
  drive.write(15, "gone", :ordinary)
  drive.delete(15)
  for block in 0..2 { drive.set_erase_fault(block, true) }
  for sector in 0..5 { drive.write(sector, "next", :sensitive) }

  drive.write(5, "kept", :sensitive)
  expect text_of(drive, 5) == "kept" and drive.stuck_blocks() == [0, 1]
}

test "a fault can't be set on a block that doesn't exist" {
  var drive = full_drive()
  expect drive.set_erase_fault(each(-1, 8), true) fails :no_such_block(_)
}
