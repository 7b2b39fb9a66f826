// How a purge on a worn drive finds room: by the order of its blocks, by erasing dead ones, by
// emptying one that fits, and by cleaning up after a refusal.

import random

import forgetflash { Drive, Geometry }

import ./drawing { draw_sectors }
import ./helpers {
  blank_blocks, bytes_of_block, contents, drive_with_faults, filled, full_desk_drive, full_drive,
  is_on_chip, text_of,
}
import ./model { blocks_of, blocks_that_fit, room_beside, scan, total_room }
import ./worn_worlds { forged_world, worn_world }

// Using the room that there is.

test "a purge that runs out of room says so, and loses nothing" {
  var drive = full_drive(), expected = contents(drive)
  for sector in 0..8 { drive.write(sector, "a{sector.zero_pad(3)}", :sensitive) }
  for block in 0..8 { drive.set_erase_fault(block, true) }

  receipt = drive.purge([0, 4, 8, 12])
  expect not receipt.is_success()
  expect receipt.refused_blocks == [0, 1, 2, 3] and receipt.stranded_blocks == [4, 5]
  expect "{receipt}"
    == "FAILED to purge 4 sectors: blocks [0, 1, 2, 3] refused to erase; "
      + "no room to empty blocks [4, 5]; found 6 copies, moved 6 pages, erased blocks []"

  for sector in receipt.sectors { expected[sector] = none }
  expect contents(drive) == expected
}

test "the emptiest block gets the last free one, before a fuller block can waste it" {
  var drive = full_drive()
  for block in 0..4 { drive.set_erase_fault(block, true) }
  for sector in 0..4 { drive.write(sector, "next", :ordinary) }
  for sector in 4..8 { drive.write(sector, "next", :sensitive) }
  _ = drive.purge([8])

  receipt = drive.purge([0, 1, 12])
  expect receipt.erased_blocks == [4] and receipt.refused_blocks == [0, 3]
}

test "a block that had no room is tried again once another has been erased" {
  var drive = full_drive()
  for block in 0..4 { drive.set_erase_fault(block, true) }
  for sector in 8..13 { drive.write(sector, "next", :ordinary) }
  _ = drive.purge([0, 4])

  // Nothing is free, but block 4's pages fit in the open ordinary block.
  receipt = drive.purge([6, 8])
  expect receipt.erased_blocks == [4, 7] and receipt.stranded_blocks.is_empty()
}

// Erasing dead blocks.

test "a purge with no room gets some from a stuck block that has recovered" {
  var drive = full_drive()
  for block in 0..8 { drive.set_erase_fault(block, true) }
  for sector in 0..8 { drive.write(sector, "next", :sensitive) }
  _ = drive.purge([8, 12])
  expect drive.purge([0, 4]).stranded_blocks == [4, 5]

  for block in [2, 4, 5] { drive.set_erase_fault(block, false) }
  receipt = drive.purge([0, 4])
  expect receipt.erased_blocks == [4, 5] and receipt.refused_blocks == [0, 1]
}

test "a purge with no room gets some from a block whose sectors have all been deleted" {
  var drive = drive_with_faults(5)
  _ = drive.purge([0, 4, 8, 12, 16])
  for sector in 24..28 { drive.delete(sector) }

  receipt = drive.purge([28])
  expect receipt.is_success() and receipt.pages_moved == 3 and not is_on_chip(drive, "a028")
}

test "a purge with no room gets some from an open block that has nothing live" {
  var drive = drive_with_faults(5)
  drive.write(31, "gone", :ordinary)
  drive.delete(31)
  _ = drive.purge([0, 4, 8, 12])
  expect drive.purge([28]).is_success() and not is_on_chip(drive, "a028")
}

test "a purge that runs out of room partway gets some from a stuck block that has recovered" {
  var drive = drive_with_faults(5)
  _ = drive.purge([0, 4, 8, 12])
  drive.set_erase_fault(0, false)

  receipt = drive.purge([16, 20])
  expect receipt.refused_blocks == [4] and receipt.erased_blocks == [5]
}

// Emptying a block that fits.

// Blocks 0 to 4 are stuck, none is free, and block 11 has room for one sensitive page.
fn worn_drive(deleted: [Int], ordinary: [Int] = []) -> Drive {
  var drive = drive_with_faults(5, ordinary)
  _ = drive.purge([0, 4, 8, 12, 16])
  for sector in deleted { drive.delete(sector) }
  drive
}

test "a purge with no room moves an unrelated page to make some" {
  var drive = worn_drive(deleted: [24, 25, 26]), expected = contents(drive)
  expect "{drive.purge([28])}" == "purged 1 sector: found 1 copy, moved 4 pages, erased blocks [7]"

  expected[28] = none
  expect contents(drive) == expected and not is_on_chip(drive, "a028")
}

test "purging a sector's history makes room in the same way" {
  var drive = worn_drive(deleted: [24, 25, 26, 28])
  expected = contents(drive)
  receipt = drive.purge_history([28])
  expect "{receipt}" == "purged 1 sector: found 1 copy, moved 4 pages, erased blocks [7]"
  expect contents(drive) == expected and not is_on_chip(drive, "a028")
}

test "a block is stranded, and nothing moves, if no other block's pages fit" {
  var drive = worn_drive(deleted: [24, 25])
  before = copy drive.chip.bytes
  receipt = drive.purge([28])
  expect receipt.stranded_blocks == [7] and receipt.pages_moved == 0 and drive.chip.bytes == before
}

test "an ordinary page isn't moved to a sensitive block to make room" {
  var drive = worn_drive(deleted: [24, 25, 26], ordinary: [24, 25, 26, 27])
  before = copy drive.chip.bytes
  receipt = drive.purge([28])
  expect receipt.stranded_blocks == [7] and receipt.pages_moved == 0 and drive.chip.bytes == before
}

test "a block that refuses to make room is stuck, and the receipt counts its move" {
  var drive = worn_drive(deleted: [24, 25, 26])
  drive.set_erase_fault(6, true)
  expect "{drive.purge([28])}"
    == "FAILED to purge 1 sector: no room to empty blocks [7]; "
      + "found 1 copy, moved 1 page, erased blocks []"

  expect drive.stuck_blocks() == [0, 1, 2, 3, 4, 6] and text_of(drive, 27) == "a027"
}

// Like `worn_drive`, but block 11 has room for two pages.
fn worn_drive_with_two_pages(deleted: [Int]) -> Drive {
  var drive = drive_with_faults(5)
  _ = drive.purge([0, 1, 4, 8, 12, 16])
  for sector in deleted { drive.delete(sector) }
  drive
}

test "a purge makes room from the block with the fewest live pages" {
  var drive = worn_drive_with_two_pages(deleted: [20, 21, 24, 25, 26])
  block_5 = bytes_of_block(drive, 5)
  expect "{drive.purge([28])}" == "purged 1 sector: found 1 copy, moved 4 pages, erased blocks [7]"
  expect not is_on_chip(drive, "a024") and bytes_of_block(drive, 5) == block_5
}

test "a purge frees just one block, and tries the next if that one refuses" {
  var drive = worn_drive_with_two_pages(deleted: [20, 21, 22, 24, 25, 26])
  drive.set_erase_fault(each(5, 6, 11), true)
  receipt = drive.purge([28])
  expect receipt.is_success() and receipt.erased_blocks == [7]
  expect is_on_chip(drive, "a020") != is_on_chip(drive, "a024")
  expect receipt.pages_moved == 4 + (drive.stuck_blocks().size - 5)
}

test "a purge that has a free block moves only neighbors, however worn the drive" {
  var drive = drive_with_faults(5)
  _ = drive.purge([0, 4, 8, 12])
  for sector in [24, 25, 26] { drive.delete(sector) }

  block_6 = bytes_of_block(drive, 6)
  receipt = drive.purge([28])
  expect receipt.is_success() and receipt.pages_moved == 3 and bytes_of_block(drive, 6) == block_6
}

test "a purge with nothing to erase makes no room" {
  var drive = worn_drive(deleted: [24, 25, 26, 27])
  saved = drive.save()
  expect drive.purge_history([28]).is_success() and drive.save() == saved
}

// No block is free. The open ordinary block is 8, which has sectors 30 and 31 and two blank pages.
fn drive_whose_room_is_beside_the_memo() -> Drive {
  var drive = drive_with_faults(4, ordinary: [24, 25, 26, 27])
  drive.write(30, "memo", :ordinary)
  drive.write(31, "next", :ordinary)
  _ = drive.purge([0, 4, 8, 12])
  drive
}

test "a purge makes room even if the open block is one that it has to erase" {
  var drive = drive_whose_room_is_beside_the_memo()
  for sector in [24, 25, 26] { drive.delete(sector) }
  var expected = contents(drive)

  // Sector 27 moves into block 8, and then out again with its new neighbor.
  receipt = drive.purge([30])
  expect "{receipt}" == "purged 1 sector: found 1 copy, moved 3 pages, erased blocks [8]"

  expected[30] = none
  expect contents(drive) == expected and not is_on_chip(drive, "memo")
}

test "the room in a stranded block is still there for the next purge" {
  var drive = drive_whose_room_is_beside_the_memo()
  expect drive.purge([30]).stranded_blocks == [8]

  for sector in [24, 25] { drive.delete(sector) }
  expect drive.purge([each(20, 30)]).is_success()
}

test "a purge can make room from one of its own blocks, and the receipt lists that block" {
  var drive = drive_whose_room_is_beside_the_memo()
  receipt = drive.purge([24, 25, 26, 30])
  expect "{receipt}" == "purged 4 sectors: found 4 copies, moved 3 pages, erased blocks [6, 8]"
}

test "a history purge fails if making room leaves one of its sectors in a block that refuses" {
  var drive = worn_drive_with_two_pages(deleted: [20, 21, 24, 25, 26, 28])
  drive.set_erase_fault(6, true)
  expect drive.purge_history([27, 28]).refused_blocks == [6]
  expect text_of(drive, 27) == "a027"
}

fn numbers(first: Int, last: Int) -> List<Int> { List.filled_by(last + 1 - first, n => first + n) }

// No block is free. Block 10 has sectors 20 to 23 and three blank pages, and block 11 has 29 to 31,
// 37 to 39 and two blank pages. Block 5 has 40 to 47, and block 6 has 48 to 55.
fn drive_with_room_in_two_blocks() -> Drive {
  var drive =
    filled(Drive(Geometry { blocks: 12, pages_per_block: 8, page_size: 4 }, 64, spare_blocks: 0))
  for block in 0..5 { drive.set_erase_fault(block, true) }
  _ = drive.purge([0, 8, 16])
  _ = drive.purge([19] + numbers(24, 28) + numbers(32, 36))
  drive
}

// Returns the receipt's text, having checked what every sector reads as. The purge is of either
// kind, and they do the same once its sectors have been deleted.
fn delete_and_purge(edit drive: Drive, deleted: [Int], purged: [Int]) -> Text {
  var expected = contents(drive)
  for sector in deleted + purged { expected[sector] = none }

  keeps_current = each(false, true)
  for sector in deleted + purged.filter(_ => keeps_current) { drive.delete(sector) }
  receipt = if keeps_current { drive.purge_history(purged) } else { drive.purge(purged) }
  expect contents(drive) == expected
  "{receipt}"
}

test "a purge frees the open block, if its pages fit in a closed one" {
  var drive = drive_with_room_in_two_blocks()
  drive.set_erase_fault(5, true)
  _ = drive.purge(numbers(40, 45))
  expect delete_and_purge(edit drive, [29, 30, 31, 37, 38], [48])
    == "purged 1 sector: found 1 copy, moved 8 pages, erased blocks [6]"
  expect not is_on_chip(drive, "a048")
}

test "a purge frees the block with the most room, if its pages fit in another" {
  var drive = drive_with_room_in_two_blocks()
  expect delete_and_purge(edit drive, [20, 21, 22], [40])
    == "purged 1 sector: found 1 copy, moved 8 pages, erased blocks [5]"
}

test "a purge empties its own block, though that has the most room" {
  var drive = drive_with_room_in_two_blocks()
  expect delete_and_purge(edit drive, [], numbers(19, 22))
    == "FAILED to purge 4 sectors: blocks [2] refused to erase; "
      + "found 8 copies, moved 1 page, erased blocks [10]"
}

test "a purge frees a block whose pages only fit across two others" {
  var drive = drive_with_room_in_two_blocks()
  expect delete_and_purge(edit drive, [40, 41, 42], [48])
    == "purged 1 sector: found 1 copy, moved 12 pages, erased blocks [6]"
}

test "a block is stranded if all the blank pages together are one too few" {
  var drive = drive_with_room_in_two_blocks()
  expect delete_and_purge(edit drive, [40, 41], [48])
    == "FAILED to purge 1 sector: no room to empty blocks [6]; "
      + "found 1 copy, moved 0 pages, erased blocks []"
}

test "a purge whose own block fits frees no other, even an emptier one" {
  var drive = drive_with_room_in_two_blocks()
  expect delete_and_purge(edit drive, [20, 21, 22, 40, 41], [42])
    == "purged 1 sector: found 1 copy, moved 5 pages, erased blocks [5]"
}

test "a purge can spend its last room on a block that refuses, and strand a healthy one" {
  var drive = drive_with_room_in_two_blocks()
  drive.set_erase_fault(5, true)
  expect delete_and_purge(edit drive, [20, 21, 22, 40, 41], [42, 48])
    == "FAILED to purge 2 sectors: blocks [5] refused to erase; no room to empty blocks [6]; "
      + "found 2 copies, moved 5 pages, erased blocks []"
}

test "a purge with no room empties the cheapest blocks that fit, until one erases" (seed: u32) {
  set_time_limit(120s)
  var rng = random.new(seed)
  var world = worn_world(edit rng)
  copies = scan(world.drive)
  stuck_before = world.drive.stuck_blocks()
  usages = world.usages(copies, stuck_before)
  if world.has_blank_block() or usages.any(usage => usage.live == 0) { return }

  // The sector's only copy is in the fullest of the blocks that have no room.
  target = usages.filter(usage => usage.room == 0).max_by(usage => usage.live) else return
  sector = copies.first_where(page => {
    page.block == target.block
      and world.is_current(page)
      and copies.count(other => other.sector == page.sector) == 1
  })?.sector else return

  world.set_fault(target.block, false)
  moved_before = world.drive.pages_moved
  world.purge([sector])
  world.check()

  // A tie may go either way, so tied blocks are taken in the order that the drive took them.
  stuck = world.drive.stuck_blocks()
  changed = blocks_of(copies.filter(page => world.drive.chip.page(page.number) != page.contents))
  others = usages
    .filter(usage => usage.room == 0 and usage.block != target.block)
    .sorted_by(usage => (usage.live, not stuck.has(usage.block), not changed.has(usage.block)))

  var room = [total_room(usages, 0), total_room(usages, 1)]
  var has_room = target.live - 1 <= room[target.kind], moves = 0
  var erased = List<Int>(), refused = List<Int>()
  for other in others {
    if has_room or other.live > room[other.kind] { continue }
    room[other.kind] -= other.live
    moves += other.live
    has_room = not world.faulty.has(other.block)
    if has_room { erased.push(other.block) } else { refused.push(other.block) }
  }

  if has_room {
    moves += target.live - 1
    erased.push(target.block)
  }

  expect changed == erased.sorted() and stuck == (stuck_before + refused).sorted()
  expect world.drive.pages_moved - moved_before == moves
}

test "a purge starts from its own block if one fits, and else from the emptiest" (seed: u32) {
  set_time_limit(120s)
  var rng = random.new(seed)
  var world = forged_world(edit rng, fault_rate: 0.0)
  copies = scan(world.drive)
  stuck = world.drive.stuck_blocks()
  sectors = draw_sectors(edit rng, world.drive, most: 3)

  // Nothing refuses but the stuck blocks, so one freed block is all that the purge needs.
  affected = blocks_of(world.unwanted(copies, sectors, stuck))
  if affected.any(block => stuck.has(block)) { return }

  usages = world.usages(copies, stuck)
  own = usages.filter(usage => affected.has(usage.block))
  others = usages.filter(usage => not affected.has(usage.block))
  fitting = blocks_that_fit(usages).filter(_ => not own.is_empty())
  own_fitting = fitting.filter(usage => affected.has(usage.block))

  // The pages that don't fit in a block that stays have to move twice.
  own_moving_once = own_fitting.filter(usage => usage.live <= room_beside(usage, others))
  allowed = [own_moving_once, own_fitting].first_where(list => not list.is_empty()) else fitting
  starts = allowed.filter(usage => allowed.all(other => usage.live <= other.live))
  moves = starts.map(start => {
    twice = max(start.live - room_beside(start, others), 0)
    own.sum(usage => usage.live) + twice + if own_fitting.is_empty() { start.live } else { 0 }
  })

  world.purge_history(sectors)
  world.check()
  expect if starts.is_empty() {
    world.drive.pages_moved == 0
  } else {
    moves.has(world.drive.pages_moved)
  }

  changed = blocks_of(copies.filter(page => world.drive.chip.page(page.number) != page.contents))
  freed = changed.filter(block => not affected.has(block))
  expect freed.size <= 1 and freed.all(block => starts.any(start => start.block == block))
}

// Cleaning up after a refusal.

test "a purge cleans up other blocks to outlast more refusals than there are spares" {
  var drive = Drive(Geometry { blocks: 20, pages_per_block: 4, page_size: 4 }, 48)
  for sector in 0..32 { drive.write(sector, "a{sector.zero_pad(3)}", :sensitive) }

  // The other blocks are either wholly stale, or half live.
  stride = each(0, 1)
  for n in 0..32 { drive.write(32 + stride * n / 2, "next", :ordinary) }
  for block in 0..6 { drive.set_erase_fault(block, true) }

  receipt = drive.purge([0, 4, 8, 12, 16, 20, 24])
  expect receipt.refused_blocks == [0, 1, 2, 3, 4, 5] and receipt.erased_blocks == [6]
}

test "the cleanup after a refusal can spend the last room on a block that refuses too" {
  var drive = full_desk_drive()
  for block in 0..=4 { drive.set_erase_fault(block, true) }
  var twin = Drive.open(drive.save())

  expect "{drive.purge([0, 4, 8, 12, 28])}"
    == "FAILED to purge 5 sectors: blocks [0, 1, 2, 3] refused to erase; "
      + "found 5 copies, moved 15 pages, erased blocks [7]"
  expect drive.stuck_blocks() == [0, 1, 2, 3]

  // This makes block 4 worth cleaning.
  twin.delete(16)
  expect "{twin.purge([0, 4, 8, 12, 28])}"
    == "FAILED to purge 5 sectors: blocks [0, 1, 2, 3] refused to erase; "
      + "no room to empty blocks [7]; found 5 copies, moved 15 pages, erased blocks []"
  expect twin.stuck_blocks() == [0, 1, 2, 3, 4]
}

test "after its last block refuses, a purge cleans up until three blocks are free" {
  var drive = drive_with_faults(2)
  for sector in [20, 21, 24, 25, 26] { drive.delete(sector) }
  block_5 = bytes_of_block(drive, 5)

  expect "{drive.purge([0, 4])}"
    == "FAILED to purge 2 sectors: blocks [0, 1] refused to erase; "
      + "found 2 copies, moved 7 pages, erased blocks []"

  expect blank_blocks(drive) == [6, 10, 11] and bytes_of_block(drive, 5) == block_5
}

// A plain count of the room on a drive that has one kind of write.
type Room { pages_per_block: Int, free_blocks: Int, open_pages: Int = 0, moves: Int = 0 }

fn Room.move_pages(edit self, count: Int) {
  if count > @open_pages {
    @free_blocks -= 1
    @open_pages += @pages_per_block
  }

  @open_pages -= count
  @moves += count
}

// Takes the live counts of the blocks that could be cleaned, with the cheapest last.
fn Room.clean_up(edit self, edit others: List<Int>) {
  while @free_blocks < 3 and others.last() is some(live) {
    if @free_blocks <= 1 and live > @open_pages { return }
    _ = others.pop()
    @move_pages(live)
    @free_blocks += 1
  }
}

test "the cleanup after each refusal moves and frees just what a plain count does" (seed: u32) {
  var rng = random.new(seed)
  spares = rng.between(0, 2)
  used_blocks = rng.between(8, 16)
  pages_per_block = rng.between(2, 8)
  geometry = Geometry { blocks: used_blocks + spares + 4, pages_per_block, page_size: 4 }
  var drive = filled(Drive(geometry, used_blocks * pages_per_block, spares))

  // The purge takes a sector from each of the first few blocks, too few to use up every free one.
  targets = rng.between(2, spares + 3)
  faulty = List.filled_by(targets, _ => rng.chance(0.8))
  for block, refuses in faulty { drive.set_erase_fault(block, refuses) }

  var others = List<Int>()
  for block in targets..used_blocks {
    deleted = rng.below(pages_per_block + 1)
    for page in 0..deleted { drive.delete(block * pages_per_block + page) }
    if deleted > 0 { others.push(pages_per_block - deleted) }
  }

  others.sort_by(live => -live)
  var room = Room { pages_per_block, free_blocks: spares + 4 }
  for refuses in faulty {
    room.move_pages(pages_per_block - 1)
    if refuses { room.clean_up(edit others) } else { room.free_blocks += 1 }
  }

  receipt = drive.purge(List.filled_by(targets, block => block * pages_per_block))
  expect receipt.pages_moved == room.moves and blank_blocks(drive).size == room.free_blocks
}
