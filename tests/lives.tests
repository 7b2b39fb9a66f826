// Compares a drive with the model after each call of a drawn life.

import random

import forgetflash { Drive, Geometry }

import ./drawing { Call, draw_calls, draw_drive, draw_sectors }
import ./helpers { reopen }
import ./model { World, blocks_of, blocks_that_fit, room_beside, scan, stamp_size, total_room }
import ./worn_worlds { forged_world, worn_world }

test "a small full drive agrees with a scan of its chip" (calls: List<Call>) {
  geometry = Geometry { blocks: 7, pages_per_block: 2, page_size: stamp_size }
  var world = World { drive: Drive(geometry, 6, spare_blocks: 0) }
  for sector in 0..6 { world.write(sector, :sensitive) }
  for call in calls {
    world.perform(call)
    world.check()
  }
}

// Generated lists are short, so this takes long runs, on chips of many shapes.
test "a drive agrees with a scan of its chip through a long life" (seed: u32) {
  set_time_limit(120s)
  var rng = random.new(seed)
  drive = draw_drive(edit rng, most_usable_blocks: 6, full_rate: 0.5, page_size: stamp_size)
  var world = World { drive }
  for call in draw_calls(edit rng, world.drive) {
    world.perform(call)
    world.check()
  }
}

test "a drive that grows and shrinks agrees with a scan of its chip" (seed: u32) {
  set_time_limit(120s)
  var rng = random.new(seed)
  drive = draw_drive(edit rng, most_usable_blocks: 6, full_rate: 0.0, page_size: stamp_size)
  fault_rate = [0.0, 0.15, 0.5][rng.below(3)]

  var world = World { drive }
  for _ in 0..300 {
    sector = rng.below(world.drive.sector_count)
    highest = List.filled_by(world.drive.sector_count - sector, n => sector + n)
    match rng.below(30) {
      0 | 1 => world.set_sector_count(rng.between(-1, world.most_sectors() + 1))
      2 => {
        for dropped in highest { world.delete(dropped) }
        world.set_sector_count(sector)
      }
      3 => {
        world.purge(highest)
        world.set_sector_count(sector)
      }
      4 => world.purge_history([sector])
      5 => reopen(edit world.drive)
      6 | 7 => world.set_fault(rng.below(world.block_count()), rng.chance(fault_rate))
      else => world.write(sector, if rng.chance(0.4) { :sensitive } else { :ordinary })
    }

    world.check()
  }
}

test "a drive with no blank block agrees with a scan of its chip" (seed: u32) {
  set_time_limit(120s)
  var rng = random.new(seed)
  var world = worn_world(edit rng)
  for _ in 0..6 {
    sectors = draw_sectors(edit rng, world.drive, most: 4)
    if rng.chance(0.5) { world.purge(sectors) } else { world.purge_history(sectors) }
    world.check()
    if rng.chance(0.5) { reopen(edit world.drive) }
  }
}

test "purging the history finishes any failed purge, and keeps what was written since" (seed: u32) {
  set_time_limit(120s)
  var rng = random.new(seed)
  var world = worn_world(edit rng)
  sectors = draw_sectors(edit rng, world.drive, most: 4)
  if rng.chance(0.5) { world.purge(sectors) } else { world.purge_history(sectors) }

  // The new work comes before or after the faults clear, and a worn drive may refuse it.
  world.write(sectors[0], :sensitive)
  for block in 0..world.block_count() { world.set_fault(block, false) }
  for sector in sectors {
    if rng.chance(0.5) { world.write(sector, :sensitive) }
  }

  world.purge_history(sectors)
  world.check()
  expect scan(world.drive).all(page => not sectors.has(page.sector) or world.is_current(page))
}

test "a purge with no room empties the cheapest blocks that fit, until one erases" (seed: u32) {
  set_time_limit(120s)
  var rng = random.new(seed)
  var world = worn_world(edit rng)
  copies = scan(world.drive)
  stuck_before = world.drive.stuck_blocks()
  usages = world.usages(copies, stuck_before)
  if world.has_blank_block() or usages.any(usage => usage.live == 0) { return }

  // The sector's only copy is in the fullest of the blocks that have no room.
  target = usages.filter(usage => usage.room == 0).max_by(usage => usage.live) else return
  sector = copies.first_where(page => {
    page.block == target.block
      and world.is_current(page)
      and copies.count(other => other.sector == page.sector) == 1
  })?.sector else return

  world.set_fault(target.block, false)
  moved_before = world.drive.pages_moved
  world.purge([sector])
  world.check()

  // A tie may go either way, so tied blocks are taken in the order that the drive took them.
  stuck = world.drive.stuck_blocks()
  changed = blocks_of(copies.filter(page => world.drive.chip.page(page.number) != page.contents))
  others = usages
    .filter(usage => usage.room == 0 and usage.block != target.block)
    .sorted_by(usage => (usage.live, not stuck.has(usage.block), not changed.has(usage.block)))

  var room = [total_room(usages, 0), total_room(usages, 1)]
  var has_room = target.live - 1 <= room[target.kind], moves = 0
  var erased = List<Int>(), refused = List<Int>()
  for other in others {
    if has_room or other.live > room[other.kind] { continue }
    room[other.kind] -= other.live
    moves += other.live
    has_room = not world.faulty.has(other.block)
    if has_room { erased.push(other.block) } else { refused.push(other.block) }
  }

  if has_room {
    moves += target.live - 1
    erased.push(target.block)
  }

  expect changed == erased.sorted() and stuck == (stuck_before + refused).sorted()
  expect world.drive.pages_moved - moved_before == moves
}

test "a drive whose blank pages are scattered agrees with a scan of its chip" (seed: u32) {
  set_time_limit(120s)
  var rng = random.new(seed)
  var world = forged_world(edit rng, fault_rate: [0.2, 0.6, 0.9][rng.below(3)])
  for _ in 0..6 {
    sectors = draw_sectors(edit rng, world.drive, most: 6)
    if rng.chance(0.5) { world.purge(sectors) } else { world.purge_history(sectors) }
    world.check()
    if rng.chance(0.3) { world.write(sectors[0], :sensitive) }
    if rng.chance(0.3) { world.set_fault(rng.below(world.block_count()), false) }

    if rng.chance(0.5) { reopen(edit world.drive) }
  }
}

test "a purge starts from its own block if one fits, and else from the emptiest" (seed: u32) {
  set_time_limit(120s)
  var rng = random.new(seed)
  var world = forged_world(edit rng, fault_rate: 0.0)
  copies = scan(world.drive)
  stuck = world.drive.stuck_blocks()
  sectors = draw_sectors(edit rng, world.drive, most: 3)

  // Nothing refuses but the stuck blocks, so one freed block is all that the purge needs.
  affected = blocks_of(world.unwanted(copies, sectors, stuck))
  if affected.any(block => stuck.has(block)) { return }

  usages = world.usages(copies, stuck)
  own = usages.filter(usage => affected.has(usage.block))
  others = usages.filter(usage => not affected.has(usage.block))
  fitting = blocks_that_fit(usages).filter(_ => not own.is_empty())
  own_fitting = fitting.filter(usage => affected.has(usage.block))

  // The pages that don't fit in a block that stays have to move twice.
  own_moving_once = own_fitting.filter(usage => usage.live <= room_beside(usage, others))
  allowed = [own_moving_once, own_fitting].first_where(list => not list.is_empty()) else fitting
  starts = allowed.filter(usage => allowed.all(other => usage.live <= other.live))
  moves = starts.map(start => {
    twice = max(start.live - room_beside(start, others), 0)
    own.sum(usage => usage.live) + twice + if own_fitting.is_empty() { start.live } else { 0 }
  })

  world.purge_history(sectors)
  world.check()
  expect if starts.is_empty() {
    world.drive.pages_moved == 0
  } else {
    moves.has(world.drive.pages_moved)
  }

  changed = blocks_of(copies.filter(page => world.drive.chip.page(page.number) != page.contents))
  freed = changed.filter(block => not affected.has(block))
  expect freed.size <= 1 and freed.all(block => starts.any(start => start.block == block))
}
