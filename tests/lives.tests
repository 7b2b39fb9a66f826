// Compares a drive with the model after each call of a drawn life.

import random

import forgetflash { Drive, Geometry }

import ./drawing { Call, draw_calls, draw_drive, draw_sectors }
import ./helpers { reopen }
import ./model { World, scan, stamp_size }
import ./worn_worlds { forged_world, worn_world }

test "a small full drive agrees with a scan of its chip" (calls: List<Call>) {
  geometry = Geometry { blocks: 7, pages_per_block: 2, page_size: stamp_size }
  var world = World { drive: Drive(geometry, 6, spare_blocks: 0) }
  for sector in 0..6 { world.write(sector, :sensitive) }
  for call in calls {
    world.perform(call)
    world.check()
  }
}

// Generated lists are short, so this takes long runs, on chips of many shapes.
test "a drive agrees with a scan of its chip through a long life" (seed: u32) {
  set_time_limit(120s)
  var rng = random.new(seed)
  drive = draw_drive(edit rng, most_usable_blocks: 6, full_rate: 0.5, page_size: stamp_size)
  var world = World { drive }
  for call in draw_calls(edit rng, world.drive) {
    world.perform(call)
    world.check()
  }
}

test "a drive that grows and shrinks agrees with a scan of its chip" (seed: u32) {
  set_time_limit(120s)
  var rng = random.new(seed)
  drive = draw_drive(edit rng, most_usable_blocks: 6, full_rate: 0.0, page_size: stamp_size)
  fault_rate = [0.0, 0.15, 0.5][rng.below(3)]

  var world = World { drive }
  for _ in 0..300 {
    sector = rng.below(world.drive.sector_count)
    highest = List.filled_by(world.drive.sector_count - sector, n => sector + n)
    match rng.below(30) {
      0 | 1 => world.set_sector_count(rng.between(-1, world.most_sectors() + 1))
      2 => {
        for dropped in highest { world.delete(dropped) }
        world.set_sector_count(sector)
      }
      3 => {
        world.purge(highest)
        world.set_sector_count(sector)
      }
      4 => world.purge_history([sector])
      5 => reopen(edit world.drive)
      6 | 7 => world.set_fault(rng.below(world.block_count()), rng.chance(fault_rate))
      else => world.write(sector, if rng.chance(0.4) { :sensitive } else { :ordinary })
    }

    world.check()
  }
}

test "a drive with no blank block agrees with a scan of its chip" (seed: u32) {
  set_time_limit(120s)
  var rng = random.new(seed)
  var world = worn_world(edit rng)
  for _ in 0..6 {
    sectors = draw_sectors(edit rng, world.drive, most: 4)
    if rng.chance(0.5) { world.purge(sectors) } else { world.purge_history(sectors) }
    world.check()
    if rng.chance(0.5) { reopen(edit world.drive) }
  }
}

test "purging the history finishes any failed purge, and keeps what was written since" (seed: u32) {
  set_time_limit(120s)
  var rng = random.new(seed)
  var world = worn_world(edit rng)
  sectors = draw_sectors(edit rng, world.drive, most: 4)
  if rng.chance(0.5) { world.purge(sectors) } else { world.purge_history(sectors) }

  // The new work comes before or after the faults clear, and a worn drive may refuse it.
  world.write(sectors[0], :sensitive)
  for block in 0..world.block_count() { world.set_fault(block, false) }
  for sector in sectors {
    if rng.chance(0.5) { world.write(sector, :sensitive) }
  }

  world.purge_history(sectors)
  world.check()
  expect scan(world.drive).all(page => not sectors.has(page.sector) or world.is_current(page))
}

test "a drive whose blank pages are scattered agrees with a scan of its chip" (seed: u32) {
  set_time_limit(120s)
  var rng = random.new(seed)
  var world = forged_world(edit rng, fault_rate: [0.2, 0.6, 0.9][rng.below(3)])
  for _ in 0..6 {
    sectors = draw_sectors(edit rng, world.drive, most: 6)
    if rng.chance(0.5) { world.purge(sectors) } else { world.purge_history(sectors) }
    world.check()
    if rng.chance(0.3) { world.write(sectors[0], :sensitive) }
    if rng.chance(0.3) { world.set_fault(rng.below(world.block_count()), false) }

    if rng.chance(0.5) { reopen(edit world.drive) }
  }
}
