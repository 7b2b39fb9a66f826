// Measures what tracking really costs. `tracking_bytes` adds up sizes that are written by hand, so
// it can't notice a wider record or a new table by itself.

import bytes
import random
import sim

import forgetflash { Chip, Drive, Geometry, Sensitivity }

fn geometry_of(blocks: Int, pages_per_block: Int) -> Geometry {
  Geometry { blocks, pages_per_block, page_size: 4 }
}

fn largest_drive(geometry: Geometry) -> Drive {
  Drive(geometry, (geometry.blocks - 6) * geometry.pages_per_block)
}

// Returns what making a drive asks the heap for, beyond what its chip does.
fn allocated_for_tracking(geometry: Geometry) -> Int {
  sim.bytes_allocated(() => { _ = largest_drive(geometry) })
    - sim.bytes_allocated(() => { _ = Chip(geometry) })
}

fn memory_held(drive: Drive) -> Int {
  bytes.memory_size(drive) else panic("a Drive can be measured")
}

test "tracking_bytes is exactly what a drive allocates" {
  // A list has room for at least four items, so the smallest drive here has four sectors.
  geometry = geometry_of(each(10, 256, 1000), each(1, 4, 64, 100))
  expect allocated_for_tracking(geometry) == largest_drive(geometry).tracking_bytes()
}

test "a drive that's opened holds no more memory than a new one" {
  var drive = largest_drive(geometry_of(each(10, 100), each(1, 4, 64)))
  when_new = memory_held(drive)
  for n in 0..1_000 { drive.write(n % drive.sector_count, "text", :sensitive) }
  expect memory_held(Drive.open(drive.save())) <= when_new
}

test "a drive that's grown or shrunk holds just the memory that a new one does" {
  geometry = geometry_of(22, 64)
  var drive = Drive(geometry, each(1, 500, 1024))
  count = each(1, 5, 499, 501, 1024)
  drive.set_sector_count(count)

  twin = Drive(geometry, count)
  expect memory_held(drive) == memory_held(twin) and drive.tracking_bytes() == twin.tracking_bytes()
}

test "a drive allocates at most 12.5 bytes a page" {
  geometry = geometry_of(256, each(64, 256))
  expect 2 * allocated_for_tracking(geometry) <= 25 * geometry.pages()
}

test "writes, deletes and cleanup allocate nothing on a healthy chip" {
  var drive = largest_drive(geometry_of(32, 8)), rng = random.new(1)
  allocated = sim.bytes_allocated(() => {
    for n in 0..5_000 {
      sector = rng.below(drive.sector_count)
      sensitivity: Sensitivity = if n % 3 == 0 { :sensitive } else { :ordinary }
      if n % 10 == 0 { drive.delete(sector) } else { drive.write(sector, "text", sensitivity) }
    }
  })

  expect allocated == 0 and drive.pages_moved > 0
}

test "a long history of purges and refusals leaves a drive no larger than it was new" {
  var drive = largest_drive(geometry_of(32, 8)), rng = random.new(1)
  when_new = memory_held(drive)

  var failures = 0
  for round in 0..1_000 {
    faulty = round % 32
    drive.set_erase_fault(faulty, true)
    for _ in 0..10 {
      drive.write(rng.below(drive.sector_count), "text", :sensitive)
    }

    failures += Int(not drive.purge([rng.below(drive.sector_count)]).is_success())
    failures += Int(not drive.purge_history([rng.below(drive.sector_count)]).is_success())
    drive.set_erase_fault(faulty, false)
  }

  // A stuck block takes memory until it erases, and this purge retries every one.
  expect failures > 0 and drive.purge(List.filled_by(drive.sector_count, n => n)).is_success()
  expect memory_held(drive) <= when_new
}
