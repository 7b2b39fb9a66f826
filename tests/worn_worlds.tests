// Draws drives that have no blank block, each with its model.

import random

import forgetflash { Drive, Geometry, Sensitivity }

import ../test/forge
import ./model { World, scan, stamp, stamp_size }

// Returns a full drive with no blank block, in which most of the sectors have then been deleted.
// A few drives outlast the purges that should wear them out.
pub fn worn_world(edit rng: random.Rng) -> World {
  blocks = rng.between(12, 20)
  pages_per_block = rng.between(3, 8)
  sectors = (blocks - 4) * pages_per_block - rng.below(pages_per_block)
  ordinary_rate = [0.0, 0.5][rng.below(2)]

  geometry = Geometry { blocks, pages_per_block, page_size: stamp_size }
  var world = World { drive: Drive(geometry, sectors, spare_blocks: 0) }
  for sector in 0..sectors {
    world.write(sector, if rng.chance(ordinary_rate) { :ordinary } else { :sensitive })
  }

  for block in 0..blocks - 5 {
    if not world.has_blank_block() { break }
    world.set_fault(block, true)
    world.purge([scan(world.drive).first_where(page => page.block == block)?.sector else 0])
  }

  for usage in world.usages(scan(world.drive), world.drive.stuck_blocks()) {
    pages = scan(world.drive).filter(page => page.block == usage.block and world.is_current(page))
    for page in pages.first_items(rng.below(max(pages.size, 1))) { world.delete(page.sector) }
    if rng.chance(0.25) { world.set_fault(usage.block, true) }
  }

  world
}

// Returns a drive with no blank block, whose blank pages are scattered. Every block that isn't
// stuck has a live page.
pub fn forged_world(edit rng: random.Rng, fault_rate: F64) -> World {
  size = rng.between(2, 8)
  geometry = Geometry { blocks: rng.between(7, 16), pages_per_block: size, page_size: stamp_size }
  sectors = (geometry.blocks - 4) * size
  ordinary_rate = [0.0, 0.5][rng.below(2)]
  room_rate = [0.2, 0.4, 0.8][rng.below(3)]

  var blocks = List<forge.Block>(), current = Map<Int, List<u8>>(), serial = 0
  for number in 0..geometry.blocks {
    sensitivity: Sensitivity = if rng.chance(ordinary_rate) { :ordinary } else { :sensitive }
    room = if rng.chance(room_rate) { rng.between(1, size / 2) } else { 0 }
    live = if number < 4 { 0 } else { rng.between(1, size - room) }
    pages = List.filled_by(size - room, n => {
      sector = if n < live { current.size } else { rng.below(sectors) }
      serial += 1
      contents = stamp(sector, serial, sensitivity)
      if n < live { current[sector] = contents }
      forge.Page { sector, is_current: n < live, contents }
    })

    may_open = room > 0 and not blocks.any(b => b.stage is :open and b.sensitivity == sensitivity)
    stage: forge.Stage = if live == 0 {
      :stuck
    } else if may_open and rng.chance(0.5) {
      :open
    } else {
      :closed
    }

    refuses = live == 0 or rng.chance(fault_rate)
    blocks.push(forge.Block { stage, sensitivity, refuses, pages })
  }

  faulty = Set.of(List.filled_by(blocks.size, block => block).filter(at => blocks[at].refuses))
  World { drive: Drive.open(forge.image_of(geometry, sectors, blocks)), current, faulty, serial }
}
