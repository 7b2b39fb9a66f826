// Draws drives of many shapes, and calls to make on them.

import random

import forgetflash { Drive, Geometry, Sensitivity }

pub type Sectors = List<Int> where it.size <= 4

pub type Call =
  | write(Int, Sensitivity)
  | delete(Int)
  | purge(Sectors)
  | purge_history(Sectors)
  | set_fault(Int, Bool)
  | reopen

// Returns a new drive. `full_rate` is the chance that it's given all the sectors that it can hold.
pub fn draw_drive(
  edit rng: random.Rng,
  most_usable_blocks: Int,
  full_rate: F64,
  page_size: Int,
) -> Drive {
  spares = rng.between(0, 2)
  usable_blocks = rng.between(1, most_usable_blocks)
  pages_per_block = rng.between(1, 6)
  most = usable_blocks * pages_per_block
  sectors = if rng.chance(full_rate) { most } else { rng.between(1, most) }
  geometry = Geometry { blocks: usable_blocks + spares + 4, pages_per_block, page_size }
  Drive(geometry, sectors, spares)
}

// There's at least one, and there may be repeats.
pub fn draw_sectors(edit rng: random.Rng, drive: Drive, most: Int) -> List<Int> {
  List.filled_by(rng.between(1, most), _ => rng.below(drive.sector_count))
}

// Returns enough calls to wear some drives out. It leaves reopening to the test.
pub fn draw_calls(edit rng: random.Rng, drive: Drive) -> List<Call> {
  fault_rate = [0.0, 0.15, 0.5, 0.9][rng.below(4)]
  sensitive_rate = [0.4, 0.6][rng.below(2)]
  List.filled_by(300, _ => {
    sectors = draw_sectors(edit rng, drive, most: 4)
    match rng.below(20) {
      0 => Call.delete(sectors[0])
      1 => :purge(sectors)
      2 => :purge_history(sectors)
      3 | 4 => :set_fault(rng.below(drive.chip.geometry.blocks), rng.chance(fault_rate))
      else => :write(sectors[0], if rng.chance(sensitive_rate) { :sensitive } else { :ordinary })
    }
  })
}
