// Rewrites two large drives in no order, while many of their blocks are stuck. Keeping too many
// spares free would slow the first one down, and keeping too few would stop the second.

import random

import forgetflash { Drive, Geometry }

import ./checks { check_that }

fn main() {
  write_with_every_spare_needed()
  write_while_a_tenth_refuse()
}

fn write_with_every_spare_needed() {
  var drive = Drive(Geometry { blocks: 1024, pages_per_block: 128, page_size: 4 }, 104_960, 100)
  write_in_order(edit drive, drive.sector_count)
  for block in 0..100 { drive.set_erase_fault(block, true) }
  _ = drive.purge(List.filled_by(12_800, sector => sector))
  write_in_order(edit drive, 12_800)

  write_at_random(edit drive, 300_000)
  check_that(drive.pages_moved < 3_000_000, "{drive.pages_moved} moves are under 3 million")
}

fn write_while_a_tenth_refuse() {
  var drive = Drive(Geometry { blocks: 16_384, pages_per_block: 64, page_size: 4 }, 838_860, 8)
  write_in_order(edit drive, drive.sector_count)
  for block in 0..16_384 by 10 { drive.set_erase_fault(block, true) }
  write_at_random(edit drive, 1_500_000)
}

fn write_in_order(edit drive: Drive, sectors: Int) {
  for sector in 0..sectors { drive.write(sector, "text", :sensitive) }
}

fn write_at_random(edit drive: Drive, writes: Int) {
  var rng = random.new(1)
  for _ in 0..writes {
    drive.write(rng.below(drive.sector_count), "text", :sensitive)
  }
}
