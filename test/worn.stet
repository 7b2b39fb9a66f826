// Times purges on large images of worn drives, which have no free block. Each takes a few
// hundredths of a second, and would take many seconds if it were quadratic.

import random

import forgetflash { Drive, Geometry, Receipt, Sensitivity }

import ./checks { check_that }
import ./forge { Block, Page, image_of }

fn main() {
  for seed in 0..100 { purge_drawn_drive(seed) }
  purge_past_faulty_blocks()
}

fn timed_purge(edit drive: Drive, sectors: [Int], what: Str) -> Receipt {
  started = Clock.monotonic()
  receipt = drive.purge(sectors)
  elapsed = Clock.monotonic() - started
  check_that(elapsed <= 3s, "{what}: a purge that took {elapsed} is within 3s")
  receipt
}

// Nearly every block fits in another, and then refuses.
fn purge_past_faulty_blocks() {
  geometry = Geometry { blocks: 262_144, pages_per_block: 4, page_size: 1 }
  last = geometry.blocks - 1
  var blocks = List.filled_by(last, sector => Block {
    stage: if sector < 2 { :stuck } else { :closed },
    sensitivity: :sensitive,
    refuses: true,
    pages: List.filled_by(3, n => Page {
      sector,
      is_current: n == 2 and sector >= 2,
      contents: [1],
    }),
  })

  pages = List.filled_by(4, n => Page { sector: last + n, is_current: true, contents: [2] })
  blocks.push(Block { stage: :closed, sensitivity: :ordinary, refuses: false, pages })

  var drive = Drive.open(image_of(geometry, last + 4, blocks))
  receipt = timed_purge(edit drive, [last], "faulty blocks")
  check_that(receipt.erased_blocks + receipt.refused_blocks == [], "no block is tried: {receipt}")
  check_that(receipt.stranded_blocks == [last], "the last block is stranded: {receipt}")
}

// What many blocks of a drawn drive have in common. One with no live page is stuck.
data Shape { sensitivity: Sensitivity, live: Int, stale: Int, is_purged: Bool, refuses: Bool }

fn draw_shape(edit rng: random.Rng, pages_per_block: Int) -> Shape {
  live = rng.between(0, pages_per_block)
  stale = rng.between(Int(live == 0), pages_per_block - live)
  Shape {
    sensitivity: if rng.chance(0.5) { :ordinary } else { :sensitive },
    live,
    stale,
    is_purged: rng.chance(0.5),
    refuses: live == 0 or rng.chance(0.6),
  }
}

// With only a few shapes of block, whatever the purge has to do for one it does thousands of times.
fn purge_drawn_drive(seed: Int) {
  var rng = random.new(u64(seed))
  geometry = Geometry { blocks: 65_536, pages_per_block: rng.between(2, 6), page_size: 1 }
  shapes = List.filled_by(rng.between(2, 5), _ => draw_shape(edit rng, geometry.pages_per_block))
  stuck = Shape { sensitivity: :sensitive, live: 0, stale: 1, is_purged: false, refuses: true }

  // Every stale page is a copy of sector 0, which is purged, or of sector 1.
  var blocks = List<Block>(), sectors = 2
  for number in 0..geometry.blocks {
    shape = if number < 5 { stuck } else { shapes[rng.below(shapes.size)] }
    pages = List.filled_by(shape.live + shape.stale, n => {
      sector = if n < shape.live { sectors + n } else { Int(not shape.is_purged) }
      Page { sector, is_current: n < shape.live, contents: [1] }
    })

    sectors += shape.live
    blocks.push(Block {
      stage: if shape.live == 0 { :stuck } else { :closed },
      sensitivity: shape.sensitivity,
      refuses: shape.refuses,
      pages,
    })
  }

  var drive = Drive.open(image_of(geometry, sectors, blocks))
  _ = timed_purge(edit drive, [0], "seed {seed}")
}
