// Times purges on large images of worn drives, which have no free block. Each takes a few
// hundredths of a second, and would take many seconds if it were quadratic.

import forgetflash { Drive, Geometry, Receipt }

import ./forge { Block, Page, image_of }

data TooSlow { what: Text, elapsed: Duration }
data WrongReceipt { text: Text }

fn main() { purge_past_faulty_blocks() }

fn timed_purge(edit drive: Drive, sectors: [Int], what: Str) -> Receipt {
  started = Clock.monotonic()
  receipt = drive.purge(sectors)
  elapsed = Clock.monotonic() - started
  if elapsed > 3s { fail TooSlow { what, elapsed } }
  receipt
}

// Nearly every block fits in another, and then refuses.
fn purge_past_faulty_blocks() {
  geometry = Geometry { blocks: 262_144, pages_per_block: 4, page_size: 1 }
  last = geometry.blocks - 1
  var blocks = List.filled_by(last, sector => Block {
    stage: if sector < 2 { :stuck } else { :closed },
    sensitivity: :sensitive,
    refuses: true,
    pages: List.filled_by(3, n => Page {
      sector,
      is_current: n == 2 and sector >= 2,
      contents: [1],
    }),
  })

  pages = List.filled_by(4, n => Page { sector: last + n, is_current: true, contents: [2] })
  blocks.push(Block { stage: :closed, sensitivity: :ordinary, refuses: false, pages })

  var drive = Drive.open(image_of(geometry, last + 4, blocks))
  receipt = timed_purge(edit drive, [last], "faulty blocks")
  if receipt.erased_blocks + receipt.refused_blocks != [] or receipt.stranded_blocks != [last] {
    fail WrongReceipt { text: "{receipt}" }
  }
}
