// Times a drive at a realistic size, and checks its purges against a scan of the raw chip.
//
//     bench [BLOCKS PAGES_PER_BLOCK PAGE_SIZE]

import random

import forgetflash { Drive, Geometry, Sensitivity }

// A page starts with its sector's number, so that a scan can tell whose it is.
const stamp_size = 4

// One sector in this many is sensitive.
const sensitive_stride = 100

const document_sectors = 64

fn main() -> u8 {
  geometry = geometry_from_args() else {
    Log.line("usage: bench [BLOCKS PAGES_PER_BLOCK PAGE_SIZE], with pages of 4 bytes or more")
    return 2
  }

  Console.print("{geometry}")
  is_clean = run(geometry, mixes_writes: false) and run(geometry, mixes_writes: true)
  if is_clean { 0 } else { 1 }
}

fn geometry_from_args() -> Geometry? {
  args = Env.args()
  if args.is_empty() {
    return Geometry { blocks: 4096, pages_per_block: 128, page_size: 4096 }
  }

  [blocks, pages_per_block, page_size] = args else return none
  geometry = Geometry {
    blocks: try blocks.to_int(),
    pages_per_block: try pages_per_block.to_int(),
    page_size: try page_size.to_int(),
  }

  if geometry.is_possible() and geometry.page_size >= stamp_size { geometry } else { none }
}

// Returns whether the purge removed the document and nothing else. With `mixes_writes`, sensitive
// sectors are written as ordinary ones, to show what keeping them apart saves.
fn run(geometry: Geometry, mixes_writes: Bool) -> Bool {
  sectors = geometry.pages() * 4 / 5
  var drive = Drive(geometry, sectors), rng = random.new(1)
  var page = List.filled(geometry.page_size, u8(0))
  Console.print(if mixes_writes { "all writes mixed:" } else { "sensitive writes kept apart:" })

  writes = 3 * sectors
  started = Clock.monotonic()
  for n in 0..writes {
    sector = if n < sectors { n } else { rng.below(sectors) }
    is_sensitive = sector % sensitive_stride == 0 and not mixes_writes
    page.store_le32(0, u32(sector))
    drive.write(sector, page, if is_sensitive { Sensitivity.sensitive } else { :ordinary })
  }

  Console.print("  {writes} writes, {drive.pages_moved} moves: {Clock.monotonic() - started}")
  bytes_per_page = F64(drive.tracking_bytes()) / F64(geometry.pages())
  Console.print("  tracking: {bytes_per_page.to_fixed(2)} bytes a page")

  // The document is saved three more times, and then purged.
  size = min(document_sectors, sectors / sensitive_stride)
  document = List.filled_by(size, n => n * sensitive_stride)
  for _ in 0..3 {
    for sector in document {
      page.store_le32(0, u32(sector))
      drive.write(sector, page, if mixes_writes { Sensitivity.ordinary } else { :sensitive })
    }
  }

  purge_and_check(edit drive, document)
}

fn purge_and_check(edit drive: Drive, document: [Int]) -> Bool {
  targets = Set.of(document)
  scan_started = Clock.monotonic()
  on_chip = count_copies(drive, targets)
  Console.print("  a scan finds {on_chip} copies: {Clock.monotonic() - scan_started}")

  started = Clock.monotonic()
  receipt = drive.purge(document)
  elapsed = Clock.monotonic() - started
  work = "moves {receipt.pages_moved} pages and erases {receipt.erased_blocks.size} blocks"
  Console.print("  a purge finds {receipt.copies_found}, {work}: {elapsed}")

  for sector in 0..drive.sector_count {
    stamp = drive.read(sector).map(page => Int(page.load_le32(0)))
    if stamp != (if targets.has(sector) { none } else { some(sector) }) { return false }
  }

  receipt.is_success() and receipt.copies_found == on_chip and count_copies(drive, targets) == 0
}

fn count_copies(drive: Drive, sectors: Set<Int>) -> Int {
  var count = 0
  for page in 0..drive.chip.geometry.pages() {
    if sectors.has(drive.chip.page(page).load_le32(0)) { count += 1 }
  }

  count
}
