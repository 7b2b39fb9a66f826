// The bytes that a drive is saved as. README.md gives the same layout, for auditors. This module
// only knows the format, and not whether what it describes is a sound drive.

part proofs/layout

import crc

import ./chip { Geometry }
import ./pool { Sensitivity, Stage }

const mark = "forgetflash\n"
const format_number: u32 = 1

const format_at = 12
const header_at = 16
const chip_at = 48
const block_record_size = 11
const page_record_size = 9
const checksum_size = 4

// All that an image says.
pub data Snapshot {
  header: Header,
  chip_bytes: [u8],
  blocks: List<BlockRecord>,
  pages: List<PageRecord>,
}
  where header.geometry.is_possible()
    and blocks.size == header.geometry.blocks
    and pages.size == header.geometry.blocks * header.geometry.pages_per_block
    and chip_bytes.size == pages.size * header.geometry.page_size

pub data Header { geometry: Geometry, sector_count: u32, spare_blocks: u32, pages_moved: Int }

// A case is stored as its position in its type, so reordering the cases would change the format.
pub data BlockRecord {
  stage: Stage,
  sensitivity: Sensitivity,
  refuses_erase: Bool,
  programmed: u32,

  // For a free block, how many will be used before it. For a closed one, how many have waited
  // longer with the same sensitivity and number of live pages. That settles a tie in cleanup.
  position: u32,
}

pub type PageState = blank | stale | current

// `position` is the number of older copies of the sector that are on the chip.
pub data PageRecord { state: PageState = :blank, sector: u32 = 0, position: u32 = 0 }

pub type OpenError = not_an_image | unknown_format(Int) | damaged

pub OpenError is Shown {
  fn text(self) -> Text {
    match self {
      :not_an_image => "this isn't the image of a drive"
      :unknown_format(number) =>
        "the image has format {number}, and this package only knows format {format_number}"
      :damaged => "the image is damaged"
    }
  }
}

pub fn encode(snapshot: Snapshot) -> List<u8> {
  claim result == layout(snapshot)

  // A list that grew would leave copies of the chip behind in freed memory.
  var out = List<u8>()
  out.reserve(image_size(snapshot.header.geometry))

  out.extend(mark)
  out.put_be32(format_number)
  put_header(edit out, snapshot.header)
  out.extend(snapshot.chip_bytes)
  put_blocks(edit out, snapshot.blocks)
  put_pages(edit out, snapshot.pages)
  out.put_be32(crc.crc32(0, out))
  out
}

pub fn decode(bytes: [u8]) -> Snapshot fails OpenError {
  claim if succeeds { bytes == layout(result) }
  claim every snapshot: Snapshot {
    if bytes == layout(snapshot) { succeeds and result == snapshot }
  } by {
    layout_has_parts(bytes, snapshot)
  }

  if not bytes.starts_with(mark) { fail :not_an_image }
  format = bytes.be32(format_at) else fail :damaged
  proof reads_be32(bytes, format_at)
  if format != format_number { fail :unknown_format(format) }

  // Nothing is allocated until the sizes that the image declares are known to be its real ones.
  if bytes.size < chip_at { fail :damaged }
  header = read_header(bytes[header_at..chip_at]) else fail :damaged
  geometry = header.geometry
  if bytes.size != image_size(geometry) { fail :damaged }

  blocks_at = chip_at + geometry.pages() * geometry.page_size
  pages_at = blocks_at + geometry.blocks * block_record_size
  checksum_at = bytes.size - checksum_size
  proof reads_be32(bytes, checksum_at)
  if bytes.load_be32(checksum_at) != crc.crc32(0, bytes[..checksum_at]) { fail :damaged }

  blocks = read_blocks(bytes[blocks_at..pages_at]) else fail :damaged
  pages = read_pages(bytes[pages_at..checksum_at]) else fail :damaged
  Snapshot { header, chip_bytes: bytes[chip_at..blocks_at], blocks, pages }
}

fn image_size(geometry: Geometry) -> Int {
  require geometry.is_possible()

  chip_at
    + geometry.pages() * (geometry.page_size + page_record_size)
    + geometry.blocks * block_record_size
    + checksum_size
}

fn put_header(edit out: List<u8>, header: Header) {
  require header.geometry.is_possible()

  claim out == old out + header_bytes(header)

  out.put_be32(u32(header.geometry.blocks))
  out.put_be32(u32(header.geometry.pages_per_block))
  out.put_be64(u64(header.geometry.page_size))
  out.put_be32(header.sector_count)
  out.put_be32(header.spare_blocks)
  out.put_be64(u64.wrap(header.pages_moved))
}

fn read_header(bytes: [u8]) -> Header? {
  require bytes.size == chip_at - header_at

  claim if result is some(header) {
    header.geometry.is_possible() and bytes == header_bytes(header)
  }

  claim every header: Header {
    if header.geometry.is_possible() and bytes == header_bytes(header) { result == header }
  }

  proof reads_be32(bytes, 0)
  proof reads_be32(bytes, 4)
  proof reads_be64(bytes, 8)
  proof reads_be32(bytes, 16)
  proof reads_be32(bytes, 20)
  proof reads_be64(bytes, 24)
  geometry = Geometry {
    blocks: bytes.load_be32(0),
    pages_per_block: bytes.load_be32(4),
    page_size: try Int.of(bytes.load_be64(8)),
  }

  if not geometry.is_possible() { return none }
  Header {
    geometry,
    sector_count: bytes.load_be32(16),
    spare_blocks: bytes.load_be32(20),
    pages_moved: Int.wrap(bytes.load_be64(24)),
  }
}

fn put_blocks(edit out: List<u8>, records: [BlockRecord]) {
  claim out == old out + records.flat_map(block_bytes)

  for done, record in records {
    invariant out == old out + records[..done].flat_map(block_bytes)

    out.push(u8(Int(record.stage)))
    out.push(u8(Int(record.sensitivity)))
    out.push(u8(Int(record.refuses_erase)))
    out.put_be32(record.programmed)
    out.put_be32(record.position)
  }
}

fn read_blocks(bytes: [u8]) -> List<BlockRecord>? {
  require bytes.size % block_record_size == 0

  claim if result is some(records) {
    bytes == records.flat_map(block_bytes) and bytes.size == 11 * records.size
  }

  claim every records: List<BlockRecord> {
    if bytes == records.flat_map(block_bytes) { result == records }
  } by {
    records_are_spaced(records, 11, block_bytes)
  }

  var found = List<BlockRecord>()
  for done in 0..bytes.size / block_record_size {
    at = done * block_record_size
    found.push(try read_block(bytes[at..at + block_record_size]))
  }

  // Each record lies where the loop read it, so together they account for every byte.
  proof records_are_spaced(found, 11, block_bytes)
  found
}

fn read_block(bytes: [u8]) -> BlockRecord? {
  require bytes.size == block_record_size

  claim every record: BlockRecord { (result == record) == (bytes == block_bytes(record)) }

  proof reads_be32(bytes, 3)
  proof reads_be32(bytes, 7)
  BlockRecord {
    stage: try Stage.all.get(bytes[0]),
    sensitivity: try Sensitivity.all.get(bytes[1]),
    refuses_erase: try [false, true].get(bytes[2]),
    programmed: bytes.load_be32(3),
    position: bytes.load_be32(7),
  }
}

fn put_pages(edit out: List<u8>, records: [PageRecord]) {
  claim out == old out + records.flat_map(page_bytes)

  for done, record in records {
    invariant out == old out + records[..done].flat_map(page_bytes)

    out.push(u8(Int(record.state)))
    out.put_be32(record.sector)
    out.put_be32(record.position)
  }
}

fn read_pages(bytes: [u8]) -> List<PageRecord>? {
  require bytes.size % page_record_size == 0

  claim if result is some(records) {
    bytes == records.flat_map(page_bytes) and bytes.size == 9 * records.size
  }

  claim every records: List<PageRecord> {
    if bytes == records.flat_map(page_bytes) { result == records }
  } by {
    records_are_spaced(records, 9, page_bytes)
  }

  var found = List<PageRecord>()
  for done in 0..bytes.size / page_record_size {
    invariant found.size == done and bytes[..9 * done] == found.flat_map(page_bytes)

    at = done * page_record_size
    found.push(try read_page(bytes[at..at + page_record_size]))
  }

  proof records_are_spaced(found, 9, page_bytes)
  found
}

fn read_page(bytes: [u8]) -> PageRecord? {
  require bytes.size == page_record_size

  claim every record: PageRecord { (result == record) == (bytes == page_bytes(record)) }

  proof reads_be32(bytes, 1)
  proof reads_be32(bytes, 5)
  PageRecord {
    state: try PageState.all.get(bytes[0]),
    sector: bytes.load_be32(1),
    position: bytes.load_be32(5),
  }
}
