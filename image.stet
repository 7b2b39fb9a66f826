// The bytes that a drive is saved as. README.md gives the same layout, for auditors. This module
// only knows the format, and not whether what it describes is a sound drive.

import crc

import ./chip { Geometry }
import ./pool { Sensitivity, Stage }

const mark = "forgetflash\n"
const format_number: u32 = 1

const format_at = 12
const header_at = 16
const chip_at = 48
const block_record_size = 11
const page_record_size = 9
const checksum_size = 4

// All that an image says.
pub data Snapshot {
  header: Header,
  chip_bytes: [u8],
  blocks: List<BlockRecord>,
  pages: List<PageRecord>,
}
  where header.geometry.is_possible()
    and blocks.size == header.geometry.blocks
    and pages.size == header.geometry.blocks * header.geometry.pages_per_block
    and chip_bytes.size == pages.size * header.geometry.page_size

pub data Header { geometry: Geometry, sector_count: u32, spare_blocks: u32, pages_moved: Int }

// A case is stored as its position in its type, so reordering the cases would change the format.
pub data BlockRecord {
  stage: Stage,
  sensitivity: Sensitivity,
  refuses_erase: Bool,
  programmed: u32,

  // For a free block, how many will be used before it. For a closed one, how many have waited
  // longer with the same sensitivity and number of live pages. That settles a tie in cleanup.
  position: u32,
}

pub type PageState = blank | stale | current

// `position` is the number of older copies of the sector that are on the chip.
pub data PageRecord { state: PageState = :blank, sector: u32 = 0, position: u32 = 0 }

pub type OpenError = not_an_image | unknown_format(Int) | damaged

pub OpenError is Shown {
  fn text(self) -> Text {
    match self {
      :not_an_image => "this isn't the image of a drive"
      :unknown_format(number) =>
        "the image has format {number}, and this package only knows format {format_number}"
      :damaged => "the image is damaged"
    }
  }
}

pub fn encode(snapshot: Snapshot) -> List<u8> {
  // A list that grew would leave copies of the chip behind in freed memory.
  var out = List<u8>()
  out.reserve(image_size(snapshot.header.geometry))

  out.extend(mark)
  out.put_be32(format_number)
  put_header(edit out, snapshot.header)
  out.extend(snapshot.chip_bytes)
  for record in snapshot.blocks { put_block(edit out, record) }
  for record in snapshot.pages { put_page(edit out, record) }
  out.put_be32(crc.crc32(0, out))
  out
}

pub fn decode(bytes: [u8]) -> Snapshot fails OpenError {
  if not bytes.starts_with(mark) { fail :not_an_image }
  format = bytes.be32(format_at) else fail :damaged
  if format != format_number { fail :unknown_format(format) }

  // Nothing is allocated until the sizes that the image declares are known to be its real ones.
  header = read_header(bytes) else fail :damaged
  geometry = header.geometry
  if not geometry.is_possible() or bytes.size != image_size(geometry) { fail :damaged }

  blocks_at = chip_at + geometry.pages() * geometry.page_size
  pages_at = blocks_at + geometry.blocks * block_record_size
  checksum_at = bytes.size - checksum_size
  if bytes.load_be32(checksum_at) != crc.crc32(0, bytes[..checksum_at]) { fail :damaged }

  Snapshot {
    header,
    chip_bytes: bytes[chip_at..blocks_at],
    blocks: List.filled_by(geometry.blocks, block => {
      read_block(bytes, blocks_at + block * block_record_size) else fail OpenError.damaged
    }),
    pages: List.filled_by(geometry.pages(), page => {
      read_page(bytes, pages_at + page * page_record_size) else fail OpenError.damaged
    }),
  }
}

fn image_size(geometry: Geometry) -> Int {
  require geometry.is_possible()

  chip_at
    + geometry.pages() * (geometry.page_size + page_record_size)
    + geometry.blocks * block_record_size
    + checksum_size
}

fn put_header(edit out: List<u8>, header: Header) {
  require header.geometry.is_possible()

  out.put_be32(u32(header.geometry.blocks))
  out.put_be32(u32(header.geometry.pages_per_block))
  out.put_be64(u64(header.geometry.page_size))
  out.put_be32(header.sector_count)
  out.put_be32(header.spare_blocks)
  out.put_be64(u64.wrap(header.pages_moved))
}

fn read_header(bytes: [u8]) -> Header? {
  Header {
    geometry: Geometry {
      blocks: try bytes.be32(header_at),
      pages_per_block: try bytes.be32(header_at + 4),
      page_size: try Int.of(try bytes.be64(header_at + 8)),
    },
    sector_count: try bytes.be32(header_at + 16),
    spare_blocks: try bytes.be32(header_at + 20),
    pages_moved: Int.wrap(try bytes.be64(header_at + 24)),
  }
}

fn put_block(edit out: List<u8>, record: BlockRecord) {
  out.push(u8(Int(record.stage)))
  out.push(u8(Int(record.sensitivity)))
  out.push(u8(Int(record.refuses_erase)))
  out.put_be32(record.programmed)
  out.put_be32(record.position)
}

fn read_block(bytes: [u8], at: Size) -> BlockRecord? {
  BlockRecord {
    stage: try Stage.all.get(try bytes.get(at)),
    sensitivity: try Sensitivity.all.get(try bytes.get(at + 1)),
    refuses_erase: try [false, true].get(try bytes.get(at + 2)),
    programmed: try bytes.be32(at + 3),
    position: try bytes.be32(at + 7),
  }
}

fn put_page(edit out: List<u8>, record: PageRecord) {
  out.push(u8(Int(record.state)))
  out.put_be32(record.sector)
  out.put_be32(record.position)
}

fn read_page(bytes: [u8], at: Size) -> PageRecord? {
  PageRecord {
    state: try PageState.all.get(try bytes.get(at)),
    sector: try bytes.be32(at + 1),
    position: try bytes.be32(at + 5),
  }
}
