// The bytes that a drive is saved as. README.md gives the same layout, for auditors. This module
// only knows the format, and not whether what it describes is a sound drive.

import crc

import ./chip { Geometry }
import ./pool { Sensitivity, Stage }

const mark = "forgetflash\n"
const format_number: u32 = 1

const header_size = 48
const block_record_size = 11
const page_record_size = 9
const checksum_size = 4

// All that an image says.
pub data Snapshot {
  header: Header,
  chip_bytes: [u8],
  blocks: List<BlockRecord>,
  pages: List<PageRecord>,
}

pub data Header { geometry: Geometry, sector_count: Int, spare_blocks: Int, pages_moved: Int }

// A case is stored as its position in its type, so reordering the cases would change the format.
pub data BlockRecord {
  stage: Stage,
  sensitivity: Sensitivity,
  refuses_erase: Bool,
  programmed: u32,

  // For a free block, how many will be used before it. For a closed one, how many have waited
  // longer with the same sensitivity and number of live pages. That settles a tie in cleanup.
  position: u32,
}

pub type PageState = blank | stale | current

// `position` is the number of older copies of the sector that are on the chip.
pub data PageRecord { state: PageState = :blank, sector: u32 = 0, position: u32 = 0 }

pub fn encode(snapshot: Snapshot) -> List<u8> {
  // A list that grew would leave copies of the chip behind in freed memory.
  var out = List<u8>()
  out.reserve(image_size(snapshot.header.geometry))

  out.extend(mark)
  out.put_be32(format_number)
  put_header(edit out, snapshot.header)
  out.extend(snapshot.chip_bytes)
  for record in snapshot.blocks { put_block(edit out, record) }
  for record in snapshot.pages { put_page(edit out, record) }
  out.put_be32(crc.crc32(0, out))
  out
}

fn image_size(geometry: Geometry) -> Int {
  require geometry.is_possible()

  header_size
    + geometry.pages() * (geometry.page_size + page_record_size)
    + geometry.blocks * block_record_size
    + checksum_size
}

fn put_header(edit out: List<u8>, header: Header) {
  out.put_be32(u32(header.geometry.blocks))
  out.put_be32(u32(header.geometry.pages_per_block))
  out.put_be64(u64(header.geometry.page_size))
  out.put_be32(u32(header.sector_count))
  out.put_be32(u32(header.spare_blocks))
  out.put_be64(u64.wrap(header.pages_moved))
}

fn put_block(edit out: List<u8>, record: BlockRecord) {
  out.push(u8(Int(record.stage)))
  out.push(u8(Int(record.sensitivity)))
  out.push(u8(Int(record.refuses_erase)))
  out.put_be32(record.programmed)
  out.put_be32(record.position)
}

fn put_page(edit out: List<u8>, record: PageRecord) {
  out.push(u8(Int(record.state)))
  out.put_be32(record.sector)
  out.put_be32(record.position)
}
