// The format as README.md gives it, for the claims on `encode` and `decode`. Its numbers are
// written out again, so that a slip in the code's can't change both.

part of image

pub spec fn layout(snapshot: Snapshot) -> List<u8> {
  opaque
  body(snapshot) + be32(crc.crc32_of(0, body(snapshot)))
}

spec fn body(snapshot: Snapshot) -> List<u8> {
  "forgetflash\n".bytes
    + be32(1)
    + header_bytes(snapshot.header)
    + snapshot.chip_bytes
    + snapshot.blocks.flat_map(block_bytes)
    + snapshot.pages.flat_map(page_bytes)
}

spec fn header_bytes(header: Header) -> List<u8> {
  claim result.size == 32

  be32(header.geometry.blocks)
    + be32(header.geometry.pages_per_block)
    + be64(header.geometry.page_size)
    + be32(header.sector_count)
    + be32(header.spare_blocks)
    + be64(u64.wrap(header.pages_moved))
}

spec fn block_bytes(record: BlockRecord) -> List<u8> {
  opaque

  claim result.size == 11

  stage: u8 = match record.stage {
    :free => 0
    :open => 1
    :closed => 2
    :withdrawn => 3
    :stuck => 4
  }

  sensitivity: u8 = if record.sensitivity is :sensitive { 1 } else { 0 }
  fault: u8 = if record.refuses_erase { 1 } else { 0 }
  [stage, sensitivity, fault] + be32(record.programmed) + be32(record.position)
}

spec fn page_bytes(record: PageRecord) -> List<u8> {
  opaque

  claim result.size == 9

  state: u8 = match record.state {
    :blank => 0
    :stale => 1
    :current => 2
  }

  [state] + be32(record.sector) + be32(record.position)
}

spec fn be32(n: Int) -> List<u8> { big_endian_bytes(max(n, 0), 4) }

spec fn be64(n: Int) -> List<u8> { big_endian_bytes(max(n, 0), 8) }

// Says the same as `bytes == layout(snapshot)`, by where each part is.
pub spec fn has_parts(bytes: [u8], snapshot: Snapshot) -> Bool {
  blocks_at = 48 + snapshot.chip_bytes.size
  pages_at = blocks_at + 11 * snapshot.blocks.size
  checksum_at = pages_at + 9 * snapshot.pages.size
  bytes.size == checksum_at + 4
    and bytes[..12] == "forgetflash\n".bytes
    and bytes[12..16] == be32(1)
    and bytes[16..48] == header_bytes(snapshot.header)
    and bytes[48..blocks_at] == snapshot.chip_bytes
    and bytes[blocks_at..pages_at] == snapshot.blocks.flat_map(block_bytes)
    and bytes[pages_at..checksum_at] == snapshot.pages.flat_map(page_bytes)
    and bytes[checksum_at..] == be32(crc.crc32_of(0, bytes[..checksum_at]))
}

pub proof fn layout_has_parts(bytes: [u8], snapshot: Snapshot) {
  claim (bytes == layout(snapshot)) == has_parts(bytes, snapshot)

  records_are_spaced(snapshot.blocks, 11, block_bytes)
  records_are_spaced(snapshot.pages, 9, page_bytes)
}

// The bytes have the size that their header declares, and end with their checksum.
pub spec fn is_whole(bytes: [u8]) -> Bool {
  opaque
  if bytes.size < 52 { return false }
  blocks = Int(bytes.load_be32(16))
  pages = blocks * bytes.load_be32(20)
  end = bytes.size - 4
  end == 48 + pages * (Int(bytes.load_be64(24)) + 9) + 11 * blocks
    and bytes.load_be32(end) == crc.crc32_of(0, bytes[..end])
}

pub proof fn layout_is_whole(bytes: [u8], snapshot: Snapshot) {
  spec geometry = snapshot.header.geometry

  require bytes == layout(snapshot)

  claim is_whole(bytes)

  layout_has_parts(bytes, snapshot)
  reads_be32(bytes, 16)
  reads_be32(bytes, 20)
  reads_be64(bytes, 24)
  reads_be32(bytes, bytes.size - 4)
  prove bytes.load_be32(16) == geometry.blocks
  prove bytes.load_be32(20) == geometry.pages_per_block
  prove bytes.load_be64(24) == geometry.page_size
}

pub proof fn changes_are_noticed(bytes: [u8], at: Int, byte: u8) {
  require is_whole(bytes) and 0 <= at < bytes.size and byte != bytes[at]
  claim not is_whole(bytes.with_item_at(at, byte))

  end = bytes.size - 4
  if at < end { crc.crc32_shows_change(0, bytes[..end], at, byte) }
}

proof fn records_are_spaced<T: Exact>(records: [T], size: Int, bytes_of: fn(T) -> List<u8>) {
  require every record in records { bytes_of(record).size == size }

  claim records.flat_map(bytes_of).size == size * records.size
  claim every at, record in records {
    records.flat_map(bytes_of)[size * at..size * at + size] == bytes_of(record)
  }

  if records.size > 0 {
    records_are_spaced(records[..records.size - 1], size, bytes_of)
  }
}

proof fn reads_be32(bytes: [u8], at: Int) {
  require 0 <= at and at + 4 <= bytes.size
  claim every n: u32 { (bytes.load_be32(at) == n) == (bytes[at..at + 4] == be32(n)) }
}

proof fn reads_be64(bytes: [u8], at: Int) {
  require 0 <= at and at + 8 <= bytes.size
  claim every n: u64 { (bytes.load_be64(at) == n) == (bytes[at..at + 8] == be64(n)) }
}
