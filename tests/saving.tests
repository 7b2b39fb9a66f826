// What an image holds.

import crc

import forgetflash { Drive, Geometry }

import ./helpers { drive_with_drafts }

fn block_record(stage: u8, kind: u8, fault: u8, programmed: u8, position: u8) -> List<u8> {
  [stage, kind, fault, 0, 0, 0, programmed, 0, 0, 0, position]
}

fn page_record(state: u8, sector: u8, position: u8) -> List<u8> {
  [state, 0, 0, 0, sector, 0, 0, 0, position]
}

// Images outlive the program that wrote them, so a change to these bytes needs a new format number.
test "the layout, worked by hand from the README" {
  var drive = Drive(Geometry { blocks: 8, pages_per_block: 2, page_size: 3 }, 5, spare_blocks: 1)
  for sector in 0..2 { drive.write(sector, "s-{sector}", :sensitive) }
  drive.write(2, "old", :sensitive)
  drive.write(3, "s-3", :sensitive)
  drive.set_erase_fault(0, true)
  drive.set_erase_fault(6, true)
  _ = drive.purge([0])
  _ = drive.purge([2])
  drive.write(4, "new", :ordinary)

  blank: [u8; 3] = [0xff; 3]
  body = concat([
    "forgetflash\n",
    u32(1).be_bytes(),
    u32(8).be_bytes(),
    u32(2).be_bytes(),
    u64(3).be_bytes(),
    u32(5).be_bytes(),
    u32(1).be_bytes(),
    u64(2).be_bytes(),
    "s-0s-1",
    blank,
    blank,
    "s-1s-3new",
    List.filled(9 * 3, u8(0xff)),
    block_record(4, 1, 1, 2, 0),
    block_record(0, 0, 0, 0, 4),
    block_record(2, 1, 0, 2, 0),
    block_record(1, 0, 0, 1, 0),
    block_record(0, 0, 0, 0, 0),
    block_record(0, 0, 0, 0, 1),
    block_record(0, 0, 1, 0, 2),
    block_record(0, 0, 0, 0, 3),
    page_record(1, 0, 0),
    page_record(1, 1, 0),
    page_record(0, 0, 0),
    page_record(0, 0, 0),
    page_record(2, 1, 1),
    page_record(2, 3, 0),
    page_record(2, 4, 0),
    List.filled(9 * 9, u8(0)),
  ])

  expect drive.save() == concat([body, crc.crc32(0, body).be_bytes()])
}

test "drives that differ only in what was purged have the same image" {
  var drive = drive_with_drafts(), other = drive_with_drafts("source A", "source B")
  expect drive.save() != other.save()

  expect drive.purge([7]).is_success() and other.purge([7]).is_success()
  expect drive.save() == other.save() and drive.save().size <= 1_792
}

test "a long history makes an image no larger" {
  pages_per_block = each(1, 4, 64)
  var drive = Drive(Geometry { blocks: 10, pages_per_block, page_size: 4 }, 4 * pages_per_block)
  when_new = drive.save().size
  for n in 0..2_000 { drive.write(n % drive.sector_count, "text", :sensitive) }

  expect drive.save().size == when_new
  expect when_new - drive.chip.bytes.size <= 16 * 10 * pages_per_block + 32 * 10 + 256
}
