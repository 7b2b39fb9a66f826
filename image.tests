// A chip of two blocks, each with one page of three bytes.
fn snapshot_of(blocks: [BlockRecord; 2], pages: [PageRecord; 2], pages_moved: Int) -> Snapshot {
  geometry = Geometry { blocks: 2, pages_per_block: 1, page_size: 3 }
  Snapshot {
    header: Header { geometry, sector_count: 70_000, spare_blocks: 300, pages_moved },
    chip_bytes: "abcdef".bytes,
    blocks: copy blocks[..],
    pages: copy pages[..],
  }
}

test "any records read back" (blocks: [BlockRecord; 2], pages: [PageRecord; 2], pages_moved: Int) {
  snapshot = snapshot_of(blocks, pages, pages_moved)
  expect decode(encode(snapshot)) == snapshot
}

test "any changed byte is refused" (blocks: [BlockRecord; 2], pages: [PageRecord; 2], change: u8) {
  if change == 0 { return }
  saved = encode(snapshot_of(blocks, pages, 0))
  for at in 0..saved.size {
    var changed = copy saved
    changed[at] ^= change
    match at {
      0..=11 => expect decode(changed) fails :not_an_image
      12..=15 => expect decode(changed) fails :unknown_format(_)
      else => expect decode(changed) fails :damaged
    }
  }
}

test "each refusal has a plain message" {
  expect "{OpenError.not_an_image}" == "this isn't the image of a drive"
  expect "{OpenError.unknown_format(7)}"
    == "the image has format 7, and this package only knows format 1"
  expect "{OpenError.damaged}" == "the image is damaged"
}
