// Saves a drive as an image, and opens one again.

part of forgetflash

// Returns the drive's image, which has every byte of the chip, including the stale copies. A later
// purge can't reach it, so the caller has to destroy it.
pub fn Drive.save(self) -> List<u8> {
  claim @is_saved_as(result)

  // The raw chip is there in one run, and the rest has a size that only the geometry decides.
  claim appears_at(result, @chip.bytes, 48)
  claim result.size == @chip.bytes.size + 9 * @page_count() + 11 * @chip.geometry.blocks + 52

  snapshot = @snapshot()
  bytes = image.encode(snapshot)
  proof image.layout_has_parts(bytes, snapshot)
  bytes
}

// Returns a drive that carries on just as the saved one would have. It moves and erases nothing.
pub fn Drive.open(bytes: [u8]) -> Drive fails OpenError {
  spec has_mark = bytes.starts_with("forgetflash\n")
  spec format = bytes.be32(12) else 1

  claim if succeeds { result.is_at_rest() and result.is_saved_as(bytes) }
  claim if succeeds { result.has_only_writes_on_chip() and image.is_whole(bytes) }

  // A saved drive always opens, and nothing in it has changed.
  claim every saved: Drive {
    if saved.is_at_rest() and saved.is_saved_as(bytes) { succeeds and result.has_same_state(saved) }
  }

  claim if not has_mark {
    fails :not_an_image
  } else if format != 1 {
    fails :unknown_format(number) and number == format
  } else {
    succeeds or fails :damaged
  }

  snapshot = image.decode(bytes)
  proof image.layout_is_whole(bytes, snapshot)

  drive = restore_drive(snapshot) else fail :damaged
  prove every saved: Drive {
    if saved.is_at_rest() and saved.is_described_by(snapshot) {
      drive.has_same_state(saved) and drive.is_described_by(snapshot)
    }
  } by {
    restoring_changes_nothing(saved, drive, snapshot)
  }

  blocks = drive.block_records()
  pages = drive.page_records()
  proof if drive.is_described_by(snapshot) { records_are_unique(drive, snapshot, blocks, pages) }

  // Only one set of records describes a drive, so there's nowhere in them to hide anything.
  if blocks != snapshot.blocks or pages != snapshot.pages { fail :damaged }
  drive
}

pub proof fn reopening_changes_nothing(drive: Drive) {
  require drive.is_at_rest()
  claim Drive.open(drive.save()).has_same_state(drive)
}

pub proof fn nothing_hides_in_an_image(bytes: [u8]) {
  claim if Drive.open(bytes) returns drive { drive.save() == bytes }
}

// Only the raw chip and the checksum depend on what was written, and nothing depends on what's
// gone.
pub proof fn images_agree(drive: Drive, bytes: [u8], other: Drive, other_bytes: [u8]) {
  spec chip_end = 48 + drive.chip.bytes.size

  require drive.is_saved_as(bytes) and other.is_saved_as(other_bytes)
  require drive.has_same_mapping(other)

  claim bytes.size == other_bytes.size and chip_end + 4 <= bytes.size
  claim bytes[..48] == other_bytes[..48]
  claim bytes[chip_end..bytes.size - 4] == other_bytes[chip_end..bytes.size - 4]
  claim if drive.chip.bytes == other.chip.bytes { bytes == other_bytes }

  prove every mine: Snapshot {
    every theirs: Snapshot {
      if drive.is_described_by(mine) and other.is_described_by(theirs) {
        mine.header == theirs.header and mine.blocks == theirs.blocks and mine.pages == theirs.pages
      }
    }
  } by {
    records_follow_the_mapping(drive, other, theirs)
    records_are_unique(drive, mine, theirs.blocks, theirs.pages)
  }

  prove every snapshot: Snapshot { image.has_parts(image.layout(snapshot), snapshot) } by {
    image.layout_has_parts(image.layout(snapshot), snapshot)
  }
}

// If an image opens, then it doesn't with any one byte changed, or with bytes cut off or added.
pub proof fn damage_is_refused(saved: [u8], damaged: [u8], at: Int, byte: u8) {
  require damaged != saved
  require damaged.is_prefix_of(saved)
    or saved.is_prefix_of(damaged)
    or (0 <= at < saved.size and damaged == saved.with_item_at(at, byte))

  claim if Drive.open(saved) returns _ { not Drive.open(damaged) returns _ }

  if image.is_whole(saved) and damaged.size == saved.size {
    image.changes_are_noticed(saved, at, byte)
  }
}

// Anything that can't affect a later call is left out, so that it can't be a trace of purged data.
fn Drive.snapshot(self) -> Snapshot {
  claim @is_described_by(result)

  Snapshot {
    header: Header {
      geometry: @chip.geometry,
      sector_count: u32(@sector_count),
      spare_blocks: u32(@spare_blocks),
      pages_moved: @pages_moved,
    },
    chip_bytes: @chip.bytes,
    blocks: @block_records(),
    pages: @page_records(),
  }
}

fn Drive.block_records(self) -> List<BlockRecord> {
  claim @has_block_records(result)

  positions = @pool.positions()
  List.filled_by(@chip.geometry.blocks, block => BlockRecord {
    stage: @pool.stage(block),
    sensitivity: if @pool.stage(block) is :free { :ordinary } else { @pool.sensitivity(block) },
    refuses_erase: @chip.has_erase_fault(block),
    programmed: u32(@chip.programmed_pages(block)),
    position: positions[block],
  })
}

fn Drive.page_records(self) -> List<PageRecord> {
  claim @has_page_records(result)

  places = @copies.places()
  List.filled_by(places.size, page => {
    place = places[page] else return PageRecord {}
    PageRecord {
      state: if @live.has(page) { :current } else { :stale },
      sector: place.chain,
      position: place.position,
    }
  })
}

// Returns none unless the snapshot describes a drive that keeps every rule.
fn restore_drive(snapshot: Snapshot) -> Drive? {
  claim if result is some(drive) {
    drive.is_at_rest() and drive.follows(snapshot) and drive.has_only_writes_on_chip()
  }

  claim every saved: Drive {
    if saved.is_at_rest() and saved.is_described_by(snapshot) { result is not none }
  } by {
    saved_records_are_sound(saved, snapshot)
  }

  Header { geometry, sector_count, spare_blocks, pages_moved } = snapshot.header
  if not 1 <= sector_count <= most_sectors(geometry, spare_blocks) { return none }
  if not has_sound_blocks(snapshot) or not has_sound_pages(snapshot) { return none }

  states = snapshot.blocks.map(record => {
    chip.BlockState { programmed: record.programmed, refuses_erase: record.refuses_erase }
  })

  restored = try Chip.restore(geometry, snapshot.chip_bytes, states, pages_moved)
  copies = Chains.restore(sector_count, snapshot.pages.map(place_of))
  prove every saved: Drive {
    if saved.is_described_by(snapshot) {
      every sector in 0..sector_count { copies.newest(sector) == saved.copies.newest(sector) }
    }
  } by {
    chains_are_restored(saved, copies, snapshot)
  }

  live = try restore_live(snapshot.pages, copies)
  Drive {
    chip: restored,
    sector_count,
    spare_blocks,
    pages_moved,
    copies,
    live,
    pool: try restore_pool(geometry, snapshot.blocks, live),
    writes: proof_only(writes_on(restored, snapshot)),
  }
}

// The working and spare blocks aren't in use, and each block's stage suits how full it is.
fn has_sound_blocks(snapshot: Snapshot) -> Bool {
  Header { geometry, spare_blocks, .. } = snapshot.header
  busy = snapshot.blocks.count(record => record.stage is :open | :closed)
  busy <= geometry.blocks - working_blocks - spare_blocks and snapshot.blocks.all(record => {
    (record.stage is :free) == (record.programmed == 0)
      and (record.stage is not :open or record.programmed < geometry.pages_per_block)
  })
}

// The programmed pages, and no others, belong to a sector.
fn has_sound_pages(snapshot: Snapshot) -> Bool {
  claim result == every page in 0..snapshot.pages.size { is_sound_page(snapshot, page) }

  geometry = snapshot.header.geometry
  for page, record in snapshot.pages {
    block = geometry.block_of(page)
    is_programmed = page < geometry.first_page(block) + snapshot.blocks[block].programmed
    if is_programmed == (record.state is :blank) { return false }
    if record.sector >= snapshot.header.sector_count { return false }
  }

  true
}

fn place_of(record: PageRecord) -> Place? {
  if record.state is :blank { return none }
  Place { chain: record.sector, position: record.position }
}

// Returns none unless each current version is its sector's newest copy, so that none has two.
fn restore_live(pages: [PageRecord], copies: Chains) -> BitSet? {
  proved require every record in pages { record.sector < copies.chain_count() }

  claim if result is some(live) {
    every page: Int {
      live.has(page) == (0 <= page < pages.size and pages[page].state is :current)
    }
  }

  claim (result is not none) == every page, record in pages {
    if record.state is :current { copies.newest(record.sector) == page }
  }

  var live = BitSet.of_words(List.filled(pages.size.ceil_div(64), u64(0)))
  for page, record in pages {
    if record.state is not :current { continue }
    if copies.head(record.sector) != page { return none }
    live.add(page)
  }

  live
}

fn restore_pool(geometry: Geometry, blocks: [BlockRecord], live: BitSet) -> Pool? {
  require geometry.is_possible()
    and geometry.blocks > open_blocks
    and blocks.size == geometry.blocks

  claim if result is some(restored) {
    restored.pages_per_block == geometry.pages_per_block
      and restored.block_count() == blocks.size
      and restored.is_ordered_by(blocks.map(record => record.position))
      and restored.busy_count() == blocks.count(record => record.stage is :open | :closed)
      and every block, record in blocks {
        state = restored.state(block)
        state.stage == record.stage
          and state.stage is not :withdrawn
          and state.sensitivity == record.sensitivity
          and state.live_pages == count_live(live, geometry.start(block), geometry.pages_per_block)
      }
  }

  claim every saved: Drive {
    if saved.is_at_rest()
        and saved.chip.geometry == geometry
        and saved.has_block_records(blocks)
        and every page: Int { live.has(page) == saved.live.has(page) } {
      result is not none
    }
  } by {
    live_counts_agree(live, saved.live, geometry)
  }

  states = List.filled_by(blocks.size, block => pool.Block {
    stage: blocks[block].stage,
    sensitivity: blocks[block].sensitivity,
    live_pages: live_pages_in(live, geometry.first_page(block), u32(geometry.pages_per_block)),
  })

  Pool.restore(states, blocks.map(record => record.position), geometry.pages_per_block)
}

fn live_pages_in(live: BitSet, first: Size, size: u32) -> u32 {
  claim result == count_live(live, first, size)

  var count: u32 = 0
  for offset in 0..size {
    if live.has(first + offset) { count += 1 }
  }

  count
}
