// Saves a drive as an image, and opens one again.

part of forgetflash

// Returns the drive's image, which has every byte of the chip, including the stale copies. A later
// purge can't reach it, so the caller has to destroy it.
pub fn Drive.save(self) -> List<u8> {
  // The raw chip is there in one run, and the rest has a size that only the geometry decides.
  claim appears_at(result, @chip.bytes, 48)
  claim result.size == @chip.bytes.size + 9 * @page_count() + 11 * @chip.geometry.blocks + 52

  snapshot = @snapshot()
  bytes = image.encode(snapshot)
  proof image.layout_has_parts(bytes, snapshot)
  bytes
}

// Returns a drive that carries on just as the saved one would have. It moves and erases nothing.
pub fn Drive.open(bytes: [u8]) -> Drive fails OpenError {
  spec has_mark = bytes.starts_with("forgetflash\n")
  spec format = bytes.be32(12) else 1

  claim if succeeds { result.is_at_rest() }
  claim if not has_mark {
    fails :not_an_image
  } else if format != 1 {
    fails :unknown_format(number) and number == format
  } else {
    succeeds or fails :damaged
  }

  claim if succeeds { image.is_whole(bytes) }

  snapshot = image.decode(bytes)
  proof image.layout_is_whole(bytes, snapshot)
  drive = restore_drive(snapshot) else fail :damaged

  // Only one set of records describes a drive, so there's nowhere in them to hide anything.
  if drive.block_records() != snapshot.blocks or drive.page_records() != snapshot.pages {
    fail :damaged
  }

  drive
}

// If an image opens, then it doesn't with any one byte changed, or with bytes cut off or added.
pub proof fn damage_is_refused(saved: [u8], damaged: [u8], at: Int, byte: u8) {
  require damaged != saved
  require damaged.is_prefix_of(saved)
    or saved.is_prefix_of(damaged)
    or (0 <= at < saved.size and damaged == saved.with_item_at(at, byte))

  claim if Drive.open(saved) returns _ { not Drive.open(damaged) returns _ }

  if image.is_whole(saved) and damaged.size == saved.size {
    image.changes_are_noticed(saved, at, byte)
  }
}

// Anything that can't affect a later call is left out, so that it can't be a trace of purged data.
fn Drive.snapshot(self) -> Snapshot {
  Snapshot {
    header: Header {
      geometry: @chip.geometry,
      sector_count: u32(@sector_count),
      spare_blocks: u32(@spare_blocks),
      pages_moved: @pages_moved,
    },
    chip_bytes: @chip.bytes,
    blocks: @block_records(),
    pages: @page_records(),
  }
}

fn Drive.block_records(self) -> List<BlockRecord> {
  positions = @pool.positions()
  List.filled_by(@chip.geometry.blocks, block => BlockRecord {
    stage: @pool.stage(block),
    sensitivity: if @pool.stage(block) is :free { :ordinary } else { @pool.sensitivity(block) },
    refuses_erase: @chip.has_erase_fault(block),
    programmed: u32(@chip.geometry.pages_per_block - @chip.room(block)),
    position: positions[block],
  })
}

fn Drive.page_records(self) -> List<PageRecord> {
  places = @copies.places()
  List.filled_by(places.size, page => {
    place = places[page] else return PageRecord {}
    PageRecord {
      state: if @live.has(page) { :current } else { :stale },
      sector: place.chain,
      position: place.position,
    }
  })
}

// Returns none unless the snapshot describes a drive that keeps every rule.
fn restore_drive(snapshot: Snapshot) -> Drive? {
  claim if result is some(drive) { drive.is_at_rest() }

  Header { geometry, sector_count, spare_blocks, pages_moved } = snapshot.header
  if not 1 <= sector_count <= most_sectors(geometry, spare_blocks) { return none }
  if not has_sound_blocks(snapshot) or not has_sound_pages(snapshot) { return none }

  states = snapshot.blocks.map(record => {
    chip.BlockState { programmed: record.programmed, refuses_erase: record.refuses_erase }
  })

  restored = try Chip.restore(geometry, snapshot.chip_bytes, states, pages_moved)
  copies = Chains.restore(sector_count, snapshot.pages.map(place_of))
  live = try restore_live(snapshot.pages, copies)
  Drive {
    chip: restored,
    sector_count,
    spare_blocks,
    pages_moved,
    copies,
    live,
    pool: try restore_pool(geometry, snapshot.blocks, live),
    writes: proof_only(writes_on(restored, snapshot)),
  }
}

// An opened drive's history begins with a write for each copy that its image has.
spec fn writes_on(restored: Chip, snapshot: Snapshot) -> List<Write> {
  range_list(0, snapshot.pages.size)
    .filter(page => snapshot.pages.get(page)?.state != :blank)
    .map(page => Write {
      sector: snapshot.pages.get(page)?.sector else 0,
      contents: restored.contents(page),
      sensitivity: snapshot.blocks.get(restored.geometry.block_at(page))?.sensitivity
        else :ordinary,
    })
}

// The working and spare blocks aren't in use, and each block's stage suits how full it is.
fn has_sound_blocks(snapshot: Snapshot) -> Bool {
  Header { geometry, spare_blocks, .. } = snapshot.header
  busy = snapshot.blocks.count(record => record.stage is :open | :closed)
  busy <= geometry.blocks - working_blocks - spare_blocks and snapshot.blocks.all(record => {
    (record.stage is :free) == (record.programmed == 0)
      and (record.stage is not :open or record.programmed < geometry.pages_per_block)
  })
}

// The programmed pages, and no others, belong to a sector.
fn has_sound_pages(snapshot: Snapshot) -> Bool {
  claim result == every page in 0..snapshot.pages.size { is_sound_page(snapshot, page) }

  geometry = snapshot.header.geometry
  for page, record in snapshot.pages {
    invariant every passed in 0..page { is_sound_page(snapshot, passed) }

    block = geometry.block_of(page)
    is_programmed = page < geometry.first_page(block) + snapshot.blocks[block].programmed
    if is_programmed == (record.state is :blank) { return false }
    if record.sector >= snapshot.header.sector_count { return false }
  }

  true
}

spec fn is_sound_page(snapshot: Snapshot, page: Int) -> Bool {
  block = snapshot.header.geometry.block_at(page)
  programmed = snapshot.blocks.get(block)?.programmed else 0
  record = snapshot.pages.get(page) else PageRecord {}
  (page < snapshot.header.geometry.start(block) + programmed) == (record.state is not :blank)
    and record.sector < snapshot.header.sector_count
}

fn place_of(record: PageRecord) -> Place? {
  if record.state is :blank { return none }
  Place { chain: record.sector, position: record.position }
}

// Returns none unless each current version is its sector's newest copy, so that none has two.
fn restore_live(pages: [PageRecord], copies: Chains) -> BitSet? {
  proved require every record in pages { record.sector < copies.chain_count() }

  claim if result is some(live) {
    every page: Int {
      live.has(page) == (0 <= page < pages.size and pages[page].state is :current)
    }
  }

  claim (result is not none) == every page, record in pages {
    if record.state is :current { copies.newest(record.sector) == page }
  }

  var live = BitSet.of_words(List.filled(pages.size.ceil_div(64), u64(0)))
  for page, record in pages {
    invariant every other: Int {
      live.has(other) == (0 <= other < page and pages[other].state is :current)
    }

    invariant every passed in 0..page {
      if pages[passed].state is :current { copies.newest(pages[passed].sector) == passed }
    }

    if record.state is not :current { continue }
    if copies.head(record.sector) != page { return none }
    live.add(page)
  }

  live
}

fn restore_pool(geometry: Geometry, blocks: [BlockRecord], live: BitSet) -> Pool? {
  require geometry.is_possible()
    and geometry.blocks > open_blocks
    and blocks.size == geometry.blocks

  claim if result is some(restored) {
    restored.pages_per_block == geometry.pages_per_block
      and restored.block_count() == blocks.size
      and restored.busy_count() == blocks.count(record => record.stage is :open | :closed)
      and every block, record in blocks {
        state = restored.state(block)
        state.stage == record.stage
          and state.stage is not :withdrawn
          and state.sensitivity == record.sensitivity
          and state.live_pages == count_live(live, geometry.start(block), geometry.pages_per_block)
      }
  }

  states = List.filled_by(blocks.size, block => pool.Block {
    stage: blocks[block].stage,
    sensitivity: blocks[block].sensitivity,
    live_pages: live_pages_in(live, geometry.first_page(block), u32(geometry.pages_per_block)),
  })

  Pool.restore(states, blocks.map(record => record.position), geometry.pages_per_block)
}

fn live_pages_in(live: BitSet, first: Size, size: u32) -> u32 {
  claim result == count_live(live, first, size)

  var count: u32 = 0
  for offset in 0..size {
    invariant count == count_live(live, first, offset)

    if live.has(first + offset) { count += 1 }
  }

  count
}
