// What it means for a snapshot to describe a drive, and why opening one gives that drive back.

part of forgetflash

spec fn Drive.is_described_by(self, snapshot: Snapshot) -> Bool {
  @has_header_and_chip(snapshot)
    and @has_block_records(snapshot.blocks)
    and @has_page_records(snapshot.pages)
}

spec fn Drive.has_header_and_chip(self, snapshot: Snapshot) -> Bool {
  snapshot.header.geometry == @chip.geometry
    and snapshot.header.sector_count == @sector_count
    and snapshot.header.spare_blocks == @spare_blocks
    and snapshot.header.pages_moved == @pages_moved
    and snapshot.chip_bytes == @chip.bytes
}

spec fn Drive.has_block_records(self, records: [BlockRecord]) -> Bool {
  records.size == @chip.geometry.blocks
    and @pool.has_positions(records.map(record => record.position))
    and every block, record in records {
      @has_block_record(block, record)
        and if record.stage is :free { record.sensitivity is :ordinary }
    }
}

spec fn Drive.has_block_record(self, block: Int, record: BlockRecord) -> Bool {
  record.stage == @stage(block)
    and (record.stage is :free or record.sensitivity == @pool.state(block).sensitivity)
    and record.refuses_erase == @chip.refuses(block)
    and record.programmed == @chip.used(block)
}

spec fn Drive.has_page_records(self, records: [PageRecord]) -> Bool {
  records.size == @page_count() and every page, record in records {
    @has_page_record(page, record)
      and if record.state is :blank {
        record == PageRecord {}
      } else {
        record.position == @copies.position(page)
      }
  }
}

spec fn Drive.has_page_record(self, page: Int, record: PageRecord) -> Bool {
  @owner(page) == (if record.state is :blank { nothing } else { Int(record.sector) })
    and @live.has(page) == (record.state is :current)
}

// The drive is what the snapshot says, though the snapshot's positions may have gaps or ties.
spec fn Drive.follows(self, snapshot: Snapshot) -> Bool {
  @has_header_and_chip(snapshot)
    and (every block, record in snapshot.blocks { @has_block_record(block, record) })
    and (every page, record in snapshot.pages { @has_page_record(page, record) })
    and @pool.is_ordered_by(snapshot.blocks.map(record => record.position))
    and @copies.is_ordered_by(page_positions(snapshot))
}

spec fn page_positions(snapshot: Snapshot) -> List<u32> {
  snapshot.pages.map(place_of).map(place => place?.position else 0)
}

// An opened drive's history begins with a write for each copy that its image has.
spec fn writes_on(restored: Chip, snapshot: Snapshot) -> List<Write> {
  opaque

  claim every page, record in snapshot.pages {
    write = write_on(restored, snapshot, page)
    record.state is :blank or was_written(result, write.sector, write.contents, write.sensitivity)
  }

  claim every write in result {
    any page in 0..snapshot.pages.size {
      snapshot.pages[page].state is not :blank and write == write_on(restored, snapshot, page)
    }
  }

  range_list(0, snapshot.pages.size)
    .filter(page => snapshot.pages.get(page)?.state != :blank)
    .map(page => write_on(restored, snapshot, page))
}

spec fn write_on(restored: Chip, snapshot: Snapshot, page: Int) -> Write {
  Write {
    sector: snapshot.pages.get(page)?.sector else 0,
    contents: restored.contents(page),
    sensitivity: snapshot.blocks.get(restored.geometry.block_at(page))?.sensitivity else :ordinary,
  }
}

spec fn is_sound_page(snapshot: Snapshot, page: Int) -> Bool {
  block = snapshot.header.geometry.block_at(page)
  programmed = snapshot.blocks.get(block)?.programmed else 0
  record = snapshot.pages.get(page) else PageRecord {}
  (page < snapshot.header.geometry.start(block) + programmed) == (record.state is not :blank)
    and record.sector < snapshot.header.sector_count
}

proof fn saved_records_are_sound(saved: Drive, snapshot: Snapshot) {
  require saved.is_at_rest() and saved.is_described_by(snapshot)
  claim snapshot.blocks.count(record => record.stage is :open | :closed) == saved.pool.busy_count()
  claim every page in 0..snapshot.pages.size { is_sound_page(snapshot, page) }
}

proof fn live_counts_agree(live: BitSet, other: BitSet, geometry: Geometry) {
  require geometry.is_laid_out() and every page: Int { live.has(page) == other.has(page) }
  claim every block in 0..geometry.blocks {
    count_live(live, geometry.start(block), geometry.pages_per_block)
      == count_live(other, geometry.start(block), geometry.pages_per_block)
  }
}

proof fn chains_are_restored(saved: Drive, copies: Chains, snapshot: Snapshot) {
  require saved.is_described_by(snapshot)
  require copies.has_same_members(saved.copies) and copies.is_ordered_by(page_positions(snapshot))
  claim copies.has_same_order(saved.copies)
  claim every sector in 0..saved.sector_count {
    copies.newest(sector) == saved.copies.newest(sector)
  }

  chains.positions_give_the_order(saved.copies, copies, page_positions(snapshot))
  chains.order_gives_the_positions(copies, saved.copies)
}

proof fn restoring_changes_nothing(saved: Drive, restored: Drive, snapshot: Snapshot) {
  require saved.is_described_by(snapshot) and restored.follows(snapshot)
  claim restored.has_same_state(saved) and restored.is_described_by(snapshot)

  chains_are_restored(saved, restored.copies, snapshot)
  live_counts_agree(restored.live, saved.live, saved.chip.geometry)
  pool.positions_give_the_order(
    saved.pool,
    restored.pool,
    snapshot.blocks.map(record => record.position),
  )
  records_follow_the_mapping(restored, saved, snapshot)
}

proof fn records_follow_the_mapping(drive: Drive, other: Drive, snapshot: Snapshot) {
  require drive.has_same_mapping(other) and other.is_described_by(snapshot)
  claim drive.has_block_records(snapshot.blocks) and drive.has_page_records(snapshot.pages)

  chains.order_gives_the_positions(drive.copies, other.copies)
  pool.order_gives_the_positions(
    drive.pool,
    other.pool,
    snapshot.blocks.map(record => record.position),
  )
}

proof fn records_are_unique(
  drive: Drive,
  snapshot: Snapshot,
  blocks: [BlockRecord],
  pages: [PageRecord],
) {
  require drive.is_described_by(snapshot)
    and drive.has_block_records(blocks)
    and drive.has_page_records(pages)
  claim blocks == snapshot.blocks and pages == snapshot.pages

  pool.positions_are_unique(
    drive.pool,
    blocks.map(record => record.position),
    snapshot.blocks.map(record => record.position),
  )
}
