// Saves a drive as an image, and opens one again.

part of forgetflash

// Returns the drive's image, which has every byte of the chip, including the stale copies. A later
// purge can't reach it, so the caller has to destroy it.
pub fn Drive.save(self) -> List<u8> { image.encode(@snapshot()) }

// Anything that can't affect a later call is left out, so that it can't be a trace of purged data.
fn Drive.snapshot(self) -> Snapshot {
  Snapshot {
    header: Header {
      geometry: @chip.geometry,
      sector_count: @sector_count,
      spare_blocks: @spare_blocks,
      pages_moved: @pages_moved,
    },
    chip_bytes: @chip.bytes,
    blocks: @block_records(),
    pages: @page_records(),
  }
}

fn Drive.block_records(self) -> List<BlockRecord> {
  positions = @pool.positions()
  List.filled_by(@chip.geometry.blocks, block => BlockRecord {
    stage: @pool.stage(block),
    sensitivity: if @pool.stage(block) is :free { :ordinary } else { @pool.sensitivity(block) },
    refuses_erase: @chip.has_erase_fault(block),
    programmed: u32(@chip.geometry.pages_per_block - @chip.room(block)),
    position: positions[block],
  })
}

fn Drive.page_records(self) -> List<PageRecord> {
  places = @copies.places()
  List.filled_by(places.size, page => {
    place = places[page] else return PageRecord {}
    PageRecord {
      state: if @live.has(page) { :current } else { :stale },
      sector: place.chain,
      position: place.position,
    }
  })
}
