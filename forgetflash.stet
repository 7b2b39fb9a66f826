// A flash mapping layer that can erase every copy of a sector.
//
// Flash can't be overwritten in place, so each write goes to a new page and leaves the old one
// behind. A Drive keeps a chain for each sector, of all the pages that hold any version of it. A
// page joins its chain when it's programmed, and leaves only when its block has really been erased.

pub module

part cleanup, purge, receipt

import bitset { BitSet }

import ./chains { Chains }
import ./chip
import ./pool { Pool }

pub type Geometry = chip.Geometry
pub type Chip = chip.Chip
pub type Sensitivity = pool.Sensitivity

// One is for cleanup to move pages into, and the other is kept for purges.
const working_blocks = 2

// One is for ordinary writes, and one for sensitive ones.
const open_blocks = 2

pub type SetupError = impossible_geometry | negative_spare_blocks | bad_sector_count(Int)

SetupError is Shown {
  fn text(self) -> Text {
    match self {
      :impossible_geometry => "a chip needs sizes above 0, under 2^31 pages and at most 2^48 bytes"
      :negative_spare_blocks => "spare_blocks can't be negative"
      :bad_sector_count(most) =>
        "a drive needs a sector, and with this spare_blocks the chip can hold {most} at most"
    }
  }
}

pub type DriveError = no_such_sector(Int) | no_such_block(Int) | wrong_size(Int) | no_room

DriveError is Shown {
  fn text(self) -> Text {
    match self {
      :no_such_sector(sector) => "the drive has no sector {sector}"
      :no_such_block(block) => "the chip has no block {block}"
      :wrong_size(page_size) => "a sector takes exactly {page_size} bytes"
      :no_room => "too many blocks have refused to erase, and the drive has no room to write"
    }
  }
}

// It's unique, since purging an accidental copy of a drive would leave the data on the real one.
pub unique type Drive {
  pub readonly chip: Chip,
  pub readonly sector_count: Int,
  pub readonly spare_blocks: Int,

  // How many live pages have been copied from one block to another.
  pub readonly pages_moved: Int = 0,

  // A chain for each sector, whose items are pages.
  copies: Chains,

  // The pages that hold a sector's current version. Each is the head of its sector's chain.
  live: BitSet,

  pool: Pool,
}

// Makes a drive on a blank chip. A sector is the size of a page.
//
// The drive never runs out of room while no more than `spare_blocks` are stuck. Those and four more
// blocks aren't available for sectors.
pub fn Drive.new(geometry: Geometry, sector_count: Int, spare_blocks: Int = 2) -> Drive
    fails SetupError {
  if not geometry.is_possible() { fail :impossible_geometry }
  if spare_blocks < 0 { fail :negative_spare_blocks }

  usable_blocks = geometry.blocks - working_blocks - open_blocks
  most = if usable_blocks > spare_blocks {
    (usable_blocks - spare_blocks) * geometry.pages_per_block
  } else {
    0
  }

  if not 1 <= sector_count <= most { fail :bad_sector_count(most) }

  Drive {
    chip: Chip(geometry),
    sector_count,
    spare_blocks,
    copies: Chains(sector_count, geometry.pages()),
    live: BitSet.of_words(List.filled(geometry.pages().ceil_div(64), u64(0))),
    pool: Pool(geometry.blocks, geometry.pages_per_block),
  }
}

// Returns none if the sector has never been written, or has been deleted since.
pub fn Drive.read(self, sector: Int) -> [u8]? fails DriveError {
  @check_sector(sector)
  @chip.page(try @current_page(sector))
}

// Replaces a sector's contents. Its earlier versions stay on the chip.
pub fn Drive.write(edit self, sector: Int, contents: [u8], sensitivity: Sensitivity)
    fails DriveError {
  @check_sector(sector)
  if contents.size != @chip.geometry.page_size { fail :wrong_size(@chip.geometry.page_size) }
  if not @make_room_to_write(sensitivity) { fail :no_room }

  block = @pool.destination(sensitivity)
  page = @chip.program(block, contents)
  @make_current(sector, page, block)
}

// Makes a sector read as none. As on any flash drive, its data stays on the chip.
pub fn Drive.delete(edit self, sector: Int) fails DriveError {
  @check_sector(sector)
  @supersede(sector)
}

// Returns the pages that still hold a superseded copy of the sector, newest first.
pub fn Drive.stale_pages(self, sector: Int) -> List<Int> fails DriveError {
  @check_sector(sector)
  @copies.items(sector).filter(page => not @live.has(page))
}

// Returns the blocks that refused their last erase, in order. They aren't written to.
pub fn Drive.stuck_blocks(self) -> List<Int> { @pool.stuck_blocks() }

// Returns the size of the mapping's tables. They're allocated once, and don't grow with history.
pub fn Drive.tracking_bytes(self) -> Int {
  @copies.size_in_bytes() + 8 * @chip.geometry.pages().ceil_div(64) + @pool.size_in_bytes()
}

// Makes a block of the simulated chip refuse every erase from now on, or stop refusing. The mapping
// only finds out when it tries to erase that block.
pub fn Drive.set_erase_fault(edit self, block: Int, refuses: Bool) fails DriveError {
  if not 0 <= block < @chip.geometry.blocks { fail :no_such_block(block) }
  @chip.set_erase_fault(block, refuses)
}

fn Drive.check_sector(self, sector: Int) fails DriveError {
  if not 0 <= sector < @sector_count { fail :no_such_sector(sector) }
}

fn Drive.current_page(self, sector: Int) -> Int? {
  page = try @copies.head(sector)
  if @live.has(page) { page } else { none }
}

// Records that a page has just been programmed with the sector's contents.
fn Drive.make_current(edit self, sector: Int, page: Int, block: Int) {
  @supersede(sector)
  @copies.push(sector, page)
  @live.add(page)
  @pool.add_live_page(block)
  if @chip.room(block) == 0 { @pool.close(block) }
}

// Turns the sector's current version, if it has one, into a stale copy.
fn Drive.supersede(edit self, sector: Int) {
  page = @current_page(sector) else return
  @live.remove(page)
  @pool.remove_live_page(@chip.geometry.block_of(page))
}
