// A flash mapping layer that can erase every copy of a sector.
//
// Flash can't be overwritten in place, so each write goes to a new page and leaves the old one
// behind. A Drive keeps a chain for each sector, of all the pages that hold any version of it. A
// page joins its chain when it's programmed, and leaves only when its block has really been erased.

pub module

import bitset { BitSet }

import ./chains { Chains }
import ./chip
import ./pool { Pool }

pub type Geometry = chip.Geometry
pub type Chip = chip.Chip
pub type Sensitivity = pool.Sensitivity

pub type SetupError = impossible_geometry | bad_sector_count(Int)

SetupError is Shown {
  fn text(self) -> Text {
    match self {
      :impossible_geometry => "a chip needs sizes above 0, under 2^31 pages and at most 2^48 bytes"
      :bad_sector_count(most) => "this chip can hold from 1 to {most} sectors"
    }
  }
}

pub type DriveError = no_such_sector(Int) | wrong_size(Int) | no_room

DriveError is Shown {
  fn text(self) -> Text {
    match self {
      :no_such_sector(sector) => "the drive has no sector {sector}"
      :wrong_size(page_size) => "a sector takes exactly {page_size} bytes"
      :no_room => "the drive has no room to write"
    }
  }
}

// It's unique, since purging an accidental copy of a drive would leave the data on the real one.
pub unique type Drive {
  pub readonly chip: Chip,
  pub readonly sector_count: Int,

  // A chain for each sector, whose items are pages.
  copies: Chains,

  // The pages that hold a sector's current version. Each is the head of its sector's chain.
  live: BitSet,

  pool: Pool,
}

// Makes a drive on a blank chip. A sector is the size of a page.
pub fn Drive.new(geometry: Geometry, sector_count: Int) -> Drive fails SetupError {
  if not geometry.is_possible() { fail :impossible_geometry }
  if not 1 <= sector_count <= geometry.pages() { fail :bad_sector_count(geometry.pages()) }

  Drive {
    chip: Chip(geometry),
    sector_count,
    copies: Chains(sector_count, geometry.pages()),
    live: BitSet.of_words(List.filled(geometry.pages().ceil_div(64), u64(0))),
    pool: Pool(geometry.blocks),
  }
}

// Returns none if the sector has never been written, or has been deleted since.
pub fn Drive.read(self, sector: Int) -> [u8]? fails DriveError {
  @check_sector(sector)
  @chip.page(try @current_page(sector))
}

// Replaces a sector's contents. Its earlier versions stay on the chip.
pub fn Drive.write(edit self, sector: Int, contents: [u8], sensitivity: Sensitivity)
    fails DriveError {
  @check_sector(sector)
  if contents.size != @chip.geometry.page_size { fail :wrong_size(@chip.geometry.page_size) }
  if @pool.open_block(sensitivity) is none and @pool.free_count() == 0 { fail :no_room }

  block = @pool.destination(sensitivity)
  page = @chip.program(block, contents)
  @supersede(sector)
  @copies.push(sector, page)
  @live.add(page)
  if @chip.room(block) == 0 { @pool.close(sensitivity) }
}

// Makes a sector read as none. As on any flash drive, its data stays on the chip.
pub fn Drive.delete(edit self, sector: Int) fails DriveError {
  @check_sector(sector)
  @supersede(sector)
}

// Returns the pages that still hold a superseded copy of the sector, newest first.
pub fn Drive.stale_pages(self, sector: Int) -> List<Int> fails DriveError {
  @check_sector(sector)
  @copies.items(sector).filter(page => not @live.has(page))
}

fn Drive.check_sector(self, sector: Int) fails DriveError {
  if not 0 <= sector < @sector_count { fail :no_such_sector(sector) }
}

fn Drive.current_page(self, sector: Int) -> Int? {
  page = try @copies.head(sector)
  if @live.has(page) { page } else { none }
}

// Turns the sector's current version, if it has one, into a stale copy.
fn Drive.supersede(edit self, sector: Int) {
  page = @current_page(sector) else return
  @live.remove(page)
}
