// A flash mapping layer that can erase every copy of a sector.
//
// Flash can't be overwritten in place, so each write goes to a new page and leaves the old one
// behind. A Drive keeps a chain for each sector, of all the pages that hold any version of it. A
// page joins its chain when it's programmed, and leaves only when its block has really been erased.

pub module

// A panic or a hang in the middle of a purge would leave the caller with no receipt.
must not panic
must terminate

part cleanup, purge, receipt, resizing, room, saving, terms
part proofs/donors, proofs/lemmas, proofs/snapshots, proofs/states, proofs/steps

import bitset { BitSet }

import ./chains { Chains, Place, nothing }
import ./chip { is_blank }
import ./image { BlockRecord, Header, PageRecord, Snapshot }
import ./pool { Limits, PageCounts, Pool }

pub type Geometry = chip.Geometry
pub type Chip = chip.Chip
pub type Sensitivity = pool.Sensitivity
pub type OpenError = image.OpenError

// One is for cleanup to move pages into, and the other is kept for purges.
const working_blocks = 2

// One is for ordinary writes, and one for sensitive ones.
const open_blocks = 2

pub type SetupError = impossible_geometry | negative_spare_blocks | bad_sector_count(Int)

SetupError is Shown {
  fn text(self) -> Text {
    match self {
      :impossible_geometry => "a chip needs sizes above 0, under 2^31 pages and at most 2^48 bytes"
      :negative_spare_blocks => "spare_blocks can't be negative"
      :bad_sector_count(most) =>
        "a drive needs a sector, and with this spare_blocks the chip can hold {most} at most"
    }
  }
}

pub type DriveError = no_such_sector(Int) | no_such_block(Int) | wrong_size(Int) | no_room

DriveError is Shown {
  fn text(self) -> Text {
    match self {
      :no_such_sector(sector) => "the drive has no sector {sector}"
      :no_such_block(block) => "the chip has no block {block}"
      :wrong_size(page_size) => "a sector takes exactly {page_size} bytes"
      :no_room => "too many blocks have refused to erase, and the drive has no room to write"
    }
  }
}

// It's unique, since purging an accidental copy of a drive would leave the data on the real one.
pub unique type Drive {
  pub readonly chip: Chip,
  pub readonly sector_count: Int,
  pub readonly spare_blocks: Int,

  // How many live pages have been copied from one block to another. It wraps after 2^63 of them, so
  // that a statistic can never stop a purge.
  pub readonly pages_moved: Int = 0,

  // A chain for each sector, whose items are pages.
  copies: Chains,

  // The pages that hold a sector's current version. Each is the head of its sector's chain.
  live: BitSet,

  pool: Pool,

  // Every write that has succeeded. An opened drive starts with one for each copy in its image.
  // Only proofs have this list, so it takes no memory.
  pub readonly writes: ProofOnly<List<Write>> = proof_only([]),
}
  claim @copies.chain_count() == @sector_count and @copies.item_count() == @page_count()
  claim @pool.block_count() == @chip.geometry.blocks
  claim @pool.pages_per_block == @chip.geometry.pages_per_block
  claim 0 <= @spare_blocks < @chip.geometry.blocks
  claim 1 <= @sector_count <= (@busy_limit() - open_blocks) * @pool.pages_per_block
  // A page is in a chain from when it's programmed until its block has really been erased.
  claim every page in 0..@page_count() { (@owner(page) != nothing) == @chip.is_programmed(page) }
  // Its bytes were written to that chain's sector, with the sensitivity that its whole block has.
  claim every page in 0..@page_count() {
    sensitivity = @pool.state(@block_at(page)).sensitivity
    @owner(page) == nothing or was_written(@writes, @owner(page), @chip.contents(page), sensitivity)
  }
  // A live page heads its chain.
  claim every page: Int {
    if @live.has(page) {
      @owner(page) != nothing and @copies.newest(@owner(page)) == page
    }
  }
  // What the pool says of each block is true of the chip.
  claim every block in 0..@chip.geometry.blocks {
    @live_count(block) == count_live(@live, @chip.geometry.start(block), @pool.pages_per_block)
  }
  claim every block in 0..@chip.geometry.blocks {
    (@stage(block) is :free) == (@chip.used(block) == 0)
      and (if @stage(block) is :open { @chip.used(block) < @pool.pages_per_block })
  }
  // Every page that the chip has copied is counted.
  claim @pages_moved == @chip.pages_copied
  // These cover a method that's added later, too.
  claim every pub method except [write] { @writes == old @writes }
  claim every pub method {
    @blames_fairly(old self) and if (old self).is_at_rest() { @is_at_rest() }
  }

// Makes a drive on a blank chip. A sector is the size of a page.
//
// The drive never runs out of room while no more than `spare_blocks` are stuck. Those and four more
// blocks aren't available for sectors.
pub fn Drive.new(geometry: Geometry, sector_count: Int, spare_blocks: Int = 2) -> Drive
    fails SetupError {
  claim succeeds
    == (geometry.is_possible()
      and spare_blocks >= 0
      and 1 <= sector_count <= (geometry.blocks - 4 - spare_blocks) * geometry.pages_per_block)
  claim if succeeds {
    result.chip.geometry == geometry
      and result.sector_count == sector_count
      and result.spare_blocks == spare_blocks
      and every block in 0..geometry.blocks { not result.chip.refuses(block) }
  }

  claim if succeeds {
    result.is_at_rest()
      and result.stuck_count() == 0
      and result.writes.size == 0
      and every sector in 0..sector_count { result.version(sector) is none }
  }

  if not geometry.is_possible() { fail :impossible_geometry }
  if spare_blocks < 0 { fail :negative_spare_blocks }

  most = most_sectors(geometry, spare_blocks)
  if not 1 <= sector_count <= most { fail :bad_sector_count(most) }

  live = BitSet.of_words(List.filled(geometry.pages().ceil_div(64), u64(0)))
  prove every page: Int { not live.has(page) }
  blank = Chip(geometry)
  prove every block in 0..geometry.blocks {
    count_live(live, geometry.start(block), geometry.pages_per_block) == 0
  } by {
    live_count_is_zero(live, geometry.start(block), geometry.pages_per_block)
  }

  Drive {
    chip: blank,
    sector_count,
    spare_blocks,
    copies: Chains(sector_count, geometry.pages()),
    live,
    pool: Pool(geometry.blocks, geometry.pages_per_block),
  }
}

fn most_sectors(geometry: Geometry, spare_blocks: Int) -> Int {
  require geometry.is_possible() and spare_blocks >= 0

  usable_blocks = geometry.blocks - working_blocks - open_blocks
  if usable_blocks > spare_blocks {
    (usable_blocks - spare_blocks) * geometry.pages_per_block
  } else {
    0
  }
}

// Returns none if the sector has never been written, or has been deleted since.
pub fn Drive.read(self, sector: Int) -> [u8]? fails DriveError {
  claim if @has_sector(sector) { succeeds and result == @version(sector) } else { fails }

  @check_sector(sector)
  @chip.page(try @current_page(sector))
}

// Replaces a sector's contents. Its earlier versions stay on the chip.
pub fn Drive.write(edit self, sector: Int, contents: [u8], sensitivity: Sensitivity)
    fails DriveError {
  // A valid write is only refused for lack of room, and only if more blocks are stuck than spare.
  claim if (old self).has_sector(sector) and contents.size == old @chip.geometry.page_size {
    succeeds or (fails :no_room and (@stuck_count() > @spare_blocks or not (old self).is_at_rest()))
  } else {
    fails and identical(self, old self)
  }

  claim if fails :no_room and (old self).is_at_rest() { @has_nothing_to_erase() }
  claim if fails { @has_same_data(old self) }
  claim if succeeds {
    @has_same_setup(old self)
      and @writes == old @writes + [Write { sector, contents, sensitivity }]
      and @version(sector) == contents
      and every other in 0..@sector_count {
        other == sector or @version(other) == (old self).version(other)
      }
  }

  @check_sector(sector)
  if contents.size != @chip.geometry.page_size { fail :wrong_size(@chip.geometry.page_size) }
  has_room = @make_room_to_write(sensitivity)
  proof stages_add_up(@pool.states())
  if not has_room { fail :no_room }

  @writes = proof_only(@writes + [Write { sector, contents, sensitivity }])
  @supersede(sector)
  _ = @append(sector, :contents(contents), sensitivity)
}

// Makes a sector read as none. As on any flash drive, its data stays on the chip.
pub fn Drive.delete(edit self, sector: Int) fails DriveError {
  claim fails == not (old self).has_sector(sector)
  claim @has_same_setup(old self)
  claim every other in 0..@sector_count {
    @version(other) == if other == sector { none } else { (old self).version(other) }
  }

  @check_sector(sector)
  @supersede(sector)
}

// Returns the pages that still hold a superseded copy of the sector, newest first.
pub fn Drive.stale_pages(self, sector: Int) -> List<Int> fails DriveError {
  claim fails == not @has_sector(sector)
  claim if succeeds {
    every page: Int {
      result.has(page) == (@owner(page) == sector and @is_stale(page))
    }
  }

  @check_sector(sector)
  @copies.items(sector).filter(page => not @live.has(page))
}

// Returns the blocks that refused their last erase, in order. They aren't written to.
pub fn Drive.stuck_blocks(self) -> List<Int> {
  claim result.size == @stuck_count()

  @pool.stuck_blocks()
}

// Returns the size of the mapping's tables. It depends on the setup, and not on the history.
pub fn Drive.tracking_bytes(self) -> Int {
  @copies.size_in_bytes() + 8 * @chip.geometry.pages().ceil_div(64) + @pool.size_in_bytes()
}

// Makes a block of the simulated chip refuse every erase from now on, or stop refusing. The mapping
// only finds out when it tries to erase that block.
pub fn Drive.set_erase_fault(edit self, block: Int, refuses: Bool) fails DriveError {
  claim fails == not 0 <= block < old @chip.geometry.blocks
  claim every other in 0..@chip.geometry.blocks {
    @chip.refuses(other) == if other == block { refuses } else { (old @chip).refuses(other) }
  }

  claim every sector in 0..@sector_count { @version(sector) == (old self).version(sector) }

  if not 0 <= block < @chip.geometry.blocks { fail :no_such_block(block) }
  @chip.set_erase_fault(block, refuses)
}

fn Drive.check_sector(self, sector: Int) fails DriveError {
  if not 0 <= sector < @sector_count { fail :no_such_sector(sector) }
}

fn Drive.current_page(self, sector: Int) -> Int? {
  require 0 <= sector < @sector_count

  page = try @copies.head(sector)
  if @live.has(page) { page } else { none }
}

// What a page is programmed with: a caller's bytes, or those of another page.
type Source = contents([u8]) | page(Int)

spec fn Drive.contents_of(self, source: Source) -> [u8] {
  match source {
    :contents(contents) => contents
    :page(page) => @chip.contents(page)
  }
}

// Programs a page, and makes it the current version of a sector that has none. Nothing else
// programs the chip, so no page can be left out of the chains.
inline fn Drive.append(edit self, sector: Int, source: Source, sensitivity: Sensitivity) -> Int {
  require 0 <= sector < @sector_count and @current_page(sector) is none
  proved require @room_for(sensitivity) > 0 or @pool.free_block_count() > 0
  proved require was_written(@writes, sector, @contents_of(source), sensitivity)
  proved require if source is :page(page) { 0 <= page < @page_count() }
  proved require if source is :contents(contents) { contents.size == @chip.geometry.page_size }

  claim @has_same_setup(old self) and @writes == old @writes
  claim 0 <= result < @page_count() and (old self).owner(result) == nothing
  claim @copies.only_moved(old @copies, result, sector)
  claim every page: Int { @live.has(page) == (page == result or (old @live).has(page)) }
  claim every other in 0..@sector_count {
    @version(other)
      == if other == sector { (old self).contents_of(source) } else { (old self).version(other) }
  }

  claim (old self).stage(@block_at(result)) is :free | :open
  claim @stage(@block_at(result)) is :open | :closed
  claim @pool.state(@block_at(result)).sensitivity == sensitivity
  claim if (old @pool).open_for(sensitivity) is some(open) { @block_at(result) == open }
  claim @pool.busy_count() == (old @pool).busy_count() + Int((old self).room_for(sensitivity) == 0)
  claim @pool.only_set(old @pool, @block_at(result), @pool.state(@block_at(result)))
  claim @chip.took_page(old @chip, @block_at(result), result, (old self).contents_of(source))

  claim @pool.free_block_count()
    == (old @pool).free_block_count() - Int((old self).room_for(sensitivity) == 0)
  claim @room_for(sensitivity) + 1
    == if (old self).room_for(sensitivity) == 0 {
      @pool.pages_per_block
    } else {
      (old self).room_for(sensitivity)
    }

  claim @has_no_new_waste(old self)

  block = @pool.destination(sensitivity)
  page = match source {
    :contents(contents) => @chip.program(block, contents)
    :page(original) => @chip.copy_page(original, block)
  }

  if source is :page(_) { @pages_moved +%= 1 }
  @copies.push(sector, page)
  @live.add(page)
  proof live_counts_follow(old @live, @live, page, @chip.geometry)
  @pool.add_live_page(block)
  if @chip.room(block) == 0 { @pool.close(block) }
  page
}

// Turns the sector's current version, if it has one, into a stale copy.
fn Drive.supersede(edit self, sector: Int) {
  spec newest = (old @copies).newest(sector)

  proved require @has_sector(sector)

  claim identical(self, Drive { ..old self, live: @live, pool: @pool })
  claim every page: Int {
    @live.has(page) == (page != newest and (old @live).has(page))
  }

  claim every other in 0..@sector_count {
    @version(other) == if other == sector { none } else { (old self).version(other) }
  }

  claim every block in 0..@chip.geometry.blocks {
    @stage(block) == (old self).stage(block)
      and @pool.state(block).sensitivity == (old @pool).state(block).sensitivity
      and @live_count(block)
        == (old self).live_count(block)
          - Int((old @live).has(newest) and @block_at(newest) == block)
  }

  claim @pool.has_same_room(old @pool)
  claim if (old @live).has(newest) {
    @pool.only_set(old @pool, @block_at(newest), @pool.state(@block_at(newest)))
  } else {
    identical(@pool, old @pool)
  }

  page = @current_page(sector) else return
  @live.remove(page)
  proof live_counts_follow(old @live, @live, page, @chip.geometry)
  @pool.remove_live_page(@chip.geometry.block_of(page))
}
