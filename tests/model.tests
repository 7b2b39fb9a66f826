// A plain version of a Drive that keeps no chains, for tests to compare one with. It stamps each
// write with its sector and a serial number, and finds copies by reading every page of the raw
// chip.

import forgetflash { Drive, Receipt, Sensitivity }

import ./drawing { Call }
import ./helpers { reopen }

pub const stamp_size = 5

pub data Found { number: Int, block: Int, sector: Int, contents: List<u8> }

pub fn stamp(sector: Int, serial: Int, sensitivity: Sensitivity) -> List<u8> {
  concat([u16(sector).le_bytes(), u16(serial).le_bytes(), [u8(Int(sensitivity))]])
}

pub fn scan(drive: Drive) -> List<Found> {
  var copies = List<Found>()
  for page, contents in drive.chip.bytes.chunks(stamp_size).list() {
    if contents.all(byte => byte == 0xff) { continue }
    block = page / drive.chip.geometry.pages_per_block
    copies.push(Found { number: page, block, sector: contents.load_le16(0), contents })
  }

  copies
}

pub fn blocks_of(copies: [Found]) -> List<Int> {
  Set.of(copies.map(page => page.block)).keys().sorted()
}

pub data World {
  drive: Drive,
  current: Map<Int, List<u8>> = Map(),
  faulty: Set<Int> = Set(),
  serial: Int = 0,
}

pub fn World.block_count(self) -> Int { @drive.chip.geometry.blocks }

pub fn World.most_sectors(self) -> Int {
  (@block_count() - 4 - @drive.spare_blocks) * @drive.chip.geometry.pages_per_block
}

pub fn World.is_current(self, found: Found) -> Bool {
  @current.get(found.sector) is some(contents) and contents == found.contents
}

pub fn World.has_blank_block(self) -> Bool { blocks_of(scan(@drive)).size < @block_count() }

// Returns the blocks that are programmed, and hold no sector's current version.
fn World.dead_blocks(self, copies: [Found], stuck: [Int]) -> List<Int> {
  needed = blocks_of(copies.filter(page => @is_current(page) and not stuck.has(page.block)))
  blocks_of(copies).filter(block => not needed.has(block))
}

fn World.has_nothing_to_erase(self) -> Bool {
  @dead_blocks(scan(@drive), @drive.stuck_blocks()).all(block => @faulty.has(block))
}

// What the raw chip shows of a block that's programmed and isn't stuck.
pub data Usage { block: Int, kind: u8, live: Int, room: Int }

pub fn World.usages(self, copies: [Found], stuck: [Int]) -> List<Usage> {
  var usages = List<Usage>()
  for pages in copies.chunks_by(page => page.block) {
    if stuck.has(pages[0].block) { continue }
    usages.push(Usage {
      block: pages[0].block,
      kind: pages[0].contents[stamp_size - 1],
      live: pages.count(page => @is_current(page)),
      room: @drive.chip.geometry.pages_per_block - pages.size,
    })
  }

  usages
}

pub fn total_room(usages: [Usage], kind: u8) -> Int {
  usages.filter(usage => usage.kind == kind).sum(usage => usage.room)
}

// Returns the blank pages, added up, of those of these blocks that could take the block's pages.
pub fn room_beside(usage: Usage, usages: [Usage]) -> Int {
  total_room(usages.filter(other => other.block != usage.block), usage.kind)
}

pub fn blocks_that_fit(usages: [Usage]) -> List<Usage> {
  usages.filter(usage => usage.live <= room_beside(usage, usages))
}

// A generated call can have any numbers, so they count round the drive's sectors or blocks.
pub fn World.perform(edit self, call: Call) {
  count = @drive.sector_count
  match call {
    :write(sector, sensitivity) => @write(sector.floor_mod(count), sensitivity)
    :delete(sector) => @delete(sector.floor_mod(count))
    :purge(sectors) => @purge(sectors.map(sector => sector.floor_mod(count)))
    :purge_history(sectors) => @purge_history(sectors.map(sector => sector.floor_mod(count)))
    :set_fault(block, refuses) => @set_fault(block.floor_mod(@block_count()), refuses)
    :reopen => reopen(edit @drive)
  }
}

pub fn World.write(edit self, sector: Int, sensitivity: Sensitivity) {
  @serial += 1
  contents = stamp(sector, @serial, sensitivity)
  had_blank_block = @has_blank_block()
  @drive.write(sector, contents, sensitivity) catch :no_room {
    expect @has_blank_block() or not had_blank_block
    expect @drive.stuck_blocks().size > @drive.spare_blocks and @has_nothing_to_erase()
    return
  }

  expect @has_blank_block()
  @current[sector] = contents
}

pub fn World.delete(edit self, sector: Int) {
  @drive.delete(sector)
  _ = @current.swap_remove(sector)
}

pub fn World.set_fault(edit self, block: Int, refuses: Bool) {
  @drive.set_erase_fault(block, refuses)
  if refuses { @faulty.add(block) } else { _ = @faulty.swap_remove(block) }
}

pub fn World.set_sector_count(edit self, count: Int) {
  most = @most_sectors()
  in_use = @current.keys().filter(sector => sector >= count).min()
  on_chip = scan(@drive).map(page => page.sector).filter(sector => sector >= count).min()
  saved = @drive.save()

  if not 1 <= count <= most {
    expect @drive.set_sector_count(count) fails :bad_sector_count(said) and said == most
  } else if in_use is some(lowest) {
    expect @drive.set_sector_count(count) fails :sector_in_use(said) and said == lowest
  } else if on_chip is some(lowest) {
    expect @drive.set_sector_count(count) fails :sector_needs_purge(said) and said == lowest
  } else {
    @drive.set_sector_count(count)

    // Of the whole image, only the number at offset 32 and the checksum may change.
    expect @drive.save()[..saved.size - 4]
      == concat([saved[..32], u32(count).be_bytes(), saved[36..saved.size - 4]])
    return
  }

  expect @drive.save() == saved
}

pub fn World.purge(edit self, sectors: [Int]) {
  before = scan(@drive)
  stuck_before = @drive.stuck_blocks()
  for sector in sectors { _ = @current.swap_remove(sector) }
  @check_purge(@drive.purge(sectors), sectors, before, stuck_before)
}

pub fn World.purge_history(edit self, sectors: [Int]) {
  before = scan(@drive)
  stuck_before = @drive.stuck_blocks()
  @check_purge(@drive.purge_history(sectors), sectors, before, stuck_before)
}

// Returns the copies of these sectors that a purge has to erase.
pub fn World.unwanted(self, copies: [Found], sectors: [Int], stuck: [Int]) -> List<Found> {
  copies.filter(
    page => sectors.has(page.sector) and (not @is_current(page) or stuck.has(page.block))
  )
}

fn World.check_purge(self, receipt: Receipt, sectors: [Int], before: [Found], stuck_before: [Int]) {
  unwanted = @unwanted(before, sectors, stuck_before)
  @check_receipt(receipt, unwanted, left: @unwanted(scan(@drive), sectors, @drive.stuck_blocks()))

  stuck_count = Set.of(stuck_before + @drive.stuck_blocks()).size
  if not receipt.stranded_blocks.is_empty() {
    expect stuck_count >= @drive.spare_blocks + 2
    @check_out_of_room()
  }

  // A purge may clean up after a refusal, once the spares are used up.
  if not receipt.refused_blocks.is_empty() and stuck_count >= @drive.spare_blocks { return }

  needed_room = not unwanted.is_empty() and blocks_of(before).size == @block_count()
  if not needed_room {
    @check_only_neighbors_moved(receipt, before, stuck_before, also_erased: [])
    return
  }

  // One that needs room erases the dead blocks. Only if none erases may it empty one that fits.
  erasable = @dead_blocks(before, stuck_before).filter(block => not @faulty.has(block))
  if erasable.is_empty() and not blocks_that_fit(@usages(before, stuck_before)).is_empty() {
    return
  }

  @check_only_neighbors_moved(receipt, before, stuck_before, also_erased: erasable)
}

fn World.check_receipt(self, receipt: Receipt, unwanted: [Found], left: [Found]) {
  expect receipt.is_success() == left.is_empty()
  expect receipt.copies_found == unwanted.size
  expect (receipt.refused_blocks + receipt.stranded_blocks).sorted() == blocks_of(left)
  expect receipt.refused_blocks.all(block => @faulty.has(block))
  expect receipt.erased_blocks
    == blocks_of(unwanted).filter(block => not blocks_of(left).has(block))
}

fn World.check_out_of_room(self) {
  expect not @has_blank_block() and @has_nothing_to_erase()
  expect blocks_that_fit(@usages(scan(@drive), @drive.stuck_blocks())).is_empty()
}

fn World.check_only_neighbors_moved(
  self,
  receipt: Receipt,
  before: [Found],
  stuck_before: [Int],
  also_erased: [Int],
) {
  emptied = receipt.erased_blocks + receipt.refused_blocks
  neighbors = before.count(
    page => emptied.has(page.block) and @is_current(page) and not stuck_before.has(page.block)
  )

  expect receipt.pages_moved == neighbors

  // Nothing else is erased or programmed.
  kept = before.filter(page => not (receipt.erased_blocks + also_erased).has(page.block))
  expect kept.all(page => @drive.chip.page(page.number) == page.contents)
  expect scan(@drive).size == kept.size + neighbors
}

pub fn World.check(self) {
  copies = scan(@drive)
  expect copies.all(page => page.sector < @drive.sector_count)
  for block in copies.chunks_by(page => page.block) {
    expect block.all(page => page.contents.last() == block[0].contents.last())
  }

  for sector in 0..@drive.sector_count {
    expect (@drive.read(sector) else []) == (@current.get(sector) else [])

    // The chain has every copy of the sector but one, which is the current version.
    stale = @drive.stale_pages(sector)
    held = copies.filter(page => page.sector == sector)
    unchained = held.filter(page => not stale.has(page.number))
    expect unchained.size == Int(@current.has(sector)) and unchained.all(page => @is_current(page))
    expect stale.size == held.size - unchained.size
  }
}
