// Compares a Drive with a plain version that keeps no chains. It stamps each write with its sector
// and a serial number, and finds copies by reading every page of the raw chip.

import random

import forgetflash { Drive, Geometry, Receipt, Sensitivity }

import ../test/forge
import ./drawing { Call, draw_calls, draw_drive, draw_sectors }
import ./helpers { reopen }

const stamp_size = 5

data Found { number: Int, block: Int, sector: Int, contents: List<u8> }

fn stamp(sector: Int, serial: Int, sensitivity: Sensitivity) -> List<u8> {
  concat([u16(sector).le_bytes(), u16(serial).le_bytes(), [u8(Int(sensitivity))]])
}

fn scan(drive: Drive) -> List<Found> {
  var copies = List<Found>()
  for page, contents in drive.chip.bytes.chunks(stamp_size).list() {
    if contents.all(byte => byte == 0xff) { continue }
    block = page / drive.chip.geometry.pages_per_block
    copies.push(Found { number: page, block, sector: contents.load_le16(0), contents })
  }

  copies
}

fn blocks_of(copies: [Found]) -> List<Int> {
  Set.of(copies.map(page => page.block)).keys().sorted()
}

type World {
  drive: Drive,
  current: Map<Int, List<u8>> = Map(),
  faulty: Set<Int> = Set(),
  serial: Int = 0,
}

fn World.block_count(self) -> Int { @drive.chip.geometry.blocks }

fn World.most_sectors(self) -> Int {
  (@block_count() - 4 - @drive.spare_blocks) * @drive.chip.geometry.pages_per_block
}

fn World.is_current(self, found: Found) -> Bool {
  @current.get(found.sector) is some(contents) and contents == found.contents
}

fn World.has_blank_block(self) -> Bool { blocks_of(scan(@drive)).size < @block_count() }

// Returns the blocks that are programmed, and hold no sector's current version.
fn World.dead_blocks(self, copies: [Found], stuck: [Int]) -> List<Int> {
  needed = blocks_of(copies.filter(page => @is_current(page) and not stuck.has(page.block)))
  blocks_of(copies).filter(block => not needed.has(block))
}

fn World.has_nothing_to_erase(self) -> Bool {
  @dead_blocks(scan(@drive), @drive.stuck_blocks()).all(block => @faulty.has(block))
}

// What the raw chip shows of a block that's programmed and isn't stuck.
data Usage { block: Int, kind: u8, live: Int, room: Int }

fn World.usages(self, copies: [Found], stuck: [Int]) -> List<Usage> {
  var usages = List<Usage>()
  for pages in copies.chunks_by(page => page.block) {
    if stuck.has(pages[0].block) { continue }
    usages.push(Usage {
      block: pages[0].block,
      kind: pages[0].contents[stamp_size - 1],
      live: pages.count(page => @is_current(page)),
      room: @drive.chip.geometry.pages_per_block - pages.size,
    })
  }

  usages
}

fn total_room(usages: [Usage], kind: u8) -> Int {
  usages.filter(usage => usage.kind == kind).sum(usage => usage.room)
}

// Returns the blank pages, added up, of those of these blocks that could take the block's pages.
fn room_beside(usage: Usage, usages: [Usage]) -> Int {
  total_room(usages.filter(other => other.block != usage.block), usage.kind)
}

fn blocks_that_fit(usages: [Usage]) -> List<Usage> {
  usages.filter(usage => usage.live <= room_beside(usage, usages))
}

fn World.write(edit self, sector: Int, sensitivity: Sensitivity) {
  @serial += 1
  contents = stamp(sector, @serial, sensitivity)
  had_blank_block = @has_blank_block()
  @drive.write(sector, contents, sensitivity) catch :no_room {
    expect @has_blank_block() or not had_blank_block
    expect @drive.stuck_blocks().size > @drive.spare_blocks and @has_nothing_to_erase()
    return
  }

  expect @has_blank_block()
  @current[sector] = contents
}

fn World.delete(edit self, sector: Int) {
  @drive.delete(sector)
  _ = @current.swap_remove(sector)
}

fn World.set_fault(edit self, block: Int, refuses: Bool) {
  @drive.set_erase_fault(block, refuses)
  if refuses { @faulty.add(block) } else { _ = @faulty.swap_remove(block) }
}

fn World.set_sector_count(edit self, count: Int) {
  most = @most_sectors()
  in_use = @current.keys().filter(sector => sector >= count).min()
  on_chip = scan(@drive).map(page => page.sector).filter(sector => sector >= count).min()
  saved = @drive.save()

  if not 1 <= count <= most {
    expect @drive.set_sector_count(count) fails :bad_sector_count(said) and said == most
  } else if in_use is some(lowest) {
    expect @drive.set_sector_count(count) fails :sector_in_use(said) and said == lowest
  } else if on_chip is some(lowest) {
    expect @drive.set_sector_count(count) fails :sector_needs_purge(said) and said == lowest
  } else {
    @drive.set_sector_count(count)

    // Of the whole image, only the number at offset 32 and the checksum may change.
    expect @drive.save()[..saved.size - 4]
      == concat([saved[..32], u32(count).be_bytes(), saved[36..saved.size - 4]])
    return
  }

  expect @drive.save() == saved
}

fn World.purge(edit self, sectors: [Int]) {
  before = scan(@drive)
  stuck_before = @drive.stuck_blocks()
  for sector in sectors { _ = @current.swap_remove(sector) }
  @check_purge(@drive.purge(sectors), sectors, before, stuck_before)
}

fn World.purge_history(edit self, sectors: [Int]) {
  before = scan(@drive)
  stuck_before = @drive.stuck_blocks()
  @check_purge(@drive.purge_history(sectors), sectors, before, stuck_before)
}

// Returns the copies of these sectors that a purge has to erase.
fn World.unwanted(self, copies: [Found], sectors: [Int], stuck: [Int]) -> List<Found> {
  copies.filter(
    page => sectors.has(page.sector) and (not @is_current(page) or stuck.has(page.block))
  )
}

fn World.check_purge(self, receipt: Receipt, sectors: [Int], before: [Found], stuck_before: [Int]) {
  unwanted = @unwanted(before, sectors, stuck_before)
  @check_receipt(receipt, unwanted, left: @unwanted(scan(@drive), sectors, @drive.stuck_blocks()))

  stuck_count = Set.of(stuck_before + @drive.stuck_blocks()).size
  if not receipt.stranded_blocks.is_empty() {
    expect stuck_count >= @drive.spare_blocks + 2
    @check_out_of_room()
  }

  // A purge may clean up after a refusal, once the spares are used up.
  if not receipt.refused_blocks.is_empty() and stuck_count >= @drive.spare_blocks { return }

  needed_room = not unwanted.is_empty() and blocks_of(before).size == @block_count()
  if not needed_room {
    @check_only_neighbors_moved(receipt, before, stuck_before, also_erased: [])
    return
  }

  // One that needs room erases the dead blocks. Only if none erases may it empty one that fits.
  erasable = @dead_blocks(before, stuck_before).filter(block => not @faulty.has(block))
  if erasable.is_empty() and not blocks_that_fit(@usages(before, stuck_before)).is_empty() {
    return
  }

  @check_only_neighbors_moved(receipt, before, stuck_before, also_erased: erasable)
}

fn World.check_receipt(self, receipt: Receipt, unwanted: [Found], left: [Found]) {
  expect receipt.is_success() == left.is_empty()
  expect receipt.copies_found == unwanted.size
  expect (receipt.refused_blocks + receipt.stranded_blocks).sorted() == blocks_of(left)
  expect receipt.refused_blocks.all(block => @faulty.has(block))
  expect receipt.erased_blocks
    == blocks_of(unwanted).filter(block => not blocks_of(left).has(block))
}

fn World.check_out_of_room(self) {
  expect not @has_blank_block() and @has_nothing_to_erase()
  expect blocks_that_fit(@usages(scan(@drive), @drive.stuck_blocks())).is_empty()
}

fn World.check_only_neighbors_moved(
  self,
  receipt: Receipt,
  before: [Found],
  stuck_before: [Int],
  also_erased: [Int],
) {
  emptied = receipt.erased_blocks + receipt.refused_blocks
  neighbors = before.count(
    page => emptied.has(page.block) and @is_current(page) and not stuck_before.has(page.block)
  )

  expect receipt.pages_moved == neighbors

  // Nothing else is erased or programmed.
  kept = before.filter(page => not (receipt.erased_blocks + also_erased).has(page.block))
  expect kept.all(page => @drive.chip.page(page.number) == page.contents)
  expect scan(@drive).size == kept.size + neighbors
}

fn World.check(self) {
  copies = scan(@drive)
  expect copies.all(page => page.sector < @drive.sector_count)
  for block in copies.chunks_by(page => page.block) {
    expect block.all(page => page.contents.last() == block[0].contents.last())
  }

  for sector in 0..@drive.sector_count {
    expect (@drive.read(sector) else []) == (@current.get(sector) else [])

    // The chain has every copy of the sector but one, which is the current version.
    stale = @drive.stale_pages(sector)
    held = copies.filter(page => page.sector == sector)
    unchained = held.filter(page => not stale.has(page.number))
    expect unchained.size == Int(@current.has(sector)) and unchained.all(page => @is_current(page))
    expect stale.size == held.size - unchained.size
  }
}

// A generated call can have any numbers, so they count round the drive's sectors or blocks.
fn World.perform(edit self, call: Call) {
  count = @drive.sector_count
  match call {
    :write(sector, sensitivity) => @write(sector.floor_mod(count), sensitivity)
    :delete(sector) => @delete(sector.floor_mod(count))
    :purge(sectors) => @purge(sectors.map(sector => sector.floor_mod(count)))
    :purge_history(sectors) => @purge_history(sectors.map(sector => sector.floor_mod(count)))
    :set_fault(block, refuses) => @set_fault(block.floor_mod(@block_count()), refuses)
    :reopen => reopen(edit @drive)
  }
}

test "a small full drive agrees with a scan of its chip" (calls: List<Call>) {
  geometry = Geometry { blocks: 7, pages_per_block: 2, page_size: stamp_size }
  var world = World { drive: Drive(geometry, 6, spare_blocks: 0) }
  for sector in 0..6 { world.write(sector, :sensitive) }
  for call in calls {
    world.perform(call)
    world.check()
  }
}

// Generated lists are short, so this takes long runs, on chips of many shapes.
test "a drive agrees with a scan of its chip through a long life" (seed: u32) {
  set_time_limit(120s)
  var rng = random.new(seed)
  drive = draw_drive(edit rng, most_usable_blocks: 6, full_rate: 0.5, page_size: stamp_size)
  var world = World { drive }
  for call in draw_calls(edit rng, world.drive) {
    world.perform(call)
    world.check()
  }
}

test "a drive that grows and shrinks agrees with a scan of its chip" (seed: u32) {
  set_time_limit(120s)
  var rng = random.new(seed)
  drive = draw_drive(edit rng, most_usable_blocks: 6, full_rate: 0.0, page_size: stamp_size)
  fault_rate = [0.0, 0.15, 0.5][rng.below(3)]

  var world = World { drive }
  for _ in 0..300 {
    sector = rng.below(world.drive.sector_count)
    highest = List.filled_by(world.drive.sector_count - sector, n => sector + n)
    match rng.below(30) {
      0 | 1 => world.set_sector_count(rng.between(-1, world.most_sectors() + 1))
      2 => {
        for dropped in highest { world.delete(dropped) }
        world.set_sector_count(sector)
      }
      3 => {
        world.purge(highest)
        world.set_sector_count(sector)
      }
      4 => world.purge_history([sector])
      5 => reopen(edit world.drive)
      6 | 7 => world.set_fault(rng.below(world.block_count()), rng.chance(fault_rate))
      else => world.write(sector, if rng.chance(0.4) { :sensitive } else { :ordinary })
    }

    world.check()
  }
}

// Returns a full drive with no blank block, in which most of the sectors have then been deleted.
// A few drives outlast the purges that should wear them out.
fn worn_world(edit rng: random.Rng) -> World {
  blocks = rng.between(12, 20)
  pages_per_block = rng.between(3, 8)
  sectors = (blocks - 4) * pages_per_block - rng.below(pages_per_block)
  ordinary_rate = [0.0, 0.5][rng.below(2)]

  geometry = Geometry { blocks, pages_per_block, page_size: stamp_size }
  var world = World { drive: Drive(geometry, sectors, spare_blocks: 0) }
  for sector in 0..sectors {
    world.write(sector, if rng.chance(ordinary_rate) { :ordinary } else { :sensitive })
  }

  for block in 0..blocks - 5 {
    if not world.has_blank_block() { break }
    world.set_fault(block, true)
    world.purge([scan(world.drive).first_where(page => page.block == block)?.sector else 0])
  }

  for usage in world.usages(scan(world.drive), world.drive.stuck_blocks()) {
    pages = scan(world.drive).filter(page => page.block == usage.block and world.is_current(page))
    for page in pages.first_items(rng.below(max(pages.size, 1))) { world.delete(page.sector) }
    if rng.chance(0.25) { world.set_fault(usage.block, true) }
  }

  world
}

test "a drive with no blank block agrees with a scan of its chip" (seed: u32) {
  set_time_limit(120s)
  var rng = random.new(seed)
  var world = worn_world(edit rng)
  for _ in 0..6 {
    sectors = draw_sectors(edit rng, world.drive, most: 4)
    if rng.chance(0.5) { world.purge(sectors) } else { world.purge_history(sectors) }
    world.check()
    if rng.chance(0.5) { reopen(edit world.drive) }
  }
}

test "purging the history finishes any failed purge, and keeps what was written since" (seed: u32) {
  set_time_limit(120s)
  var rng = random.new(seed)
  var world = worn_world(edit rng)
  sectors = draw_sectors(edit rng, world.drive, most: 4)
  if rng.chance(0.5) { world.purge(sectors) } else { world.purge_history(sectors) }

  // The new work comes before or after the faults clear, and a worn drive may refuse it.
  world.write(sectors[0], :sensitive)
  for block in 0..world.block_count() { world.set_fault(block, false) }
  for sector in sectors {
    if rng.chance(0.5) { world.write(sector, :sensitive) }
  }

  world.purge_history(sectors)
  world.check()
  expect scan(world.drive).all(page => not sectors.has(page.sector) or world.is_current(page))
}

test "a purge with no room empties the cheapest blocks that fit, until one erases" (seed: u32) {
  set_time_limit(120s)
  var rng = random.new(seed)
  var world = worn_world(edit rng)
  copies = scan(world.drive)
  stuck_before = world.drive.stuck_blocks()
  usages = world.usages(copies, stuck_before)
  if world.has_blank_block() or usages.any(usage => usage.live == 0) { return }

  // The sector's only copy is in the fullest of the blocks that have no room.
  target = usages.filter(usage => usage.room == 0).max_by(usage => usage.live) else return
  sector = copies.first_where(page => {
    page.block == target.block
      and world.is_current(page)
      and copies.count(other => other.sector == page.sector) == 1
  })?.sector else return

  world.set_fault(target.block, false)
  moved_before = world.drive.pages_moved
  world.purge([sector])
  world.check()

  // A tie may go either way, so tied blocks are taken in the order that the drive took them.
  stuck = world.drive.stuck_blocks()
  changed = blocks_of(copies.filter(page => world.drive.chip.page(page.number) != page.contents))
  others = usages
    .filter(usage => usage.room == 0 and usage.block != target.block)
    .sorted_by(usage => (usage.live, not stuck.has(usage.block), not changed.has(usage.block)))

  var room = [total_room(usages, 0), total_room(usages, 1)]
  var has_room = target.live - 1 <= room[target.kind], moves = 0
  var erased = List<Int>(), refused = List<Int>()
  for other in others {
    if has_room or other.live > room[other.kind] { continue }
    room[other.kind] -= other.live
    moves += other.live
    has_room = not world.faulty.has(other.block)
    if has_room { erased.push(other.block) } else { refused.push(other.block) }
  }

  if has_room {
    moves += target.live - 1
    erased.push(target.block)
  }

  expect changed == erased.sorted() and stuck == (stuck_before + refused).sorted()
  expect world.drive.pages_moved - moved_before == moves
}

// Returns a drive with no blank block, whose blank pages are scattered. Every block that isn't
// stuck has a live page.
fn forged_world(edit rng: random.Rng, fault_rate: F64) -> World {
  size = rng.between(2, 8)
  geometry = Geometry { blocks: rng.between(7, 16), pages_per_block: size, page_size: stamp_size }
  sectors = (geometry.blocks - 4) * size
  ordinary_rate = [0.0, 0.5][rng.below(2)]
  room_rate = [0.2, 0.4, 0.8][rng.below(3)]

  var blocks = List<forge.Block>(), current = Map<Int, List<u8>>(), serial = 0
  for number in 0..geometry.blocks {
    sensitivity: Sensitivity = if rng.chance(ordinary_rate) { :ordinary } else { :sensitive }
    room = if rng.chance(room_rate) { rng.between(1, size / 2) } else { 0 }
    live = if number < 4 { 0 } else { rng.between(1, size - room) }
    pages = List.filled_by(size - room, n => {
      sector = if n < live { current.size } else { rng.below(sectors) }
      serial += 1
      contents = stamp(sector, serial, sensitivity)
      if n < live { current[sector] = contents }
      forge.Page { sector, is_current: n < live, contents }
    })

    may_open = room > 0 and not blocks.any(b => b.stage is :open and b.sensitivity == sensitivity)
    stage: forge.Stage = if live == 0 {
      :stuck
    } else if may_open and rng.chance(0.5) {
      :open
    } else {
      :closed
    }

    refuses = live == 0 or rng.chance(fault_rate)
    blocks.push(forge.Block { stage, sensitivity, refuses, pages })
  }

  faulty = Set.of(List.filled_by(blocks.size, block => block).filter(at => blocks[at].refuses))
  World { drive: Drive.open(forge.image_of(geometry, sectors, blocks)), current, faulty, serial }
}

test "a drive whose blank pages are scattered agrees with a scan of its chip" (seed: u32) {
  set_time_limit(120s)
  var rng = random.new(seed)
  var world = forged_world(edit rng, fault_rate: [0.2, 0.6, 0.9][rng.below(3)])
  for _ in 0..6 {
    sectors = draw_sectors(edit rng, world.drive, most: 6)
    if rng.chance(0.5) { world.purge(sectors) } else { world.purge_history(sectors) }
    world.check()
    if rng.chance(0.3) { world.write(sectors[0], :sensitive) }
    if rng.chance(0.3) { world.set_fault(rng.below(world.block_count()), false) }

    if rng.chance(0.5) { reopen(edit world.drive) }
  }
}

test "a purge starts from its own block if one fits, and else from the emptiest" (seed: u32) {
  set_time_limit(120s)
  var rng = random.new(seed)
  var world = forged_world(edit rng, fault_rate: 0.0)
  copies = scan(world.drive)
  stuck = world.drive.stuck_blocks()
  sectors = draw_sectors(edit rng, world.drive, most: 3)

  // Nothing refuses but the stuck blocks, so one freed block is all that the purge needs.
  affected = blocks_of(world.unwanted(copies, sectors, stuck))
  if affected.any(block => stuck.has(block)) { return }

  usages = world.usages(copies, stuck)
  own = usages.filter(usage => affected.has(usage.block))
  others = usages.filter(usage => not affected.has(usage.block))
  fitting = blocks_that_fit(usages).filter(_ => not own.is_empty())
  own_fitting = fitting.filter(usage => affected.has(usage.block))

  // The pages that don't fit in a block that stays have to move twice.
  own_moving_once = own_fitting.filter(usage => usage.live <= room_beside(usage, others))
  allowed = [own_moving_once, own_fitting].first_where(list => not list.is_empty()) else fitting
  starts = allowed.filter(usage => allowed.all(other => usage.live <= other.live))
  moves = starts.map(start => {
    twice = max(start.live - room_beside(start, others), 0)
    own.sum(usage => usage.live) + twice + if own_fitting.is_empty() { start.live } else { 0 }
  })

  world.purge_history(sectors)
  world.check()
  expect if starts.is_empty() {
    world.drive.pages_moved == 0
  } else {
    moves.has(world.drive.pages_moved)
  }

  changed = blocks_of(copies.filter(page => world.drive.chip.page(page.number) != page.contents))
  freed = changed.filter(block => not affected.has(block))
  expect freed.size <= 1 and freed.all(block => starts.any(start => start.block == block))
}
