import forgetflash { Drive, Geometry, Sensitivity }

// Eight blocks of four pages, with four bytes in a page.
pub const small = Geometry { blocks: 8, pages_per_block: 4, page_size: 4 }

// It has as many sectors as the chip can hold.
pub fn small_drive() -> Drive { Drive(small, 16, spare_blocks: 0) }

// Writes every sector in order, so that block 0 has the first few, and so on. They're sensitive,
// unless they're listed.
pub fn filled(take drive: Drive, ordinary: [Int] = []) -> Drive {
  for sector in 0..drive.sector_count {
    sensitivity: Sensitivity = if ordinary.has(sector) { :ordinary } else { :sensitive }
    drive.write(sector, label(sector, drive.chip.geometry.page_size), sensitivity)
  }

  drive
}

// Sector 7 is filled with "sector07" if a page has eight bytes, and with "a007" if it has four.
fn label(sector: Int, page_size: Int) -> Text {
  if page_size == 8 { "sector{sector.zero_pad(2)}" } else { "a{(sector % 1000).zero_pad(3)}" }
}

pub fn full_drive() -> Drive { filled(small_drive()) }

// Block 0 has sectors 0 to 3, and so on up to block 7. Four more are free, and the first few are
// faulty. The sectors are sensitive, unless they're listed.
pub fn drive_with_faults(faults: Int, ordinary: [Int] = []) -> Drive {
  var drive = filled(Drive(Geometry { ..small, blocks: 12 }, 32, spare_blocks: 0), ordinary)
  for block in 0..faults { drive.set_erase_fault(block, true) }
  drive
}

// Twelve blocks of four pages, with eight bytes in a page.
pub fn desk_drive(sectors: Int = 32, spare_blocks: Int = 0) -> Drive {
  Drive(Geometry { blocks: 12, pages_per_block: 4, page_size: 8 }, sectors, spare_blocks)
}

pub fn full_desk_drive() -> Drive { filled(desk_drive()) }

// Pages 0 and 2 hold the two drafts of sector 7, and page 1 holds sector 8.
pub fn drive_with_drafts(
  first: Str = "draft #1",
  second: Str = "draft #2",
  sectors: Int = 32,
) -> Drive {
  var drive = desk_drive(sectors)
  drive.write(7, first, :sensitive)
  drive.write(8, "expenses", :sensitive)
  drive.write(7, second, :sensitive)
  drive
}

pub fn reopen(edit drive: Drive) { drive = Drive.open(drive.save()) }

pub fn contents(drive: Drive) -> List<Text?> {
  List.filled_by(drive.sector_count, sector => text_of(drive, sector))
}

pub fn text_of(drive: Drive, sector: Int) -> Text? { (try drive.read(sector)).utf8_lossy() }

// Searches the raw chip, without any help from the mapping.
pub fn is_on_chip(drive: Drive, text: Str) -> Bool { drive.chip.bytes.contains(text) }

pub fn bytes_of_block(drive: Drive, block: Int) -> List<u8> {
  size = drive.chip.geometry.pages_per_block * drive.chip.geometry.page_size
  copy drive.chip.bytes[block * size..(block + 1) * size]
}

pub fn blank_blocks(drive: Drive) -> List<Int> {
  List
    .filled_by(drive.chip.geometry.blocks, block => block)
    .filter(block => bytes_of_block(drive, block).all(byte => byte == 0xff))
}
