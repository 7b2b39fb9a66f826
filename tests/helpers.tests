import forgetflash { Drive, Geometry }

// Eight blocks of four pages, with four bytes in a page.
pub const small = Geometry { blocks: 8, pages_per_block: 4, page_size: 4 }

// It has as many sectors as the chip can hold.
pub fn small_drive() -> Drive { Drive(small, 16, spare_blocks: 0) }

// Block 0 has sectors 0 to 3, block 1 has 4 to 7, and so on. Sector 7 holds "a007".
pub fn full_drive() -> Drive {
  var drive = small_drive()
  for sector in 0..16 { drive.write(sector, "a{sector.zero_pad(3)}", :sensitive) }
  drive
}

pub fn contents(drive: Drive) -> List<Text?> {
  List.filled_by(drive.sector_count, sector => text_of(drive, sector))
}

pub fn text_of(drive: Drive, sector: Int) -> Text? { (try drive.read(sector)).utf8_lossy() }

// Searches the raw chip, without any help from the mapping.
pub fn is_on_chip(drive: Drive, text: Str) -> Bool { drive.chip.bytes.contains(text) }
