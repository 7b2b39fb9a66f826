import forgetflash { Drive, Geometry }

// Eight blocks of four pages, with four bytes in a page.
pub const small = Geometry { blocks: 8, pages_per_block: 4, page_size: 4 }

pub fn small_drive() -> Drive { Drive(small, 16) }

pub fn text_of(drive: Drive, sector: Int) -> Text? { (try drive.read(sector)).utf8_lossy() }

// Searches the raw chip, without any help from the mapping.
pub fn is_on_chip(drive: Drive, text: Str) -> Bool { drive.chip.bytes.contains(text) }
