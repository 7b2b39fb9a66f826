// A simulated NAND flash chip. A block's pages are programmed in order, and each only once, until
// the whole block is erased. Pages are numbered across the chip, so block 1 follows block 0.

const erased_byte: u8 = 0xff

// A link in a chain is 32 bits wide, and names either a page or a sector.
const max_pages = (1 << 31) - 1

// This is the size of the largest list.
const max_bytes = 1 << 48

pub data Geometry { blocks: Int, pages_per_block: Int, page_size: Int }

pub fn Geometry.is_possible(self) -> Bool {
  1 <= @blocks <= max_pages
    and 1 <= @pages_per_block <= max_pages / @blocks
    and 1 <= @page_size <= max_bytes / (@blocks * @pages_per_block)
}

pub fn Geometry.pages(self) -> Int { @blocks * @pages_per_block }

pub fn Geometry.block_of(self, page: Int) -> Int { page / @pages_per_block }

pub fn Geometry.first_page(self, block: Int) -> Int { block * @pages_per_block }

type BlockState { programmed: u32 = 0, refuses_erase: Bool = false }

pub type Chip {
  pub readonly geometry: Geometry,

  // Every byte on the chip, which is what someone who unsoldered it would find.
  pub readonly bytes: List<u8>,

  blocks: List<BlockState>,
}

pub fn Chip.new(geometry: Geometry) -> Chip {
  require geometry.is_possible()

  Chip {
    geometry,
    bytes: List.filled(geometry.pages() * geometry.page_size, erased_byte),
    blocks: List.filled(geometry.blocks, BlockState {}),
  }
}

pub fn Chip.page(self, page: Int) -> [u8] {
  require 0 <= page < @geometry.pages()

  start = page * @geometry.page_size
  @bytes[start..start + @geometry.page_size]
}

// Returns how many more pages the block can take before it has to be erased.
pub fn Chip.room(self, block: Int) -> Int { @geometry.pages_per_block - @blocks[block].programmed }

// Programs the block's next page, and returns that page's number.
pub fn Chip.program(edit self, block: Int, contents: [u8]) -> Int {
  require contents.size == @geometry.page_size

  claim @only_page_was_set(old @bytes, result, contents)

  page = @use_next_page(block)
  start = page * @geometry.page_size
  @bytes[start..start + contents.size].copy_from(contents)
  page
}

// Programs the block's next page from another page, and returns the new page's number. The data
// stays inside the chip, so no buffer is left holding a copy.
pub fn Chip.copy_page(edit self, source: Int, block: Int) -> Int {
  require 0 <= source < @geometry.pages()

  claim @only_page_was_set(old @bytes, result, (old self).page(source))

  page = @use_next_page(block)
  size = @geometry.page_size
  @bytes.copy_items(source * size, page * size, size)
  page
}

spec fn Chip.only_page_was_set(self, before: [u8], page: Int, contents: [u8]) -> Bool {
  start = page * @geometry.page_size
  @bytes.size == before.size and every at, byte in @bytes {
    byte == if start <= at < start + contents.size { contents[at - start] } else { before[at] }
  }
}

fn Chip.use_next_page(edit self, block: Int) -> Int {
  require @room(block) > 0

  page = @geometry.first_page(block) + @blocks[block].programmed
  @blocks[block].programmed += 1
  page
}

// Returns false if the block refuses, in which case it keeps all that it held.
pub fn Chip.erase(edit self, block: Int) -> Bool {
  spec size = old (@geometry.pages_per_block * @geometry.page_size)

  claim result == not (old @blocks)[block].refuses_erase
  claim if not result { identical(self, old self) }
  claim @bytes.size == old @bytes.size
  claim every at, byte in @bytes {
    byte == if result and block * size <= at < (block + 1) * size { 0xff } else { (old @bytes)[at] }
  }

  if @blocks[block].refuses_erase { return false }
  block_size = @geometry.pages_per_block * @geometry.page_size
  start = block * block_size
  @bytes[start..start + block_size].fill(erased_byte)
  @blocks[block].programmed = 0
  true
}

// Makes a block refuse every erase from now on, or stop refusing.
pub fn Chip.set_erase_fault(edit self, block: Int, refuses: Bool) {
  @blocks[block].refuses_erase = refuses
}
