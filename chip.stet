// A simulated NAND flash chip. A block's pages are programmed in order, and each only once, until
// the whole block is erased. Pages are numbered across the chip, so block 1 follows block 0.

const erased_byte: u8 = 0xff

// A link in a chain is 32 bits wide, and names either a page or a sector.
const max_pages = (1 << 31) - 1

// This is the size of the largest list.
const max_bytes = 1 << 48

pub data Geometry { blocks: Int, pages_per_block: Int, page_size: Int }

pub fn Geometry.is_possible(self) -> Bool {
  1 <= @blocks <= max_pages
    and 1 <= @pages_per_block <= max_pages / @blocks
    and 1 <= @page_size <= max_bytes / (@blocks * @pages_per_block)
}

pub fn Geometry.pages(self) -> Int {
  require 0 <= @blocks * @pages_per_block <= Int.max_value()

  claim result == @page_count()

  @blocks * @pages_per_block
}

pub fn Geometry.block_of(self, page: Int) -> Int {
  require @pages_per_block > 0

  claim result == @block_at(page)

  page / @pages_per_block
}

pub fn Geometry.first_page(self, block: Int) -> Int {
  require 0 <= block * @pages_per_block <= Int.max_value()

  claim result == @start(block)

  block * @pages_per_block
}

// These three are for claims. They're opaque, which keeps products out of most proofs.
pub spec fn Geometry.page_count(self) -> Int {
  opaque
  @blocks * @pages_per_block
}

pub spec fn Geometry.block_at(self, page: Int) -> Int {
  opaque
  if @pages_per_block > 0 { page / @pages_per_block } else { 0 }
}

pub spec fn Geometry.start(self, block: Int) -> Int {
  opaque
  block * @pages_per_block
}

// Every page is in one block, and a block is a run of pages.
pub spec fn Geometry.is_laid_out(self) -> Bool {
  1 <= @blocks <= @page_count() <= max_pages
    and 1 <= @pages_per_block <= @page_count()
    and (every block in 0..@blocks {
      0 <= @start(block) and @start(block) + @pages_per_block <= @page_count()
    })
    and (every page in 0..@page_count() { 0 <= @block_at(page) < @blocks })
    and (every page in 0..@page_count() {
      every block in 0..@blocks {
        (@block_at(page) == block) == (@start(block) <= page < @start(block) + @pages_per_block)
      }
    })
}

internal data BlockState { programmed: u32 = 0, refuses_erase: Bool = false }

pub type Chip {
  pub readonly geometry: Geometry,

  // Every byte on the chip, which is what someone who unsoldered it would find.
  pub readonly bytes: List<u8>,

  blocks: List<BlockState>,

  // How many pages have been copied, wrapping at 2^63. Only proofs have this, so it takes no
  // memory.
  pub readonly pages_copied: ProofOnly<Int> = proof_only(0),
}
  claim @geometry.is_possible() and @geometry.is_laid_out()
  claim @bytes.size == @geometry.page_count() * @geometry.page_size
  claim @blocks.size == @geometry.blocks
  claim every state in @blocks { state.programmed <= @geometry.pages_per_block }
  // A page holds nothing unless it has been programmed since its block was last erased.
  claim every page in 0..@geometry.page_count() {
    @is_programmed(page) or is_blank(@contents(page))
  }

// Returns the raw bytes of a page.
pub spec fn Chip.contents(self, page: Int) -> [u8] { page_in(@bytes, @geometry.page_size, page) }

spec fn page_in(bytes: [u8], size: Int, page: Int) -> [u8] {
  opaque
  start = page * size
  if 0 <= start <= start + size <= bytes.size { bytes[start..start + size] } else { [] }
}

pub spec fn is_blank(contents: [u8]) -> Bool {
  opaque
  every byte in contents { byte == 0xff }
}

// Returns how many of the block's pages are programmed.
pub spec fn Chip.used(self, block: Int) -> Int {
  if 0 <= block < @blocks.size { @blocks[block].programmed } else { 0 }
}

// Returns how many of the block's pages are blank.
internal spec fn Chip.room_at(self, block: Int) -> Int { @geometry.pages_per_block - @used(block) }

pub spec fn Chip.is_programmed(self, page: Int) -> Bool {
  block = @geometry.block_at(page)
  page < @geometry.start(block) + @used(block)
}

pub spec fn Chip.refuses(self, block: Int) -> Bool {
  0 <= block < @blocks.size and @blocks[block].refuses_erase
}

pub fn Chip.new(geometry: Geometry) -> Chip {
  require geometry.is_possible()

  claim result.geometry == geometry and result.pages_copied == 0
  claim every block in 0..geometry.blocks { result.used(block) == 0 and not result.refuses(block) }

  Chip {
    geometry,
    bytes: List.filled(geometry.pages() * geometry.page_size, erased_byte),
    blocks: List.filled(geometry.blocks, BlockState {}),
  }
}

// Returns none if a block has too many pages programmed, or a page that isn't programmed has data.
internal fn Chip.restore(
  geometry: Geometry,
  bytes: [u8],
  take blocks: List<BlockState>,
  pages_copied: Int,
) -> Chip? {
  require geometry.is_possible()
  require bytes.size == geometry.pages() * geometry.page_size and blocks.size == geometry.blocks

  claim if result is some(chip) {
    chip.geometry == geometry
      and chip.bytes == bytes
      and chip.pages_copied == pages_copied
      and every block, state in blocks {
        chip.used(block) == state.programmed and chip.refuses(block) == state.refuses_erase
      }
  }

  claim every saved: Chip {
    if saved.geometry == geometry
        and saved.bytes == bytes
        and every block, state in blocks { saved.used(block) == state.programmed } {
      result is not none
    }
  }

  if blocks.any(state => state.programmed > geometry.pages_per_block) { return none }
  for page in 0..geometry.pages() {
    invariant every passed in 0..page {
      home = geometry.block_at(passed)
      passed < geometry.start(home) + blocks[home].programmed
        or is_blank(page_in(bytes, geometry.page_size, passed))
    }

    block = geometry.block_of(page)
    if page < geometry.first_page(block) + blocks[block].programmed { continue }
    start = page * geometry.page_size
    if bytes[start..start + geometry.page_size].any(byte => byte != erased_byte) { return none }
  }

  Chip { geometry, bytes, blocks, pages_copied: proof_only(pages_copied) }
}

pub fn Chip.page(self, page: Int) -> [u8] {
  require 0 <= page < @geometry.blocks * @geometry.pages_per_block

  claim result == @contents(page)

  start = page * @geometry.page_size
  @bytes[start..start + @geometry.page_size]
}

internal fn Chip.programmed_pages(self, block: Int) -> Int {
  require 0 <= block < @geometry.blocks

  claim result == @used(block)

  @blocks[block].programmed
}

// Returns how many more pages the block can take before it has to be erased.
pub fn Chip.room(self, block: Int) -> Int {
  require 0 <= block < @geometry.blocks

  claim result == @geometry.pages_per_block - @used(block)

  @geometry.pages_per_block - @blocks[block].programmed
}

// Programs the block's next page, and returns that page's number.
pub fn Chip.program(edit self, block: Int, contents: [u8]) -> Int {
  require contents.size == @geometry.page_size
  require 0 <= block < @geometry.blocks and @room(block) > 0

  claim @only_page_was_set(old @bytes, result, contents)
  claim @took_page(old self, block, result, contents) and @pages_copied == old @pages_copied

  page = @use_next_page(block)
  start = page * @geometry.page_size
  @bytes[start..start + contents.size].copy_from(contents)
  page
}

// Programs the block's next page from another page, and returns the new page's number. The data
// stays inside the chip, so no buffer is left holding a copy.
pub fn Chip.copy_page(edit self, source: Int, block: Int) -> Int {
  require 0 <= source < @geometry.blocks * @geometry.pages_per_block
  require 0 <= block < @geometry.blocks and @room(block) > 0

  claim @only_page_was_set(old @bytes, result, (old self).contents(source))
  claim @took_page(old self, block, result, (old self).contents(source))
  claim @pages_copied == old @pages_copied +% 1

  page = @use_next_page(block)
  size = @geometry.page_size
  @bytes.copy_items(source * size, page * size, size)
  @pages_copied = proof_only(@pages_copied +% 1)
  page
}

spec fn Chip.only_page_was_set(self, before: [u8], page: Int, contents: [u8]) -> Bool {
  start = page * @geometry.page_size
  @bytes.size == before.size and every at, byte in @bytes {
    byte == if start <= at < start + contents.size { contents[at - start] } else { before[at] }
  }
}

// The page was the block's next one, and now has these contents. Nothing else has changed.
pub spec fn Chip.took_page(self, before: Chip, block: Int, page: Int, contents: [u8]) -> Bool {
  @geometry == before.geometry
    and page == @geometry.start(block) + before.used(block)
    and 0 <= page < @geometry.page_count()
    and @geometry.block_at(page) == block
    and (every other in 0..@geometry.blocks {
      @used(other) == before.used(other) + Int(other == block)
        and @refuses(other) == before.refuses(other)
    })
    and (every other in 0..@geometry.page_count() {
      @contents(other) == if other == page { contents } else { before.contents(other) }
    })
}

fn Chip.use_next_page(edit self, block: Int) -> Int {
  proved require 0 <= block < @geometry.blocks and @used(block) < @geometry.pages_per_block

  page = @geometry.first_page(block) + @blocks[block].programmed
  @blocks[block].programmed += 1
  page
}

// Returns false if the block refuses, in which case it keeps all that it held.
pub fn Chip.erase(edit self, block: Int) -> Bool {
  spec size = old (@geometry.pages_per_block * @geometry.page_size)

  require 0 <= block < @geometry.blocks

  claim result == not (old self).refuses(block)
  claim if not result { identical(self, old self) }
  claim @bytes.size == old @bytes.size
  claim every at, byte in @bytes {
    byte == if result and block * size <= at < (block + 1) * size { 0xff } else { (old @bytes)[at] }
  }

  claim @geometry == old @geometry and @pages_copied == old @pages_copied
  claim every other in 0..@geometry.blocks {
    @used(other) == (if result and other == block { 0 } else { (old self).used(other) })
      and @refuses(other) == (old self).refuses(other)
  }

  claim every page in 0..@geometry.page_count() {
    @geometry.block_at(page) == block or @contents(page) == (old self).contents(page)
  }

  if @blocks[block].refuses_erase { return false }
  block_size = @geometry.pages_per_block * @geometry.page_size
  start = block * block_size
  @bytes[start..start + block_size].fill(erased_byte)
  @blocks[block].programmed = 0
  true
}

internal fn Chip.has_erase_fault(self, block: Int) -> Bool {
  require 0 <= block < @geometry.blocks

  @blocks[block].refuses_erase
}

// Makes a block refuse every erase from now on, or stop refusing.
pub fn Chip.set_erase_fault(edit self, block: Int, refuses: Bool) {
  require 0 <= block < @geometry.blocks

  claim @geometry == old @geometry and @bytes == old @bytes and @pages_copied == old @pages_copied
  claim every other in 0..@geometry.blocks {
    @used(other) == (old self).used(other)
      and @refuses(other) == if other == block { refuses } else { (old self).refuses(other) }
  }

  @blocks[block].refuses_erase = refuses
}
