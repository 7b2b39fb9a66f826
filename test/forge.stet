// Writes images by the README's layout, so that tests can start from drives that are hard to reach.

import crc

import forgetflash { Geometry, Sensitivity }

pub table Stage | code: u8 {
  open          | 1
  closed        | 2
  stuck         | 4
}

pub data Page { sector: Int, is_current: Bool, contents: List<u8> }

// It lists only its programmed pages, and has at least one.
pub data Block { stage: Stage, sensitivity: Sensitivity, refuses: Bool, pages: List<Page> }

// Returns the image of a drive with no free block and no spares.
pub fn image_of(geometry: Geometry, sector_count: Int, blocks: [Block]) -> List<u8> {
  var image = copy "forgetflash\n".bytes
  for number in [1, geometry.blocks, geometry.pages_per_block] { image.put_be32(u32(number)) }
  image.put_be64(u64(geometry.page_size))
  image.put_be32(u32(sector_count))
  image.put_be32(0)
  image.put_be64(0)

  for block in blocks {
    for page in block.pages { image.extend(page.contents) }
    image.grow_by((geometry.pages_per_block - block.pages.size) * geometry.page_size, 0xff)
  }

  put_block_records(edit image, blocks)
  put_page_records(edit image, geometry, sector_count, blocks)
  image.put_be32(crc.crc32(0, image))
  image
}

fn put_block_records(edit image: List<u8>, blocks: [Block]) {
  var closed_so_far = Map<(Sensitivity, Int), u32>()
  for block in blocks {
    image.extend([block.stage.code, u8(Int(block.sensitivity)), u8(Int(block.refuses))])
    image.put_be32(u32(block.pages.size))
    if block.stage is :closed {
      rank = (block.sensitivity, block.pages.count(page => page.is_current))
      edit position = closed_so_far.get_or_insert(rank, 0)
      image.put_be32(position)
      position += 1
    } else {
      image.put_be32(0)
    }
  }
}

fn put_page_records(edit image: List<u8>, geometry: Geometry, sector_count: Int, blocks: [Block]) {
  var stale_copies = List.filled(sector_count, u32(0))
  for block in blocks {
    for page in block.pages { stale_copies[page.sector] += u32(Int(not page.is_current)) }
  }

  var stale_so_far = List.filled(sector_count, u32(0))
  for block in blocks {
    for page in block.pages {
      image.push(if page.is_current { 2 } else { 1 })
      image.put_be32(u32(page.sector))
      if page.is_current {
        image.put_be32(stale_copies[page.sector])
      } else {
        image.put_be32(stale_so_far[page.sector])
        stale_so_far[page.sector] += 1
      }
    }

    image.grow_by(9 * (geometry.pages_per_block - block.pages.size), 0)
  }
}
