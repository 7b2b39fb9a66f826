// Changes how many sectors a drive has. That only adds or drops empty chains.

part of forgetflash

// The first holds the most sectors that the chip can, and the others the sector that's in the way.
pub type ResizeError = bad_sector_count(Int) | sector_in_use(Int) | sector_needs_purge(Int)

ResizeError is Shown {
  fn text(self) -> Text {
    match self {
      :bad_sector_count(most) => SetupError.bad_sector_count(most).text()
      :sector_in_use(sector) => "shrinking would drop sector {sector}, which is in use"
      :sector_needs_purge(sector) =>
        "shrinking would drop sector {sector}, which still has copies on the chip: purge it first"
    }
  }
}

// Adds sectors at the end, or drops the highest ones. It moves and erases nothing, so a sector can
// only be dropped if it has no copy on the chip. If the change is refused, nothing is changed.
pub fn Drive.set_sector_count(edit self, sector_count: Int) fails ResizeError {
  spec limit = old ((@chip.geometry.blocks - 4 - @spare_blocks) * @chip.geometry.pages_per_block)

  // Any number that a new drive would accept will do, unless a page would be left with no sector.
  claim succeeds
    == (1 <= sector_count <= limit
      and every page in 0..@page_count() { (old self).owner(page) < sector_count })
  claim if succeeds { @sector_count == sector_count }
  claim if fails or sector_count == old @sector_count { identical(self, old self) }

  // It's only bookkeeping, and every copy of every sector is still tracked.
  claim identical(self, Drive { ..old self, sector_count: @sector_count, copies: @copies })
  claim @copies.has_same_items(old @copies)

  // A sector that's kept reads as before, and one that's added reads as none and has no copies.
  claim every sector in 0..@sector_count {
    if (old self).has_sector(sector) {
      @version(sector) == (old self).version(sector)
    } else {
      @version(sector) is none and every page in 0..@page_count() { @owner(page) != sector }
    }
  }

  // A dropped sector held no document, and nothing that was written to it is on the raw chip.
  claim every sector in @sector_count..old @sector_count {
    (old self).version(sector) is none
      and every page in 0..@page_count() { @is_innocent(page, [sector]) }
  } by {
    others_are_innocent(self, [sector])
  }

  // A refusal gives the limit, or else the lowest sector that's in use, or else that has a copy.
  claim if not 1 <= sector_count <= limit {
    fails :bad_sector_count(most) and most == limit
  } else if any sector in sector_count..old @sector_count {
    (old self).version(sector) is not none
  } {
    fails :sector_in_use(lowest)
      and sector_count <= lowest
      and @version(lowest) is not none
      and every sector in sector_count..lowest { @version(sector) is none }
  } else {
    succeeds
      or (fails :sector_needs_purge(lowest)
        and sector_count <= lowest
        and (any page in 0..@page_count() { @owner(page) == lowest })
        and every page in 0..@page_count() { not sector_count <= @owner(page) < lowest })
  }

  most = most_sectors(@chip.geometry, @spare_blocks)
  if not 1 <= sector_count <= most { fail :bad_sector_count(most) }
  if sector_count == @sector_count { return }

  for sector in sector_count..@sector_count {
    if @current_page(sector) is not none { fail :sector_in_use(sector) }
  }

  // A deleted sector reads as none, but without its chain no purge could ever find its copies.
  for sector in sector_count..@sector_count {
    if @copies.head(sector) is not none { fail :sector_needs_purge(sector) }
  }

  @copies.set_chain_count(sector_count)
  @sector_count = sector_count
}
