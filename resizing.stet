// Changes how many sectors a drive has. That only adds or drops empty chains.

part of forgetflash

// The first holds the most sectors that the chip can, and the others the sector that's in the way.
pub type ResizeError = bad_sector_count(Int) | sector_in_use(Int) | sector_needs_purge(Int)

ResizeError is Shown {
  fn text(self) -> Text {
    match self {
      :bad_sector_count(most) => SetupError.bad_sector_count(most).text()
      :sector_in_use(sector) => "shrinking would drop sector {sector}, which is in use"
      :sector_needs_purge(sector) =>
        "shrinking would drop sector {sector}, which still has copies on the chip: purge it first"
    }
  }
}

// Adds sectors at the end, or drops the highest ones. It moves and erases nothing, so a sector can
// only be dropped if it has no copy on the chip. If the change is refused, nothing is changed.
pub fn Drive.set_sector_count(edit self, sector_count: Int) fails ResizeError {
  most = most_sectors(@chip.geometry, @spare_blocks)
  if not 1 <= sector_count <= most { fail :bad_sector_count(most) }
  if sector_count == @sector_count { return }

  for sector in sector_count..@sector_count {
    if @current_page(sector) is not none { fail :sector_in_use(sector) }
  }

  // A deleted sector reads as none, but without its chain no purge could ever find its copies.
  for sector in sector_count..@sector_count {
    if @copies.head(sector) is not none { fail :sector_needs_purge(sector) }
  }

  @copies.set_chain_count(sector_count)
  @sector_count = sector_count
}
