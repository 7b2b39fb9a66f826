// What a purge reports.

part of forgetflash

// Callers can read a Receipt, but can't make or change one.
pub type Receipt {
  // The sectors that were purged, in order and without repeats.
  pub readonly sectors: List<Int>,

  // How many pages had to go. Each held a copy of one of the sectors.
  pub readonly copies_found: Int,

  // How many live pages were moved to other blocks.
  pub readonly pages_moved: Int,

  // Every block that held a copy is in one of these three lists, which are in order.
  pub readonly erased_blocks: List<Int>,
  pub readonly refused_blocks: List<Int>,

  // These weren't tried, since there was nowhere to move their live pages.
  pub readonly stranded_blocks: List<Int>,
}

// If this is false, copies are still on the chip. `purge_history` of the same sectors finishes a
// failed purge of either kind, and keeps what was written since. A second `purge` deletes that too.
pub fn Receipt.is_success(self) -> Bool {
  claim result == (@refused_blocks.size + @stranded_blocks.size == 0)

  @refused_blocks.is_empty() and @stranded_blocks.is_empty()
}

pub Receipt is Shown {
  fn text(self) -> Text {
    var text = if @is_success() { "purged" } else { "FAILED to purge" }
    text.add(" {@sectors.size.with_noun("sector", "sectors")}:")

    // What went wrong comes first, since a log cuts a long line short.
    if not @refused_blocks.is_empty() { text.add(" blocks {@refused_blocks} refused to erase;") }
    if not @stranded_blocks.is_empty() { text.add(" no room to empty blocks {@stranded_blocks};") }
    text.add(" found {@copies_found.with_noun("copy", "copies")},")
    text.add(" moved {@pages_moved.with_noun("page", "pages")}, erased blocks {@erased_blocks}")
    text
  }
}
