// A data desk saves and deletes a list of sources, and then makes sure that it has left the drive.

import forgetflash { Drive, Geometry, Sensitivity }

const geometry = Geometry { blocks: 8, pages_per_block: 4, page_size: 12 }

const sources = 0
const expenses = 1
const weather = 2

fn main() {
  var drive = Drive(geometry, sector_count: 8)
  save(edit drive, sources, "source: Ana", :sensitive)
  save(edit drive, weather, "rain at six", :ordinary)
  save(edit drive, expenses, "taxi: 14.50", :sensitive)
  for name in ["Bo", "Cy", "Di"] { save(edit drive, sources, "source: {name}", :sensitive) }
  drive.delete(sources)
  Console.print("The list of sources has been deleted, but the chip still has every draft:")
  print_chip(drive)

  drive.set_erase_fault(2, true)
  Console.print("\nBlock 2 is faulty, so the first purge fails:")
  Console.print("  {drive.purge([sources])}")
  print_chip(drive)

  // This keeps anything that was written to the sector since. A second `purge` would delete it too.
  drive.set_erase_fault(2, false)
  Console.print("\nOnce the fault has cleared, purging only the history finishes the job:")
  Console.print("  {drive.purge_history([sources])}")
  print_chip(drive)
}

fn save(edit drive: Drive, sector: Int, text: Str, sensitivity: Sensitivity) {
  drive.write(sector, text.pad_end(geometry.page_size), sensitivity)
}

// Prints the programmed pages of the raw chip, as someone who unsoldered it would see them.
fn print_chip(drive: Drive) {
  for block in 0..geometry.blocks {
    first = geometry.first_page(block)
    programmed = geometry.pages_per_block - drive.chip.room(block)
    pages = List.filled_by(programmed, n => drive.chip.page(first + n).utf8_lossy())
    if programmed > 0 {
      Console.print("  block {block}: {pages.join("| ").trim_end()}")
    }
  }
}
