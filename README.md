# forgetflash
A flash mapping layer that really forgets. Flash writes each update to a new page, so old versions linger after you overwrite or delete a sector. This Stet package runs a simulated NAND chip, chains every sector to its stale copies, and keeps sensitive writes in their own blocks. A purge moves the innocent neighbors, erases the affected blocks and returns a receipt.

Add it to a project with `stet add PATH_TO_THIS_FOLDER desk/forgetflash`, and then:

```stet
import desk/forgetflash { Drive, Geometry }

fn main() -> u8 {
  var drive = Drive(Geometry { blocks: 64, pages_per_block: 16, page_size: 8 }, sector_count: 800)
  drive.write(7, "draft #1", :sensitive)
  drive.write(8, "expenses", :sensitive)
  drive.write(7, "draft #2", :sensitive)

  receipt = drive.purge([7])
  Console.print("{receipt}")  // purged 1 sector: found 2 copies, moved 1 page, erased blocks [0]
  if receipt.is_success() { 0 } else { 1 }
}
```

`stet build demo/main.stet -o tmp/demo && tmp/demo` shows the raw chip before and after a purge, with a block that refuses to erase.

## Calls
| Call | What it does |
|-|-|
| `Drive(geometry, sector_count, spare_blocks = 2)` | Makes a drive on a blank chip of fewer than 2^31 pages. A sector is one page. The spares and four more blocks aren't available for sectors. |
| `write(sector, contents, sensitivity)` | Writes exactly one page, as `:sensitive` or `:ordinary`. Both kinds can be purged, but a sensitive write has fewer neighbors to move. |
| `read(sector)` | Returns the contents, or none if the sector is unwritten or deleted. |
| `delete(sector)` | Hides a sector. **Its data stays on the chip.** |
| `purge(sectors)` | Deletes the sectors and erases every version of them. Pass a whole document in one call. |
| `purge_history(sectors)` | Erases the earlier versions, and keeps the current ones. |
| `stale_pages(sector)` | Lists the pages that still hold a superseded copy. |
| `chip.bytes`, `chip.page(n)` | Reads the raw chip, so that you can audit a purge. |
| `set_erase_fault(block, refuses)` | Makes a simulated block refuse to erase, or stop refusing. |
| `stuck_blocks()`, `pages_moved`, `tracking_bytes()` | Report the drive's health and costs. |

## When a block refuses
**Check `receipt.is_success()`.** If it's false, copies are still on the chip, in the receipt's `refused_blocks`, or in its `stranded_blocks` if there was no room to move their neighbors. The other affected blocks have been erased, `purge`'s sectors read as none anyway, and purging them again retries what's left.

A block that refused is *stuck*. It keeps its data, including old copies of the neighbors that were moved out, so a later purge of one of those names it too. The drive never runs out of room while no more than `spare_blocks` are stuck. After that, a write may fail with `:no_room` and a purge may leave blocks stranded, but no data is lost.

## Costs
The chains take 8 bytes and a bit for each page, however long the history, and they also serve as the map from pages back to sectors. With the usual 4-byte map entry for each sector and 24 bytes for each block, that's about 11.5 bytes a page, or 0.3% of a chip with 4 KiB pages. A purge never scans the chip.

`stet build bench/main.stet -o tmp/bench && tmp/bench` runs a 2 GiB chip that's 80% full. On one core it made 1.26 million writes in 3.5 s, with their cleanup. Purging 263 copies of a 64-sector document then took 7 ms and moved 3,142 pages. With sensitive writes mixed among the others, it moved 7,869.

## What's proved and what's tested
**Proved:**
- On the simulated chip, an erase blanks all of its block and nothing else, and a refused erase changes nothing. Programming or copying a page sets that page's bytes and no others.
- A purge is turned down exactly when it names a sector that doesn't exist, and then changes nothing.
- A receipt reports success exactly when it lists no refused or stranded block. That those lists are right is only tested.

**Checked on every call:** a block's count of live pages is zero before it's erased.

**Only tested:** all the rest, including that a successful purge leaves no copy, that other sectors read as before, that a purge which no block refuses moves only the neighbors, that the two kinds of write never share a block, and that the drive doesn't run out of room. tests/model.tests checks those after each step of generated runs with erase faults, against a plain version that scans the raw chip. test/large.stet runs the worst cases on a million pages.

The chip and its mapping live in memory. Power cuts, failed programming and bit errors aren't simulated.
