# forgetflash
forgetflash is a Stet package for programs that need to know that a deleted document has really left a flash drive. Flash writes each update to a new place, so old versions linger on the chip after you overwrite or delete them. This package runs a drive on a simulated chip, and keeps track of every one of those copies. When you *purge* a document, it erases them all, moves as little else as it can, and gives you a receipt that says whether it succeeded.

## Writing and purging a document
Add the package to your project with `stet add PATH_TO_THIS_FOLDER desk/forgetflash`. This program writes a document to two sectors, revises it, and then purges it.

```stet
import desk/forgetflash { Drive, Geometry }

fn main() -> u8 {
  var drive = Drive(Geometry { blocks: 64, pages_per_block: 16, page_size: 8 }, sector_count: 800)

  // Each write fills one page, which has eight bytes here. The document is in sectors 6 and 7.
  drive.write(6, "sources:", :sensitive)
  drive.write(7, "draft #1", :sensitive)
  drive.write(8, "expenses", :sensitive)
  drive.write(7, "draft #2", :sensitive)
  Console.print("first draft on the chip: {drive.chip.bytes.contains("draft #1")}")

  receipt = drive.purge([6, 7])
  Console.print("{receipt}")
  Console.print("first draft on the chip: {drive.chip.bytes.contains("draft #1")}")
  if receipt.is_success() { 0 } else { 1 }
}
```

It prints:

```text
first draft on the chip: true
purged 2 sectors: found 3 copies, moved 1 page, erased blocks [0]
first draft on the chip: false
```

The page that moved holds "expenses", which sector 8 still reads as. **Always check `receipt.is_success()`,** because worn flash can refuse to erase. To see that happen, run `stet build demo/main.stet -o tmp/demo && tmp/demo` in this folder.

## How the drive works
You read and write numbered *sectors*. The chip stores each write in a blank *page*, and can only make pages blank again by erasing a whole *block* of them. A page that holds a sector's current version is *live*. Once that version has been overwritten, deleted or moved, the page is *stale*, but anyone who reads the raw chip can still see it.

Each write is of one *kind*, sensitive or ordinary, and each kind has its own blocks. A block is *free* while all of its pages are blank. It's *open* while it takes the new pages of its kind, and *closed* once it stops, usually because it's full. When free blocks run low, the drive does *cleanup*: it moves the live pages out of a closed block, and erases that block.

A purge does the same to every block that holds a copy of your sectors. Those are its *own* blocks, and the other live pages in them are the *neighbors*. A block that refuses to erase is *stuck*, and the drive sets aside *spare* blocks to make up for those. If a purge has no room for the neighbors in one of its own blocks, it leaves that block unerased, or *stranded*.

## What's proved and what's only tested
Stet proves these for every size of chip, and every order of calls and faults:
- After a successful purge, no earlier version of the purged sectors is on the chip, not even a copy that cleanup made.
- Every other sector reads as before, whether or not the purge succeeded.
- If a copy is left, the receipt names its block and reports failure.
- Sensitive and ordinary writes never share a block.
- The drive has room for every write and purge while no more blocks are stuck than it has spares.
- Saving and opening a drive loses nothing, and nor does changing its number of sectors.
- No call on a drive panics or runs forever.

It's only tested that a purge with enough room moves each neighbor just once, and that a receipt's text, count of copies and list of erased blocks are right. It's also only tested that a reopened drive makes the same choices on later calls, and that a saved drive's records keep no trace of what was purged. Time and memory are only measured. [The proofs and tests in full](#the-proofs-and-tests-in-full) has the exact promises, and where they stop.

## Limits
- **A program's first build with the package takes minutes,** because Stet goes through the package's proofs. One such build took under three.
- **Choose the spares by how many blocks you expect to fail.** On 16,384 blocks of 64 pages, 80% full and rewritten in no order, the default two spares were enough with one block in fifty faulty. With one in ten, writes stopped in all of six runs, and with four spares they stopped in none.
- **A stuck block stays stuck after its fault clears,** and keeps its data, until room runs out or a purge needs to erase it. A write that's refused for lack of room retries every stuck block, so it's slow when there are very many.
- **A purge can't know which block will refuse.** So it can spend its last room on one that does, and strand a healthy one.
- **A purge goes by sector, and only on this drive.** If you wrote the same document to other sectors too, purge those as well. If you saved the drive earlier, destroy that copy yourself.

## Calls
| Call | What it does |
|-|-|
| `Drive(geometry, sector_count, spare_blocks = 2)` | Makes a drive on a blank chip of fewer than 2^31 pages. A sector is one page. The spares and four more blocks aren't available for sectors. |
| `write(sector, contents, sensitivity)` | Writes exactly one page, as `:sensitive` or `:ordinary`. Both kinds can be purged, but a sensitive write has fewer neighbors to move. |
| `read(sector)` | Returns the contents, or none if the sector is unwritten or deleted. |
| `delete(sector)` | Hides a sector. **Its data stays on the chip.** |
| `purge(sectors)` | Deletes the sectors and erases every version of them. Pass a whole document in one call. |
| `purge_history(sectors)` | Erases the earlier versions, and keeps the current ones. |
| `stale_pages(sector)` | Lists the pages that still hold a superseded copy. |
| `set_sector_count(count)` | Adds sectors at the end, or drops the highest ones. **Purge a sector before you drop it.** |
| `save()` | Returns the drive's image, as bytes for you to store. **A later purge can't reach it.** |
| `Drive.open(image)` | Returns a drive that carries on just as the saved one would have, or fails with an `OpenError`. |
| `chip.bytes`, `chip.page(n)` | Reads the raw chip, so that you can audit a purge. |
| `set_erase_fault(block, refuses)` | Makes a simulated block refuse to erase, or stop refusing. |
| `stuck_blocks()`, `pages_moved`, `tracking_bytes()` | Report the drive's health and costs. |

## When a block refuses
**Check `receipt.is_success()`.** If it's false, copies are still on the chip, in the receipt's `refused_blocks`, or in its `stranded_blocks` if there was no room to move their neighbors. The other affected blocks have been erased, and `purge`'s sectors read as none anyway.

**To retry, call `purge_history` on the same sectors.** That finishes a failed purge of either kind, and keeps what you've written to them since. A second `purge` deletes that too.

A failed receipt's text says what went wrong first, since a log may cut a long one short:

`FAILED to purge 2 sectors: blocks [0] refused to erase; no room to empty blocks [7]; found 2 copies, moved 3 pages, erased blocks []`

Erasing comes before moving little. A block *fits* if its live pages are no more than the blank pages, added up, of all the other blocks of its kind that are in use and not stuck. With no block free, a purge empties one of its own blocks that fits. If none does, it frees another that fits: the one with the fewest live pages, and no more than it needs. It only strands a block when no block fits.

Straight after one of its own blocks refuses, a purge also cleans up until three blocks are free, if it can. The receipt's `pages_moved` counts all of those moves, but its lists name only blocks that held a copy.

A stuck block keeps its data, including old copies of the neighbors that were moved out, so a later purge of one of those names it too. The drive never runs out of room while no more than `spare_blocks` are stuck. After that, a write may fail with `:no_room` and a purge may leave blocks stranded, but no data is lost.

Cleanup keeps two blocks and the spares free. **Once blocks are stuck, it keeps no more spares free than half of the blocks that are left over,** rounded down, so that many spares don't make a worn drive as slow as a full one. What's left over is the chip, less the stuck blocks, the blocks that the live data would fill, and four more. It still keeps two spares if two blocks are left over, or one if one is, and never fewer than `spare_blocks` less the number that are stuck.

## Changing the number of sectors
`drive.set_sector_count(count)` takes any number that a new drive would accept with this chip and these spares, however many blocks are stuck. Added sectors read as none, and dropped ones no longer exist. It moves no page and erases no block, and a refusal changes nothing.

| It fails with the `ResizeError` | When |
|-|-|
| `:bad_sector_count(most)` | The number is below 1, or above the most that the chip can hold. |
| `:sector_in_use(sector)` | A sector that it would drop still reads as something. This is the lowest. |
| `:sector_needs_purge(sector)` | They all read as none, but some still have copies on the chip. This is the lowest of those. |

**Deleting a sector isn't enough to drop it,** since no purge could then reach its copies. Purge all the sectors that you're dropping in one call, and shrink once the receipt reports success. While a stuck block holds a copy of a sector and won't erase, that sector has to stay.

## Saving a drive
`image = drive.save()` turns a drive into bytes, called its *image*, however full or worn it is, and `Drive.open(image)` picks it up again, with its stale copies, stuck blocks and erase faults. Neither moves or erases anything.

**An image is a copy of the whole chip.** A purge can't reach an image that was saved earlier, or another drive that was opened from one. After a purge, save again, and destroy every earlier image yourself, including its backups. An image that's saved after a successful purge holds no trace of the versions that it removed.

| `Drive.open` fails with | When |
|-|-|
| `:not_an_image` | The bytes don't begin with the mark. |
| `:unknown_format(number)` | They have the mark, and a format number other than 1. |
| `:damaged` | Anything else is wrong: the size, the checksum, or any rule of [the layout](#the-images-layout). |

The checksum only catches accidents. Someone who puts it right can change what a page holds or which sector it belongs to, so long as the image still describes a sound drive.

## Costs
The drive links each sector's copies in a chain. The chains take 8 bytes and a bit for each page, however long the history, and they also serve as the map from pages back to sectors. With the usual 4-byte map entry for each sector and 24 bytes for each block, that's about 11.5 bytes a page, or 0.3% of a chip with 4 KiB pages. Small blocks cost more: 17 bytes a page with four pages to a block, and 35 with one. Each stuck block also takes an entry in a small set, which `tracking_bytes()` leaves out. A purge never scans the chip's pages.

However worn the drive, and wherever its image came from, a purge takes time about in proportion to the chip at worst. One that's short of room looks through the blocks a few times, and holds a table of them until it ends. On drawn worn drives of a million pages, the slowest took 0.4 s.

Changing the number of sectors takes time in proportion to the larger of the two numbers. Tracking then costs what it does on a new drive with that many.

`stet build bench/main.stet -o tmp/bench && tmp/bench` runs a 2 GiB chip that's 80% full. On one core it made 1.26 million writes in 3.5 s, with their cleanup. Purging 263 copies of a 64-sector document then took 7 ms and moved 3,142 pages. With sensitive writes mixed among the others, it moved 7,869.

An image is the raw chip, 9 bytes a page, 11 a block and 52 more. Saving and opening take time and memory in proportion to that, and nothing is allocated for an image whose size isn't the one that it declares. With a million pages of 4 bytes, each took under 0.1 s. With pages of 4 KiB, saving took 3 s and opening 0.5 s.

Leave some of the chip unused if you rewrite sectors in no order. A drive with as many sectors as the chip can hold then moves almost a whole block for each write, however many spares it has.

## The proofs and tests in full
**Proved,** for every size of chip and every order of calls and faults:

*Purging and reading*
- **A successful purge leaves nothing behind.** Every page of the raw chip is then blank, or holds exactly what you wrote to a sector that you didn't purge. After `purge_history`, a page may also hold a purged sector's current version. After a failed `purge`, every block that the receipt doesn't name is just as clean.
- **Every other sector reads as before.** A sector reads as it was last written, whatever has been moved or has failed since. One that's deleted, or purged by `purge`, reads as none until you write it again. A refused write loses nothing.
- **A block that holds a copy and won't erase is named, and the receipt reports failure.** The refused and stranded blocks are exactly those that still hold a copy that had to go. A block that's listed as refused does refuse, and one that's listed as erased doesn't.
- `stale_pages` lists every superseded copy of a sector, until its block has really been erased.
- Sensitive and ordinary writes never share a block.
- If any block was free when a successful purge began, it moved pages only out of blocks that held a copy.
- The receipt's `pages_moved` counts every page that the chip copied during the purge.
- A purge gives an error in place of a receipt exactly when it names a sector that doesn't exist, and then changes nothing.

*Having room*
- A valid write is only refused if more than `spare_blocks` are stuck, and a purge only strands a block if at least `spare_blocks` + 2 are. Both counts include the blocks that get stuck during that call. A block only gets stuck by refusing, so on a healthy chip every valid write and purge succeeds.
- A write isn't refused, and a block isn't stranded, while some block that holds only old data would erase.
- **A purge doesn't give up while it could make room.** If it strands a block, no block is free, and none fits in the blank pages of all the others of its kind.
- A purge that's making room to go on stops as soon as one block is free. It only moves the pages of another block for that if none of its own fits, and then no block with fewer live pages does.
- When a purge reaches one of the blocks that it has to erase, and that block refuses, it cleans up until three blocks are free. It only stops sooner if it can't clean another block that's no longer taking pages, or would need the last free block to do so. That cleanup only moves pages into open and free blocks.

*Saving and opening*
- **A saved drive always opens, and is just as it was.** It has the same setup, faults, count of moves and raw chip. Each sector reads the same, and has the same copies in the same order. The blocks have the same stages and kinds, and wait to be used or cleaned in the same order.
- **Any bytes give a refusal, or a drive that keeps every rule here.** A refusal gives the right one of the three reasons. For an opened drive, "what you wrote" begins with the copies in its image.
- An image that opens is refused if any one byte is changed, or if bytes are cut off or added at its end.
- **An image holds only the raw chip and the mapping,** in the layout below. The mapping is all of the header and the records. If two drives have the same mapping, their images differ only in the raw chip and the checksum, and are identical if their chips are.

*Changing the number of sectors*
- **It loses nothing.** A sector that's kept reads as before and has the same stale pages. One that's added reads as none and has no stale pages. One that's dropped already read as none, and has no copy on the chip. The raw chip, the blocks and the count of moves stay the same.
- It's refused exactly when the table above says, with that reason and number. A refusal changes nothing, and nor does setting the number that the drive has.

*Every call*
- No call on a `Drive` panics or runs forever, and that includes opening one.
- On the simulated chip, an erase blanks all of its block and nothing else, and a refused erase changes nothing. Programming or copying a page sets that page's bytes and no others.

The claims are below the type `Drive`, at the top of its methods and in saving.stet's public lemmas. terms.stet defines their words, and proofs/layout.stet and proofs/snapshots.stet those about an image.

**Where the proofs stop:**
- They're about the simulated chip's bytes, and not about copies in your own buffers. Storing an image safely is up to you. Power cuts, failed programming and bit errors aren't simulated.
- Running out of memory still ends the program. A purge allocates lists of the pages and blocks that it finds, saving or opening copies the chip, and changing the number of sectors copies the map.
- They don't say how long a call takes, and they take Stet's standard library and `bitset` as given.

**Checked on every call:** the arguments that you pass directly to a `Chip`. `drive.chip.page(n)` panics if there's no such page. A `Geometry`'s `block_of` and `first_page` don't check that the page or block exists. Any image that opens is saved again as the same bytes, because `Drive.open` ends by checking the drive that it has built against the image's records.

**Only tested:**
- That a purge that isn't short of room moves each neighbor just once, and that a failed one moves nothing else while a spare is left. That the receipt's `copies_found` and text are right, including the order of the text, and that `erased_blocks` lists exactly the blocks that held a copy and were erased. It leaves out blocks that were only erased to make room. tests/lives.tests checks the counts and lists after each step of generated runs with erase faults, against the plain version in tests/model.tests, which scans the raw chip.
- That a reopened drive gives the same answers, receipts and raw chip on later calls. That the bytes you write never affect the mapping, so that an image's records keep no trace of a purged version. tests/twins.tests gives pairs of drawn drives the same calls, and reopens one or gives it other contents.
- The cost of tracking. tests/memory.tests measures the heap, and checks that `tracking_bytes()` is exactly what a new drive allocates, that a resized drive holds as much as a new one, that writes on a healthy chip allocate nothing, and that a long history leaves a drive no larger.
- Which block cleanup picks, which of its own blocks a purge empties first, and where their pages go. That a purge cleans up at no other time. tests/room.tests compares the moves on drawn drives with a plain count.
- That a full drive moves no more pages for stuck blocks that it has spares for. How many spares a worn drive keeps free, and what its writes then cost, which tests/cleanup.tests and test/spares.stet measure.
- That the longest chain, resizing, a purge from every block, saving and opening don't take quadratic time. test/large.stet runs them on a healthy chip of a million pages, and the last three on a worn one too. test/worn.stet times purges on a hundred drawn images of large worn drives. tests/bad_images.tests checks that a size that's only declared allocates nothing.
- That a program which adds the package can say `must not panic` and `must terminate`. That takes about two minutes, so run slow/importer.sh by hand after you change a proof.

## The image's layout
Numbers are big-endian, and unsigned unless it says otherwise. There's no padding. *B* is the number of blocks, *P* is *B* × the pages in a block, and *S* is the page size. Pages are numbered across the chip, so block 1 follows block 0.

| Offset | Bytes | What |
|-|-|-|
| 0 | 12 | The mark: `forgetflash` in ASCII, and a line feed (0x0a) |
| 12 | 4 | The format number, which is 1 |
| 16 | 4 | *B* |
| 20 | 4 | Pages in a block |
| 24 | 8 | *S* |
| 32 | 4 | `sector_count` |
| 36 | 4 | `spare_blocks` |
| 40 | 8 | `pages_moved`, in two's complement |
| 48 | *P* × *S* | The raw chip, unaltered. Page *n* is at 48 + *n* × *S* |
| 48 + *P* × *S* | 11 × *B* | A record for each block, in order |
| 48 + *P* × *S* + 11 × *B* | 9 × *P* | A record for each page, in order |
| The last 4 bytes | 4 | The CRC-32 of all the bytes before it |

That's the CRC-32 of gzip and PNG, which Python's `zlib.crc32` gives: polynomial 0x04c11db7, reflected, starting from 0xffffffff and inverted at the end. For the ASCII `123456789` it's 0xcbf43926.

| In a block's record | Bytes | What |
|-|-|-|
| 0 | 1 | Its stage: 0 is free, 1 is open (taking new pages), 2 is closed and 4 is stuck. No image has a 3 |
| 1 | 1 | Its kind: 1 if it holds sensitive writes, and 0 if it holds ordinary ones or is free |
| 2 | 1 | 1 if it has an erase fault, and otherwise 0 |
| 3 | 4 | How many of its pages are programmed, counting from its first |
| 7 | 4 | Its position. Free blocks are used from position 0 up. Closed blocks of one kind with the same number of current pages are numbered from 0 too, and cleanup takes the highest first. For any other block it's 0 |

| In a page's record | Bytes | What |
|-|-|-|
| 0 | 1 | 0 if it's blank, 1 if it holds a stale copy, and 2 if it holds a current version |
| 1 | 4 | Its sector, or 0 if it's blank |
| 5 | 4 | Its position, which is how many older copies of that sector are on the chip, or 0 if it's blank |

An image is damaged unless all of this holds:
- `Drive(…)` would accept its setup, and no more than *B* − 2 − `spare_blocks` blocks are open or closed.
- A block is free exactly when none of its pages is programmed. An open block isn't full, and is the only open one of its kind. A stuck block holds no current version.
- A page's record says blank exactly when the page isn't programmed, and all of its bytes are then 0xff. Any other page's sector exists.
- A current version is its sector's newest copy. A sector that has none reads as none.
- Each run of positions goes 0, 1, 2 and so on, with no gap or repeat.
