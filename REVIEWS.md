# Reviews

## 2027-01-07, at 84aa950
One bug. I found no lost data, no panic, and no receipt that reported success with a copy left.

### Bug: a purge says that it has no room, when moving one page would make some
That breaks rule 9 in NOTES.md, and the README's "A purge doesn't give up while it could make room". The document stays on a healthy block, and purging again gets no further.

Each case starts afresh like this, with `a..b` meaning every sector from a to b:
- Make `Drive(Geometry { blocks: 12, pages_per_block: 8, page_size: 4 }, 64, 0)`, and write 0..63 in order, as sensitive.
- Make blocks 0 to 4 refuse. Purge [0, 8, 16], and then [19, 24..28, 32..36].
- No block is free now. Blocks 10 and 11 are healthy and sensitive. Block 10 has 4 live pages and 3 blank ones, and block 11 has 6 live and 2 blank.

1. **It works only if a refused write comes first.** Make block 5 refuse, purge [40..45], and delete 29, 30, 31, 37 and 38. Purge [48].
   - Right: "purged 1 sector: found 1 copy, moved 8 pages, erased blocks [6]". Block 11's one live page fits in block 10, which is the open block, and that frees a block.
   - Got: "FAILED to purge 1 sector: found 1 copy, moved 0 pages, erased blocks []; no room to empty blocks [6]". Sector 48's data is still on the chip, and a write and a second purge don't help.
   - If a write is tried just *before* that purge, it's refused, and the purge then succeeds. The ticket "Make room before a purge gives up" described this very fault.
2. **Another block could be emptied.** Delete 20, 21 and 22, and purge [40].
   - Right: success. Block 10's one live page fits in block 11, and that frees a block.
   - Got: "FAILED to purge 1 sector: found 1 copy, moved 0 pages, erased blocks []; no room to empty blocks [5]".
3. **The stranded block's own neighbor fits.** Purge [19..22].
   - Right: block 10 is erased, since its one live page fits in block 11. The receipt would still name block 2, which refuses.
   - Got: "FAILED to purge 4 sectors: found 8 copies, moved 0 pages, erased blocks []; blocks [2] refused to erase; no room to empty blocks [10]".

NOTES.md's line on which block counts as the open one allows these answers, and so do the claims, but rule 9 doesn't. It's rare: of 46,022 drawn purges that stranded a block, 16 left a healthy block whose live pages fitted in one other block.

### For the owner to decide
I saw each of these, and the README or NOTES.md allows it.
- **Should a purge add up the room in several blocks?** It doesn't. In another 51 of those purges, a healthy block would have fitted across two or more.
- **A drive with plenty of room can stop taking writes.** I took 16,384 blocks of 64 pages, 80% full, with the default two spares, and made a tenth of the blocks faulty. Rewriting sectors in no order gave `:no_room` with just 34 blocks stuck, and 209,931 stale pages on the chip. Writes were still refused once every other fault was cleared. So the number of spares matters far more than how full the drive is.
- **A deleted sector stops a shrink,** though the ticket says that one which reads as none is no obstacle. Write 31, delete it and shrink to 16: that fails with `:sector_needs_purge(31)`, and goes on failing while its block refuses. This is NOTES.md's open question. Refusing looks the safer choice to me.
- **Retrying a failed purge deletes what was written since.** Purge [31] while its block refuses, write new work to 31, and purge it again as the README advises. The new work is gone. `purge_history` is the call that would keep it, and the README doesn't point there.
- **A purge goes by sector, and only on this drive.** The same bytes in another sector stay on the chip, and an earlier image still opens with the document in it.
- **A refused write is slow if very many blocks are stuck.** Each took 58 ms on a chip of a million one-page blocks, of which 209,719 were stuck.

### What I tried
- 20,000 drawn drives with 1 to 32 pages in a block and 0 to 3 spares, under writes, deletes, faults, resizes and 1.6 million purges of both kinds. I compared the receipts with a scan of the raw chip and with a reopened twin, and the reads with a plain list.
- 4 million edited images with their checksums put right. Each of the 427,186 that opened was saved again as the same bytes, and left a blank chip if purging all its sectors succeeded. I also stored an image in a sector of another drive.
- Chips of a million pages, with 1 to 4,096 pages in a block and up to half the blocks faulty. Saving, opening and purging 2% of the sectors took under a second on each.
- An image of 4.5 GB, which opened, and whose size and checksum agreed with the README and Python's `zlib`. I didn't try the limit of 2^31 pages.
- Empty and repeated lists of sectors, the extreme Ints as sectors, counts and spares, and the errors' messages, also from a program that adds the package.
