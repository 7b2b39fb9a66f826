# Reviews

## 2027-01-07, at 84aa950
One bug. I found no lost data, no panic, and no receipt that reported success with a copy left.

### Bug: a purge says that it has no room, when moving one page would make some
That breaks rule 9 in NOTES.md, and the README's "A purge doesn't give up while it could make room". The document stays on a healthy block, and purging again gets no further.

Each case starts afresh like this, with `a..b` meaning every sector from a to b:
- Make `Drive(Geometry { blocks: 12, pages_per_block: 8, page_size: 4 }, 64, 0)`, and write 0..63 in order, as sensitive.
- Make blocks 0 to 4 refuse. Purge [0, 8, 16], and then [19, 24..28, 32..36].
- No block is free now. Blocks 10 and 11 are healthy and sensitive. Block 10 has 4 live pages and 3 blank ones, and block 11 has 6 live and 2 blank.

1. **It works only if a refused write comes first.** Make block 5 refuse, purge [40..45], and delete 29, 30, 31, 37 and 38. Purge [48].
   - Right: "purged 1 sector: found 1 copy, moved 8 pages, erased blocks [6]". Block 11's one live page fits in block 10, which is the open block, and that frees a block.
   - Got: "FAILED to purge 1 sector: found 1 copy, moved 0 pages, erased blocks []; no room to empty blocks [6]". Sector 48's data is still on the chip, and a write and a second purge don't help.
   - If a write is tried just *before* that purge, it's refused, and the purge then succeeds. The ticket "Make room before a purge gives up" described this very fault.
2. **Another block could be emptied.** Delete 20, 21 and 22, and purge [40].
   - Right: success. Block 10's one live page fits in block 11, and that frees a block.
   - Got: "FAILED to purge 1 sector: found 1 copy, moved 0 pages, erased blocks []; no room to empty blocks [5]".
3. **The stranded block's own neighbor fits.** Purge [19..22].
   - Right: block 10 is erased, since its one live page fits in block 11. The receipt would still name block 2, which refuses.
   - Got: "FAILED to purge 4 sectors: found 8 copies, moved 0 pages, erased blocks []; blocks [2] refused to erase; no room to empty blocks [10]".

NOTES.md's line on which block counts as the open one allows these answers, and so do the claims, but rule 9 doesn't. It's rare: of 46,022 drawn purges that stranded a block, 16 left a healthy block whose live pages fitted in one other block.

### For the owner to decide
I saw each of these, and the README or NOTES.md allows it.
- **Should a purge add up the room in several blocks?** It doesn't. In another 51 of those purges, a healthy block would have fitted across two or more.
- **A drive with plenty of room can stop taking writes.** I took 16,384 blocks of 64 pages, 80% full, with the default two spares, and made a tenth of the blocks faulty. Rewriting sectors in no order gave `:no_room` with just 34 blocks stuck, and 209,931 stale pages on the chip. Writes were still refused once every other fault was cleared. So the number of spares matters far more than how full the drive is.
- **A deleted sector stops a shrink,** though the ticket says that one which reads as none is no obstacle. Write 31, delete it and shrink to 16: that fails with `:sector_needs_purge(31)`, and goes on failing while its block refuses. This is NOTES.md's open question. Refusing looks the safer choice to me.
- **Retrying a failed purge deletes what was written since.** Purge [31] while its block refuses, write new work to 31, and purge it again as the README advises. The new work is gone. `purge_history` is the call that would keep it, and the README doesn't point there.
- **A purge goes by sector, and only on this drive.** The same bytes in another sector stay on the chip, and an earlier image still opens with the document in it.
- **A refused write is slow if very many blocks are stuck.** Each took 58 ms on a chip of a million one-page blocks, of which 209,719 were stuck.

### What I tried
- 20,000 drawn drives with 1 to 32 pages in a block and 0 to 3 spares, under writes, deletes, faults, resizes and 1.6 million purges of both kinds. I compared the receipts with a scan of the raw chip and with a reopened twin, and the reads with a plain list.
- 4 million edited images with their checksums put right. Each of the 427,186 that opened was saved again as the same bytes, and left a blank chip if purging all its sectors succeeded. I also stored an image in a sector of another drive.
- Chips of a million pages, with 1 to 4,096 pages in a block and up to half the blocks faulty. Saving, opening and purging 2% of the sectors took under a second on each.
- An image of 4.5 GB, which opened, and whose size and checksum agreed with the README and Python's `zlib`. I didn't try the limit of 2^31 pages.
- Empty and repeated lists of sectors, the extreme Ints as sectors, counts and spares, and the errors' messages, also from a program that adds the package.

## 2027-01-07, second review, at 5121b08
No new bug. The code hasn't changed since the review above, so its bug is still open.

### For the owner to decide
I saw each of these, and none breaks a rule in SPEC.md, the README or NOTES.md.
- **The cleanup after a refusal can strand a block that the purge would have erased.** That cleanup is meant for the next purge, but it runs before this one has finished. Take 12 blocks of 4 pages, with 32 sectors and no spares. Write 0 to 31 in order as sensitive, and make blocks 0 to 4 refuse. Purging [0, 4, 8, 12, 28] erases block 7, which held 28. But if the unrelated sector 16 is deleted first, the purge spends room on block 4, and ends with "no room to empty blocks [7]". Sector 28's data stays on a healthy block, and purging it again doesn't help.
- **More spares can make writes 20 times slower.** Take 1,024 blocks of 128 pages of 4 KiB, with 104,960 sectors (80% full) and 100 stuck blocks, and rewrite sectors in no order. With 10 spares, a write moved 4 pages, and 300,000 writes took 1.5 s. With 100 spares, it moved 88, and they took 35 s. The drive keeps every spare free, as NOTES.md says, so it acts as a full one. Weigh this against the case above of too few spares.
- **A drive stays slow after its faults have cleared.** On that chip with two spares, I made 198 blocks refuse, one at a time, and cleared each fault once its block was stuck. A write then moved 88 pages, against 1.7 on the healthy drive, even after 300,000 more writes and a reopening. Stuck blocks are only retried when room runs out or a purge needs them, and no call just retries them.
- **A long receipt loses its refused blocks in a log.** They come last in its text, after every erased block, and `Log.line("{receipt}")` cuts that at 1,000 bytes. With 299 blocks erased and one refusing, the log had "FAILED", but didn't name the block. `Console.print` and `refused_blocks` did.
- **A forged image can make a purge take quadratic time.** I built one with no free block, in which nearly every block is closed and faulty, and has one current page and one blank page out of four. Purging one sector took 5 s with 65,536 blocks, and 75 s with 262,144, which is an image of 13 MB. The purge does end, with a right receipt. I found no ordinary history that leads there.

### What I tried
- An auditor in Python that follows the README's rules for an image, and uses none of the package's code. It agreed with `Drive.open` on 30,000 images that were built from nothing and 300,000 edits of them, both on the 76,488 that opened and on the rest.
- 540,000 calls on 15,000 more such drives, with the auditor checking the image after each. They had blank-looking and repeated contents, pages that were read and written back, and counts of moves about to wrap. Every purge was made twice, and none of the 3,325 that stranded a block got further the second time. I ran all of this in both a build and a release of a program that adds the package.
- A chip of 2^31 − 2 pages, written for more than its whole size. A purge found and removed the same 21,470 copies as a scan, and the other 99,999 sectors read as before. I didn't save that drive.
- Purges of 10% to 90% of the sectors on chips of a million pages, with both kinds of write and up to 70% of the blocks faulty. The slowest took 0.3 s.
- Copying a drive, changing its chip, forging a receipt and ignoring one, from another program. The compiler refuses each.
- The README's example and its benchmark's counts, the demo and slow/importer.sh. The benchmark's moves are the same as before each of the last three tickets, and its times are within the noise.
