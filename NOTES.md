# Notes

## Open questions
- **Does a purge remove a sector's current version too?** SPEC.md speaks both of erasing superseded copies and of a deleted document leaving the drive. `purge` removes every version, so that a successful receipt can't leave the document behind. `purge_history` keeps the current one.
- **Does the mapping have to survive a power cut?** SPEC.md doesn't say so. The mapping and the simulated chip both live in memory, and end together.
- **Should a purge fail if a block that holds none of its copies refuses?** SPEC.md says that if a block refuses, the receipt names it and reports failure. A purge that's short of room also tries to erase other blocks. If one of those refuses, it shows in `stuck_blocks()` and not in the receipt, since none of the purged data is in it.
- **Should a purge move more than neighbors, if it would otherwise strand a block?** With no free block, moving a page or two out of some other block can make room. Rule 4 forbids that unless one of this purge's blocks refuses, so the purge fails. Any write, even a refused one, does that cleanup, and the same purge then succeeds.
- **Should a refusal make a purge clean up when it has nothing left to erase?** It does, so that the next purge has room, but SPEC.md asks it to move as little else as it can. On a full drive with 64 pages to a block, a purge whose two blocks both refused moved 4,032 pages, of which 126 were neighbors.

## Rules that must always hold
1. When a receipt reports success, nobody who reads the raw chip can find an earlier version of those sectors, not even a copy that cleanup made.
2. Every sector that I didn't purge reads as I last wrote it, whatever was moved or failed, and what I deleted never comes back.
3. If a block that holds my data won't erase, the receipt names it and reports failure, however long ago it first refused.
4. A purge moves only the live pages that share a block with what it erases, and each just once. Only a refused erase can make it move more.
5. Sensitive and ordinary writes never share a block.
6. A full drive can still be written to and purged, while no more blocks are stuck than it has spares.
7. Tracking costs a few bytes for each page, however long the history is.
8. No call on a drive panics or hangs, so a purge always ends with a receipt or a refusal.

## Other rules
- A write that has no room, or a purge that has no free block, tries to erase every block that holds nothing live, including the stuck ones.
- Neither a write nor its cleanup takes the last free block, so a worn drive stops taking writes before it stops purging.
- Sensitivity belongs to each write. A page that's moved keeps it, and a sector may have versions of both kinds.
- When a refusal leaves a purge with two free blocks or fewer, it cleans up other blocks so that it can carry on. The receipt's `pages_moved` counts those moves too.
- Cleanup keeps two blocks and the spares free, however many blocks are stuck, until the live data needs the room. Then a spare stands in for a stuck block.
- A stuck block that later erases goes back into use.
- A drive's `pages_moved` wraps around after 2^63 moves. A receipt's count stays right.
