# Notes

## Open questions
None.

## Rules that must always hold
1. When a receipt reports success, nobody who reads the raw chip can find an earlier version of those sectors, not even a copy that cleanup made.
2. Every sector that I didn't purge reads as I last wrote it, whatever was moved or failed, and what I deleted never comes back.
3. If a block that holds my data won't erase, the receipt names it and reports failure, however long ago it first refused.
4. A purge moves only the live pages that share a block with what it erases, and each just once. Only a refused erase, or a block that it would otherwise strand, can make it move more.
5. Sensitive and ordinary writes never share a block.
6. A full drive can still be written to and purged, while no more blocks are stuck than it has spares.
7. Tracking costs a few bytes for each page, however long the history is.
8. No call on a drive panics or hangs, so a purge always ends with a receipt or a refusal.
9. A purge never tells me that it has no room while it could make some by cleaning up another block.
10. Whatever a purge moves to make room still reads as before, stays among its own kind, and is counted in the receipt.
11. Saving a drive and opening it again changes nothing that I can observe, then or later.
12. Whatever bytes I open, I get a refusal or a drive that keeps every rule, and never a panic or a hang.
13. An image saved after a successful purge holds no trace of the versions that it removed.
14. When I change the number of sectors, every sector that the drive keeps reads as before, and has the same stale pages.
15. A sector that's added reads as none until I write it.
16. A change to the number of sectors that's refused leaves the drive just as it was.
17. Shrinking never drops a sector that reads as something, or one that still has a copy on the chip.
18. A failed receipt names its refused and stranded blocks before its erased ones.
19. A purge strands a block only when no block could be emptied into the blank pages of the others of its kind.

## Other rules
- `purge` removes a sector's current version too, and `purge_history` keeps it.
- A drive needn't survive a power cut in the middle of a call.
- A block that refuses, but holds no copy of the purged sectors, doesn't fail the purge. It shows only in `stuck_blocks()`.
- Of its own blocks that fit, a purge with no free block takes one whose pages needn't move into another of its own, if there is one, and then the one with the fewest live pages. A tie may go either way.
- If another block that it tries to free refuses, that one is stuck, and the purge tries the next that fits. A block whose pages are all live can fit too.
- A purge only moves pages into a block that it has to erase once no other block of their kind has a blank page. Those pages move twice, and count twice.
- If `purge_history` moves one of its sectors' current versions out of a block that then refuses, that block holds a copy, so the receipt names it and reports failure.
- A write that has no room, or a purge that has no free block, tries to erase every block that holds nothing live, including the stuck ones.
- Neither a write nor its cleanup takes the last free block, so a worn drive stops taking writes before it stops purging.
- Sensitivity belongs to each write. A page that's moved keeps it, and a sector may have versions of both kinds.
- After one of its own blocks refuses, a purge cleans up until three blocks are free, if it can, even with nothing left to erase. The next purge needs that room. The receipt's `pages_moved` counts those moves too.
- A stuck block takes no pages, even if it has blank ones. If it later erases, it goes back into use.
- A drive's `pages_moved` wraps around after 2^63 moves. A receipt's count stays right.
- An image that ends inside the mark is not an image, and one that ends inside the format number is damaged. The mark and then the format number are judged before the checksum, so a changed byte in either gives that reason, and not "damaged".
- An image needn't describe a history that could have happened. It opens if it meets the README's rules, as one does that reverses a sector's copies within a block.
- A refused shrink names the lowest dropped sector that reads as something, even if a lower one has stale copies. Only if all of them read as none does it name the lowest that needs a purge.
