# Notes

## Open questions
None.

## Rules that must always hold
1. When a receipt reports success, nobody can find an earlier version of those sectors, not even a copy that cleanup made, on the raw chip or in an image that I save afterward.
2. Every sector that I didn't purge reads as I last wrote it, whatever was moved or failed, and what I deleted never comes back.
3. If a block that holds my data won't erase, the receipt reports failure, however long ago it first refused. It names the refused and stranded blocks before the erased ones.
4. A purge moves only the live pages that share a block with what it erases, and each just once. Only a refused erase, or a block that it would otherwise strand, can make it move more. The receipt counts every move.
5. Sensitive and ordinary writes never share a block, even after they've been moved.
6. A full drive can still be written to and purged, while no more blocks are stuck than it has spares.
7. A purge never tells me that it has no room while some block could be emptied into the blank pages of the others of its kind.
8. Tracking costs a few bytes for each page, however long the history is.
9. No call on a drive panics or hangs. A purge always ends with a receipt or a refusal, and whatever bytes I open, I get a refusal or a drive that keeps every rule.
10. Saving a drive and opening it again changes nothing that I can observe, then or later.
11. Changing the number of sectors loses nothing. A sector that's kept reads as before and has the same stale pages, one that's added reads as none, and none is dropped while it has a copy on the chip. A change that's refused leaves the drive just as it was.

## Other rules
- Sensitivity belongs to each write, so a sector may have versions of both kinds.
- Neither a write nor its cleanup takes the last free block, so a worn drive stops taking writes before it stops purging.
- A write that has no room, or a purge that has no free block, tries to erase every block that holds nothing live, including the stuck ones.
- A stuck block takes no pages, even if it has blank ones. If it later erases, it goes back into use.
- A block that refuses, but holds no copy of the purged sectors, doesn't fail the purge. It shows only in `stuck_blocks()`.
- Of its own blocks that fit, a purge with no free block takes one whose pages needn't move into another of its own, if there is one, and then the one with the fewest live pages. A tie may go either way.
- If another block that it tries to free refuses, that one is stuck, and the purge tries the next that fits. A block whose pages are all live can fit too.
- A purge only moves pages into a block that it has to erase once no other block of their kind has a blank page. Those pages move twice, and count twice.
- If `purge_history` moves one of its sectors' current versions out of a block that then refuses, that block holds a copy, so the receipt names it and reports failure.
- A purge cleans up after one of its own blocks refuses even if it has nothing left to erase, since the next purge needs that room.
- A drive's `pages_moved` wraps around after 2^63 moves. A receipt's count stays right.
- An image that ends inside the mark is not an image, and one that ends inside the format number is damaged. The mark and then the format number are judged before the checksum, so a changed byte in either gives that reason, and not "damaged".
- An image needn't describe a history that could have happened. It opens if it meets the README's rules, as one does that reverses a sector's copies within a block.
