// Erases every block that holds a stale copy of the chosen sectors.
//
// Each of those blocks is withdrawn until the purge has tried it, and is then free or stuck. If the
// purge gives up for lack of room, the ones that are still withdrawn are stranded.

part of forgetflash

// Deletes the sectors, and erases every version of them from the chip. They read as none afterward,
// even if the receipt reports failure. If a sector doesn't exist, nothing is changed.
//
// Pass a document's sectors in one call, since purging them one by one would move the rest of them.
pub fn Drive.purge(edit self, sectors: [Int]) -> Receipt fails DriveError {
  claim fails == sectors.any(sector => not 0 <= sector < old @sector_count)
  claim if fails { identical(self, old self) }

  // After a success, nothing that was written to the sectors can be found on the raw chip.
  claim if succeeds and result.is_success() {
    every page in 0..@page_count() {
      @is_innocent(page, sectors) and not sectors.has(@owner(page))
    }
  }

  // The sectors read as none, and every other one reads as before.
  claim @has_same_setup(old self)
  claim if succeeds {
    every sector in 0..@sector_count {
      @version(sector) == if sectors.has(sector) { none } else { (old self).version(sector) }
    }
  }

  // A block that holds any version of them and won't erase is named, and makes the purge fail.
  claim if succeeds {
    every page in 0..@page_count() {
      if sectors.has((old self).owner(page)) and @chip.refuses(@block_at(page)) {
        result.names(@block_at(page)) and not result.is_success()
      }
    }
  }

  // Even after a failure, a block that isn't named gives nothing away.
  claim if succeeds {
    every page in 0..@page_count() { result.names(@block_at(page)) or @is_innocent(page, sectors) }
  }

  // If a block was free, a success has moved nothing but the neighbors of what it erased.
  claim if succeeds and result.is_success() and (old self).has_free_block() {
    every page in 0..@page_count() {
      (old self).holds_any_copy(@block_at(page), sectors) or @has_not_moved(old self, page)
    }
  }

  claim if succeeds {
    @agrees_with(result, sectors) and @counts_every_move(old self, result)
  }

  claim if succeeds and (old self).is_at_rest() { @had_room_for(result) }

  targets = @checked_targets(sectors)
  for done, sector in targets {
    invariant every page in 0..@page_count() {
      sectors.has(@owner(page)) or @has_not_moved(old self, page)
    }

    invariant @blames_fairly(old self) and if (old self).is_at_rest() { @is_at_rest() }
    invariant every other in 0..@sector_count {
      @version(other) == if targets[..done].has(other) { none } else { (old self).version(other) }
    }

    @supersede(sector)
  }

  prove every page in 0..@page_count() {
    if sectors.has(@owner(page)) { @is_stale(page) }
  }

  receipt = @erase_stale_copies(targets)
  prove every page in 0..@page_count() {
    if sectors.has(@owner(page)) { @is_stale(page) }
  }

  proof others_are_innocent(self, sectors)
  receipt
}

// Like `purge`, but each sector keeps its current version, and reads as before.
pub fn Drive.purge_history(edit self, sectors: [Int]) -> Receipt fails DriveError {
  claim fails == sectors.any(sector => not 0 <= sector < old @sector_count)
  claim if fails { identical(self, old self) }

  // After a success, only the sectors' current versions can be found on the raw chip.
  claim if succeeds and result.is_success() {
    every page in 0..@page_count() {
      (@is_innocent(page, sectors) or @is_current_version(page, sectors))
        and not @is_stale_copy(page, sectors)
    }
  }

  claim @has_same_data(old self)

  // A block that holds an earlier version and won't erase is named, and makes the purge fail.
  claim if succeeds {
    every page in 0..@page_count() {
      if (old self).is_stale_copy(page, sectors) and @chip.refuses(@block_at(page)) {
        result.names(@block_at(page)) and not result.is_success()
      }
    }
  }

  // If a block was free, a success has moved nothing but the neighbors of what it erased.
  claim if succeeds and result.is_success() and (old self).has_free_block() {
    every page in 0..@page_count() {
      (old self).holds_stale_copy(@block_at(page), sectors) or @has_not_moved(old self, page)
    }
  }

  claim if succeeds {
    @agrees_with(result, sectors) and @counts_every_move(old self, result)
  }

  claim if succeeds and (old self).is_at_rest() { @had_room_for(result) }

  receipt = @erase_stale_copies(@checked_targets(sectors))
  proof others_are_innocent(self, sectors)
  receipt
}

fn Drive.checked_targets(self, sectors: [Int]) -> List<Int> fails DriveError {
  claim fails == sectors.any(sector => not @has_sector(sector))
  claim if succeeds {
    @are_targets(result) and every sector: Int { result.has(sector) == sectors.has(sector) }
  }

  for sector in sectors { @check_sector(sector) }
  var targets = sectors.sorted()
  targets.dedup()
  targets
}

fn Drive.erase_stale_copies(edit self, take sectors: List<Int>) -> Receipt {
  proved require @are_targets(sectors)

  claim @has_same_data(old self) and @keeps_unerasable_copies(old self)
  claim @agrees_with(result, sectors) and @counts_every_move(old self, result)
  claim @blames_fairly(old self)
  claim if (old self).is_at_rest() { @is_at_rest() and @had_room_for(result) }
  claim if result.is_success() and (old self).has_free_block() {
    every page in 0..@page_count() {
      (old self).holds_stale_copy(@block_at(page), sectors) or @has_not_moved(old self, page)
    }
  }

  moved_before = @pages_moved
  found = @find_stale_copies(sectors)
  @erase_blocks(found.blocks)

  // Success depends on what the chains say is left, and not on what the steps above set out to do.
  left = @find_blocks_left(sectors)
  unerased = Set.of(left.refused + left.stranded)
  erased_blocks = found.blocks.filter(block => not unerased.has(block))
  proof stages_add_up(@pool.states())

  // An importer has to find this proof again, and these steps keep its search short.
  prove every block in found.blocks {
    if @chip.refuses(block) { left.has(block) }
  }

  prove every block in left.refused { @holds_stale_page(block) and @has_refused(block) }
  prove every block in left.stranded {
    @holds_stale_page(block) and @pool.free_block_count() == 0 and @has_nothing_to_empty()
  }

  prove every block in erased_blocks { not @chip.refuses(block) and not left.has(block) }
  prove left.stranded.size == 0 or (@is_out_of_room() and @has_nothing_to_empty())

  Receipt {
    sectors,
    copies_found: found.count,
    pages_moved: @pages_moved -% moved_before,
    erased_blocks,
    refused_blocks: left.refused,
    stranded_blocks: left.stranded,
  }
}

// The blocks are in order, and without repeats.
type StaleCopies { count: Int, blocks: List<Int> }

fn Drive.find_stale_copies(self, sectors: [Int]) -> StaleCopies {
  proved require @are_targets(sectors)

  claim result.blocks.all_distinct(block => block)
  claim every block in result.blocks { @holds_stale_copy(block, sectors) }
  claim every page in 0..@page_count() {
    if @is_stale_copy(page, sectors) { result.blocks.has(@block_at(page)) }
  }

  var count = 0, blocks = Set<Int>()
  proof pigeonhole_in_range(sectors, sector => sector, 0, @sector_count)
  for done, sector in sectors {
    invariant 0 <= count <= done * (1 << 31)
    invariant every block in blocks { @holds_stale_copy(block, sectors) }
    invariant every page in 0..@page_count() {
      if @is_stale_copy(page, sectors[..done]) { blocks.has(@block_at(page)) }
    }

    pages = @copies.items(sector)
    for seen, page in pages {
      invariant 0 <= count <= done * (1 << 31) + seen
      invariant every block in blocks { @holds_stale_copy(block, sectors) }
      invariant every other in 0..@page_count() {
        if @is_stale_copy(other, sectors[..done]) { blocks.has(@block_at(other)) }
      }

      invariant every other in pages[..seen] { @live.has(other) or blocks.has(@block_at(other)) }

      if @live.has(page) { continue }
      count += 1
      blocks.add(@chip.geometry.block_of(page))
    }
  }

  StaleCopies { count, blocks: blocks.keys().sorted() }
}

// Erases as many of the blocks as it can, in two passes. The first just goes through them, which is
// all that a drive needs until it's badly worn. The second can make room for any that are left, but
// it has to build tables of all the chip's blocks, so only a purge that needs it pays for that.
// They also break ties differently, so using just the second would change which page goes where.
fn Drive.erase_blocks(edit self, blocks: [Int]) {
  proved require @are_in_use(blocks)

  claim @has_same_data(old self) and @keeps_unerasable_copies(old self)
  claim @blames_fairly(old self) and if (old self).is_at_rest() { @is_at_rest() }
  claim if @will_all_erase(blocks) and (old self).has_free_block() {
    @only_moved_out_of(old self, blocks)
  }

  claim every page in 0..@page_count() {
    block = @block_at(page)
    if @is_stale(page) and not @has_refused(block) {
      (@is_still_stale(old self, page) and not blocks.has(block))
        or (@stage(block) is not :stuck and @is_out_of_room() and @has_nothing_to_empty())
    }
  }

  if blocks.is_empty() { return }

  // All are withdrawn before any is emptied, so that no page moves into a block that has to go.
  @withdraw_all(blocks)

  var has_erased_dead_blocks = false
  @erase_dead_blocks_once(edit has_erased_dead_blocks)
  prove @only_purged(old self, blocks)

  // The emptiest go first, since they make room for the others and lose least by refusing.
  order = blocks.sorted_by(block => @pool.live_pages(block))
  prove every block: Int { order.has(block) == blocks.has(block) }
  spec before_first = self
  @erase_in_order(order)
  proof passes_add_up(old self, before_first, self, blocks)
  withdrawn = @still_withdrawn(order)
  if withdrawn.is_empty() { return }

  prove order.has(withdrawn[0]) and @stage(withdrawn[0]) is :withdrawn
  spec before_second = self
  @erase_making_room(edit has_erased_dead_blocks)
  proof passes_add_up(old self, before_second, self, blocks)
  stranded = @still_withdrawn(withdrawn)
  if stranded.is_empty() { return }

  prove @pool.has_block(stranded[0]) and @stage(stranded[0]) is :withdrawn
  @strand(stranded)
}

fn Drive.withdraw_all(edit self, blocks: [Int]) {
  proved require every block in blocks { @pool.has_block(block) and @stage(block) is not :free }

  claim @only_staged(old self, blocks, :withdrawn)

  for done, block in blocks {
    invariant @only_staged(old self, blocks[..done], :withdrawn)

    @pool.withdraw(block)
  }
}

// If no block is free, erases those that have nothing live. Once in a purge is enough, since every
// block that's emptied afterward is tried there and then.
fn Drive.erase_dead_blocks_once(edit self, edit is_done: Bool) {
  proved require if is_done { @has_none_erasable() }

  claim @only_cleaned(old self, nothing) and @only_moved_out_of(old self, [])
  claim @keeps_idle_blocks(old self, nothing)
  claim if (old self).has_free_block() { identical(self, old self) } else { is_done }
  claim if is_done { @has_none_erasable() }

  if is_done or @pool.free_count() > 0 { return }
  @erase_dead_blocks()
  is_done = true
}

// The first pass tries each block in turn, unless there's no room to empty it.
fn Drive.erase_in_order(edit self, blocks: [Int]) {
  proved require @are_withdrawn(blocks)

  claim @only_tried_withdrawn(old self) and @keeps_withdrawn_except(old self, blocks)
  claim if (old self).has_none_erasable() { @has_none_erasable() }
  claim if @will_all_erase(blocks) { @only_moved_out_of(old self, blocks) }
  claim if @are_withdrawn(blocks) {
    identical(self, old self) and every block in blocks { not @has_room_to_empty(block) }
  }

  claim if (old self).has_free_block() and @will_all_erase(blocks) {
    every block in blocks { @stage(block) is not :withdrawn }
  }

  // Cleanup follows a refusal even if nothing is left to erase, since the next purge needs the
  // room.
  claim if @ends_in_refusal(blocks) { @has_regained_room() }

  for done, block in blocks {
    invariant every at in done..blocks.size { @stage(blocks[at]) is :withdrawn }
    invariant if @will_all_erase(blocks) { @only_moved_out_of(old self, blocks) }
    invariant if @are_withdrawn(blocks) {
      identical(self, old self)
        and every passed in blocks[..done] { not @has_room_to_empty(passed) }
    }

    invariant if (old self).has_free_block() and @will_all_erase(blocks) {
      @has_free_block() and every passed in blocks[..done] { @stage(passed) is not :withdrawn }
    }

    // Every refusal is followed by cleanup, and not only the last.
    invariant if @ends_in_refusal(blocks[..done]) { @has_regained_room() }

    if not @can_empty(block) { continue }
    spec before = self
    @purge_block(block)
    proof reclaiming_adds_up(old self, before, self, block)
  }
}

// The second pass tries the blocks that are still withdrawn, the emptiest first. Whenever there's
// no room to empty that one, it makes some as room.stet says. It only stops early if no block fits.
fn Drive.erase_making_room(edit self, edit has_erased_dead_blocks: Bool) {
  proved require if has_erased_dead_blocks { @has_none_erasable() }

  claim @only_tried_withdrawn(old self)
  claim every block in 0..@chip.geometry.blocks {
    if @stage(block) is :withdrawn {
      @live_count(block) > 0 and @is_out_of_room() and @has_nothing_to_empty()
    }
  }

  var withdrawn = @rank_withdrawn_blocks()
  var donors = Donors { ordinary: @find_donors(:ordinary), sensitive: @find_donors(:sensitive) }

  while @emptiest_withdrawn(withdrawn) is some(emptiest) {
    // The tables stay true as it goes, so the blocks needn't be scanned again.
    invariant @only_tried_withdrawn(old self) and @has_withdrawn_ranked_in(withdrawn)
    invariant @has_every_donor_in(donors.ordinary, :ordinary)
      and @has_every_donor_in(donors.sensitive, :sensitive)
    decreases (@withdrawn_count(), @pool.busy_count())

    spec at_top = self
    @erase_dead_blocks_once(edit has_erased_dead_blocks)
    proof reclaiming_adds_up(old self, at_top, self, nothing)
    proof withdrawn_count_follows(at_top, self, nothing)
    prove every block in 0..@chip.geometry.blocks {
      if @stage(block) is :withdrawn { @live_count(emptiest) <= @live_count(block) }
    }

    spec before = self
    if @can_empty(emptiest) {
      withdrawn.remove(emptiest)
      @purge_block(emptiest)
      proof withdrawn_count_follows(before, self, emptiest)
      continue
    }

    prove @are_all_withdrawn_live()
    @gather(edit donors.ordinary, :ordinary)
    @gather(edit donors.sensitive, :sensitive)
    block = @choose_block(withdrawn, donors) else return
    @erase_by_sharing(block, donors.ready(@pool.sensitivity(block)), edit withdrawn)
    proof withdrawn_count_follows(before, self, block)
  }
}

// Tries one of the purge's own blocks, and cleans up if it refuses.
fn Drive.purge_block(edit self, block: Int) {
  proved require @pool.has_block(block) and @stage(block) is :withdrawn
  proved require @has_room_to_empty(block)

  claim @has_reclaimed(old self, block) and @keeps_idle_blocks(old self, nothing)
  claim if @chip.refuses(block) {
    @has_regained_room()
  } else {
    @has_free_block() and @only_moved_out_of(old self, [block])
  }

  if not @reclaim(block) { @regain_room() }
}

// A block that refuses has used up room and given none back. This keeps a free block beyond the
// working ones, so that the purge can carry on after the next refusal too.
fn Drive.regain_room(edit self) {
  claim @only_cleaned(old self, nothing) and @has_regained_room()
  claim @has_no_new_waste(old self) and @keeps_idle_blocks(old self, nothing)
  claim before Drive.clean_one_block(drive) { drive.pool.free_block_count() < 3 }

  while @pool.free_count() <= working_blocks {
    invariant @only_cleaned(old self, nothing)
    decreases @wasteful_blocks(@chip.geometry.blocks)

    if not @clean_one_block() { return }
  }
}

fn Drive.still_withdrawn(self, blocks: [Int]) -> List<Int> {
  proved require blocks.all_distinct(block => block)
    and every block in blocks { @pool.has_block(block) }

  claim @are_withdrawn(result) and every block in result { blocks.has(block) }
  claim every block in 0..@chip.geometry.blocks {
    if blocks.has(block) and @stage(block) is :withdrawn { result.has(block) }
  }

  blocks.filter(block => @pool.stage(block) is :withdrawn)
}

// Gives up on these blocks, and leaves them for cleanup.
fn Drive.strand(edit self, blocks: [Int]) {
  proved require @are_withdrawn(blocks) and @are_stranded(blocks) and @has_nothing_to_empty()

  claim identical(self, Drive { ..old self, pool: @pool })
  claim @pool.busy_count() <= (old @pool).busy_count()
  claim @are_stranded(blocks) and @has_nothing_to_empty()
  claim every block in 0..@chip.geometry.blocks {
    if blocks.has(block) or (old self).stage(block) is :open | :closed {
      @stage(block) is :open | :closed
    } else {
      @stage(block) == (old self).stage(block)
    }
  }

  for done, block in blocks {
    invariant @only_staged(old self, blocks[..done], :closed)

    @pool.close(block)
  }

  @open_roomiest_blocks()
  proof staging_makes_no_room(old self, self)
}

// A stranded block may have been the open one. Cleanup only moves pages into an open block, so this
// leaves it the most room that it can have.
fn Drive.open_roomiest_blocks(edit self) {
  claim @only_reopened(old self)
  claim every block in 0..@chip.geometry.blocks { not @hides_room(block) }

  for block in 0..@chip.geometry.blocks {
    invariant @only_reopened(old self)
    invariant every passed in 0..block { not @hides_room(passed) }

    if @pool.stage(block) is :closed and @chip.room(block) > @open_room(@pool.sensitivity(block)) {
      @pool.reopen(block)
    }
  }
}

type BlocksLeft { refused: List<Int>, stranded: List<Int> }

spec fn BlocksLeft.has(self, block: Int) -> Bool { @refused.has(block) or @stranded.has(block) }

// Returns the blocks that still hold stale copies of these sectors.
fn Drive.find_blocks_left(self, sectors: [Int]) -> BlocksLeft {
  proved require @are_targets(sectors)

  claim every page in 0..@page_count() {
    if @is_stale_copy(page, sectors) { result.has(@block_at(page)) }
  }

  claim every block in result.refused {
    @holds_stale_copy(block, sectors) and @stage(block) is :stuck
  }

  claim every block in result.stranded {
    @holds_stale_copy(block, sectors) and @stage(block) is not :stuck
  }

  blocks = @find_stale_copies(sectors).blocks
  BlocksLeft {
    refused: blocks.filter(block => @pool.is_stuck(block)),
    stranded: blocks.filter(block => not @pool.is_stuck(block)),
  }
}
