// Why the items' positions are enough to put chains back in the same order.

part of chains

// Returns how many items of this one's chain are older.
pub spec fn Chains.position(self, item: Int) -> Int {
  opaque

  claim 0 <= result <= @item_count()

  range_list(0, @item_count()).count(other => @is_older(other, item))
}

pub spec fn Chains.has_place(self, item: Int, place: Place?) -> Bool {
  @chain_of(item) == chain_in(place)
    and if place is some(member) { member.position == @position(item) }
}

pub spec fn Chains.has_places(self, places: [Place?]) -> Bool {
  places.size == @item_count() and every item, place in places { @has_place(item, place) }
}

// This says nothing of an item that's in no chain.
pub spec fn Chains.has_positions(self, positions: [u32]) -> Bool {
  positions.size == @item_count() and every item, position in positions {
    @chain_of(item) == nothing or position == @position(item)
  }
}

pub spec fn Chains.is_ordered_by(self, positions: [u32]) -> Bool {
  positions.size == @item_count() and every a in 0..positions.size {
    every b in 0..positions.size {
      if @is_older(a, b) { positions[a] <= positions[b] }
    }
  }
}

pub spec fn Chains.has_same_members(self, other: Chains) -> Bool {
  @chain_count() == other.chain_count()
    and @item_count() == other.item_count()
    and every item in 0..@item_count() { @chain_of(item) == other.chain_of(item) }
}

// Each chain has the same items, in the same order.
pub spec fn Chains.has_same_order(self, other: Chains) -> Bool {
  @has_same_members(other) and every a in 0..@item_count() {
    every b in 0..@item_count() { @is_older(a, b) == other.is_older(a, b) }
  }
}

proof fn position_follows_link(chains: Chains, item: Int) {
  spec older = chains.links[item].older

  require 0 <= item < chains.item_count() and chains.chain_of(item) != nothing

  claim chains.position(item) == if older == no_link { 0 } else { chains.position(older) + 1 }

  if older != no_link {
    count_differs_at(
      range_list(0, chains.item_count()),
      older,
      other => chains.is_older(other, item),
      other => chains.is_older(other, older),
    )
  }
}

proof fn older_items_come_first(chains: Chains, a: Int, b: Int) {
  require chains.is_older(a, b)
  decreases chains.position(b)
  claim chains.position(a) < chains.position(b)

  position_follows_link(chains, b)
  if chains.links[b].older != a { older_items_come_first(chains, a, chains.links[b].older) }
}

pub proof fn positions_give_the_order(saved: Chains, restored: Chains, positions: [u32]) {
  require saved.has_positions(positions)
  require restored.has_same_members(saved) and restored.is_ordered_by(positions)
  claim restored.has_same_order(saved)

  prove every a in 0..positions.size {
    every b in 0..positions.size { restored.is_older(a, b) == saved.is_older(a, b) }
  } by {
    if a != b and saved.chain_of(a) == saved.chain_of(b) and saved.chain_of(a) != nothing {
      if saved.is_older(a, b) { older_items_come_first(saved, a, b) }
    }
  }
}

pub proof fn order_gives_the_positions(chains: Chains, other: Chains) {
  require chains.has_same_order(other)
  claim every chain in 0..chains.chain_count() { chains.newest(chain) == other.newest(chain) }
  claim every item in 0..chains.item_count() { chains.position(item) == other.position(item) }
}
