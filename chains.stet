// Doubly linked chains, over a fixed number of items that are numbered from 0. An item is in at
// most one chain. It costs eight bytes, and joins or leaves in constant time. A chain costs four.

part proofs/positions

const no_link: u32 = 0xffff_ffff

// In claims, this stands for no chain or no item.
pub const nothing = -1

// The first item of a chain has no newer item, so its `newer` holds the number of items plus the
// chain's number. That saves storing a chain's number beside each item.
type Links { newer: u32 = no_link, older: u32 = no_link }

// What the links stand for: the chain that each item is in, and when it joined.
spec data Members { chains: List<Int>, times: List<Int>, now: Int }

pub type Chains { heads: List<u32>, links: List<Links>, members: ProofOnly<Members> }
  claim @heads.size + @links.size <= no_link
  claim @members.chains.size == @links.size and @members.times.size == @links.size
  claim every time in @members.times { time <= @members.now }
  claim every item, link in @links {
    chain = @chain_of(item)
    if chain == nothing { link.newer == no_link } else { 0 <= chain < @heads.size }
  }
  // A chain's head is one of its members, and says which chain it heads.
  claim every chain, head in @heads {
    head == no_link or (@chain_of(head) == chain and @links[head].newer == @links.size + chain)
  }
  // A member's links lead to members of the same chain, whose own links lead back to it.
  claim every item, link in @links {
    if @chain_of(item) != nothing and link.older != no_link {
      @is_older(link.older, item) and @links[link.older].newer == item
    }
  }
  claim every item, link in @links {
    if @chain_of(item) != nothing {
      if link.newer < @links.size {
        @is_older(item, link.newer) and @links[link.newer].older == item
      } else {
        link.newer == @links.size + @chain_of(item) and @heads[@chain_of(item)] == item
      }
    }
  }
  // Following the links from the head skips no member.
  claim every item in 0..@links.size {
    if @chain_of(item) != nothing {
      head = @heads[@chain_of(item)]
      head == item or @is_older(item, head)
    }
  }
  claim every item, link in @links {
    every other in 0..@links.size {
      if @is_older(other, item) { other == link.older or @is_older(other, link.older) }
    }
  }

pub spec fn Chains.chain_count(self) -> Int { @heads.size }

pub spec fn Chains.item_count(self) -> Int { @links.size }

pub spec fn Chains.chain_of(self, item: Int) -> Int { @members.chains.get(item) else nothing }

pub spec fn Chains.newest(self, chain: Int) -> Int {
  if 0 <= chain < @heads.size and @heads[chain] != no_link { Int(@heads[chain]) } else { nothing }
}

spec fn Chains.joined_at(self, item: Int) -> Int { @members.times.get(item) else 0 }

// Both are in one chain, which `item` joined first.
pub spec fn Chains.is_older(self, item: Int, other: Int) -> Bool {
  @chain_of(item) != nothing
    and @chain_of(item) == @chain_of(other)
    and @joined_at(item) < @joined_at(other)
}

// The item is now in this chain, or in none, and every other item is where it was.
pub spec fn Chains.only_moved(self, before: Chains, item: Int, chain: Int) -> Bool {
  @chain_count() == before.chain_count()
    and @item_count() == before.item_count()
    and every other in 0..@item_count() {
      @chain_of(other) == if other == item { chain } else { before.chain_of(other) }
    }
}

// Every item is where it was, in the same chain and the same order.
pub spec fn Chains.has_same_items(self, before: Chains) -> Bool {
  identical(@links, before.links) and identical(@members, before.members)
}

pub fn Chains.new(chain_count: Int, item_count: Int) -> Chains {
  require chain_count >= 0 and item_count >= 0 and chain_count + item_count <= no_link

  claim result.chain_count() == chain_count and result.item_count() == item_count
  claim every item in 0..item_count { result.chain_of(item) == nothing }

  spec items = range_list(0, item_count)
  Chains {
    heads: List.filled(chain_count, no_link),
    links: List.filled(item_count, Links {}),
    members: proof_only(
      Members { chains: items.map(_ => nothing), times: items.map(_ => 0), now: 0 }
    ),
  }
}

// Adds empty chains at the end, or drops empty ones from it.
pub fn Chains.set_chain_count(edit self, chain_count: Int) {
  require chain_count >= 0 and chain_count + @links.size <= no_link
  proved require every chain in chain_count..@chain_count() { @newest(chain) == nothing }

  claim @chain_count() == chain_count and @has_same_items(old self)
  claim every chain: Int { @newest(chain) == (old self).newest(chain) }

  // Growing or truncating the list in place would leave it holding more memory than it needs.
  @heads = List.filled_by(chain_count, chain => @heads.get(chain) else no_link)
}

// Puts an item that's in no chain at the head of this one.
pub fn Chains.push(edit self, chain: Int, item: Int) {
  require 0 <= chain < @heads.size and @links[item].newer == no_link

  claim @only_moved(old self, item, chain)
  claim every other in 0..@chain_count() {
    @newest(other) == if other == chain { item } else { (old self).newest(other) }
  }

  older = @heads[chain]
  @links[item] = Links { newer: u32(@links.size + chain), older }
  if older != no_link { @links[older].newer = u32(item) }
  @heads[chain] = u32(item)
  @members = proof_only(
    Members {
      chains: @members.chains.with_item_at(item, chain),
      times: @members.times.with_item_at(item, @members.now + 1),
      now: @members.now + 1,
    }
  )
}

// Takes an item out of its chain, wherever it is in it.
pub fn Chains.remove(edit self, item: Int) {
  require @links[item].newer != no_link

  claim @only_moved(old self, item, nothing)
  claim every chain in 0..@chain_count() {
    (old self).newest(chain) == item or @newest(chain) == (old self).newest(chain)
  }

  Links { newer, older } = replace(edit @links[item], Links {})
  if older != no_link { @links[older].newer = newer }
  if newer < @links.size {
    @links[newer].older = older
  } else {
    @heads[newer - @links.size] = older
  }

  @members = proof_only(Members { ..@members, chains: @members.chains.with_item_at(item, nothing) })
}

// Returns the newest item of a chain.
pub fn Chains.head(self, chain: Int) -> Int? {
  require 0 <= chain < @heads.size

  claim (result else nothing) == @newest(chain)
  claim if result is some(item) { 0 <= item < @item_count() and @chain_of(item) == chain }
  claim if result is none {
    every item in 0..@item_count() { @chain_of(item) != chain }
  }

  item_at(@heads[chain])
}

// Returns the chain that has this item as its head.
pub fn Chains.headed_by(self, item: Int) -> Int {
  require @links.size <= @links[item].newer < no_link

  claim result == @chain_of(item) and @newest(result) == item

  @links[item].newer - @links.size
}

// Returns a chain's items, newest first.
pub fn Chains.items(self, chain: Int) -> List<Int> {
  require 0 <= chain < @heads.size

  claim every item in result { 0 <= item < @item_count() and @chain_of(item) == chain }
  claim every item in 0..@item_count() {
    if @chain_of(item) == chain { result.has(item) }
  }

  claim result.all_distinct(item => item) and result.size <= @item_count()
  claim every newer, item in result { @position(item) == result.size - 1 - newer }

  // No chain reaches this bound. It shows that the walk ends, even to a check that reads no claims.
  var items = List<Int>(), next = @head(chain)
  for count in 0..=@links.size {
    invariant items.size == count
    invariant if next is some(rest) { 0 <= rest < @links.size and @chain_of(rest) == chain }

    // The walk only goes back in time, which is why it meets no item twice.
    invariant if next is some(rest) {
      every seen in items { @is_older(rest, seen) }
    }

    invariant every other in 0..@links.size {
      if @chain_of(other) == chain {
        items.has(other) or (next is some(rest) and (other == rest or @is_older(other, rest)))
      }
    }

    invariant every newer, seen in items {
      @position(seen) == count - newer + if next is some(rest) { @position(rest) } else { -1 }
    }

    item = next else break
    proof position_follows_link(self, item)
    items.push(item)
    next = item_at(@links[item].older)
  }

  proof pigeonhole_in_range(items, item => item, 0, @links.size)
  items
}

// Returns the next item of this one's chain, going from the newest to the oldest.
pub fn Chains.next_older(self, item: Int) -> Int? {
  require 0 <= item < @links.size
  proved require @chain_of(item) != nothing

  claim if result is some(older) {
    0 <= older < @item_count() and @is_older(older, item) and @position(older) < @position(item)
  }

  claim every other in 0..@item_count() {
    if @is_older(other, item) {
      result is some(older) and (other == older or @is_older(other, older))
    }
  }

  proof position_follows_link(self, item)
  item_at(@links[item].older)
}

// Where an item is: its chain, and how many items of that chain are older.
pub data Place { chain: u32, position: u32 }

pub spec fn chain_in(place: Place?) -> Int {
  if place is some(member) { Int(member.chain) } else { nothing }
}

// Returns the place of each item, or none for one that's in no chain.
pub fn Chains.places(self) -> List<Place?> {
  claim @has_places(result)

  var places = List<Place?>.filled(@links.size, none)
  for chain in 0..@heads.size {
    items = @items(chain)
    for newer, item in items {
      invariant every other, place in places {
        if @chain_of(other) < chain or items[..newer].has(other) {
          @has_place(other, place)
        } else {
          place is none
        }
      }

      places[item] = Place { chain: u32(chain), position: u32(items.size - 1 - newer) }
    }
  }

  places
}

// Undoes `places`. The positions only decide the order, so a gap or a tie in them does no harm.
pub fn Chains.restore(chain_count: Int, places: [Place?]) -> Chains {
  require chain_count >= 0 and chain_count + places.size <= no_link
  proved require every place in places {
    if place is some(member) { member.chain < chain_count }
  }

  claim result.chain_count() == chain_count and result.item_count() == places.size
  claim every item, place in places { result.chain_of(item) == chain_in(place) }
  claim result.is_ordered_by(places.map(place => place?.position else 0))

  var chains = Chains(chain_count, places.size)
  positions = places.map(place => place?.position else 0)
  order = oldest_first(positions)
  for done, item in order {
    invariant chains.is_ordered_by(positions)
    invariant chains.chain_count() == chain_count and chains.item_count() == places.size
    invariant every other, place in places {
      chains.chain_of(other) == if order[..done].has(other) { chain_in(place) } else { nothing }
    }

    prove every other in 0..places.size {
      chains.chain_of(other) == nothing or positions[other] <= positions[item]
    }

    if places[item] is some(place) { chains.push(place.chain, item) }
  }

  chains
}

// Returns the items in the order of their positions.
pub fn oldest_first(positions: [u32]) -> List<Int> {
  claim result.size == positions.size and result.all_distinct(item => item)
  claim every item in result { 0 <= item < positions.size }
  claim every item in 0..positions.size { result.has(item) }
  claim every at, item in result {
    every earlier in result[..at] { positions[earlier] <= positions[item] }
  }

  var items = List.filled_by(positions.size, item => item)
  items.sort_by_int(item => positions[item])
  items
}

pub fn Chains.size_in_bytes(self) -> Int { 4 * @heads.size + 8 * @links.size }

fn item_at(link: u32) -> Int? {
  if link == no_link { none } else { Int(link) }
}
