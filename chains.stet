// A fixed number of doubly linked chains, over items that are numbered from 0. An item is in at
// most one chain. An item costs eight bytes, a chain costs four, and a change takes constant time.

const no_link: u32 = 0xffff_ffff

// The first item of a chain has no newer item, so its `newer` holds the number of items plus the
// chain's number. That saves storing a chain's number beside each item.
type Links { newer: u32 = no_link, older: u32 = no_link }

pub type Chains { heads: List<u32>, links: List<Links> }

pub fn Chains.new(chain_count: Int, item_count: Int) -> Chains {
  require chain_count + item_count <= no_link

  Chains { heads: List.filled(chain_count, no_link), links: List.filled(item_count, Links {}) }
}

// Puts an item that's in no chain at the head of this one.
pub fn Chains.push(edit self, chain: Int, item: Int) {
  require @links[item].newer == no_link

  older = @heads[chain]
  @links[item] = Links { newer: u32(@links.size + chain), older }
  if older != no_link { @links[older].newer = u32(item) }
  @heads[chain] = u32(item)
}

// Takes an item out of its chain, wherever it is in it.
pub fn Chains.remove(edit self, item: Int) {
  require @links[item].newer != no_link

  Links { newer, older } = replace(edit @links[item], Links {})
  if older != no_link { @links[older].newer = newer }
  if newer < @links.size {
    @links[newer].older = older
  } else {
    @heads[newer - @links.size] = older
  }
}

// Returns the newest item of a chain.
pub fn Chains.head(self, chain: Int) -> Int? { item_at(@heads[chain]) }

// Returns the chain that has this item as its head.
pub fn Chains.headed_by(self, item: Int) -> Int {
  require @links.size <= @links[item].newer < no_link

  @links[item].newer - @links.size
}

// Returns a chain's items, newest first.
pub fn Chains.items(self, chain: Int) -> List<Int> {
  var items = List<Int>(), next = @head(chain)
  while next is some(item) {
    items.push(item)
    next = item_at(@links[item].older)
  }

  items
}

pub fn Chains.size_in_bytes(self) -> Int { 4 * @heads.size + 8 * @links.size }

fn item_at(link: u32) -> Int? {
  if link == no_link { none } else { Int(link) }
}
