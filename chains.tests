test "an item can leave the head, the middle or the end of its chain" {
  var chains = Chains(2, 3)
  for item in 0..3 { chains.push(1, item) }

  removed = each(0..3)
  chains.remove(removed)
  expect chains.items(1) == [2, 1, 0].filter(item => item != removed)
  expect chains.head(0) is none
}

test "empty chains can be dropped and added, and the others keep their items" {
  var chains = Chains(3, 4)
  for item in 0..3 { chains.push(1, item) }

  chains.set_chain_count(each(2, 3, 9))
  chains.set_chain_count(4)
  expect chains.head(2) is none and chains.head(3) is none

  chains.push(3, 3)
  chains.remove(2)
  expect chains.items(1) == [1, 0] and chains.headed_by(1) == 1
  expect chains.items(3) == [3] and chains.headed_by(3) == 3
}

type ChainNumber = Int where 0 <= it < 3
type Item = Int where 0 <= it < 6

// Each step takes the item out if it's in a chain, and otherwise pushes it on the given one.
test "chains agree with plain lists" (steps: List<(ChainNumber, Item)>) {
  var chains = Chains(3, 6), model = List.filled(3, List<Int>())
  for (target, item) in steps {
    if model.find_where(items => items.has(item)) is some(holder) {
      chains.remove(item)
      model[holder].retain(other => other != item)
    } else {
      chains.push(target, item)
      model[target].insert(0, item)
    }

    for chain, items in model {
      expect chains.items(chain) == items
      for at, member in items { expect chains.next_older(member) == items.get(at + 1) }
      if items.first() is some(head) { expect chains.headed_by(head) == chain }
    }
  }
}
