fn small_chip() -> Chip {
  Chip(Geometry { blocks: 3, pages_per_block: 2, page_size: 2 })
}

test "pages are programmed in order within their block" {
  var chip = small_chip()
  expect chip.program(1, "ab") == 2
  expect chip.room(1) == 1 and chip.room(0) == 2
  expect chip.program(1, "cd") == 3
  expect chip.room(1) == 0
  expect chip.bytes == concat([[0xff; 4], "abcd", [0xff; 4]])
}

test "a copied page is in both places until one block is erased" {
  var chip = small_chip()
  source = chip.program(1, "ab")
  target = chip.copy_page(source, 2)
  expect chip.page(source) == "ab".bytes and chip.page(target) == "ab".bytes

  expect chip.erase(1)
  expect chip.room(1) == 2
  expect chip.bytes == concat([[0xff; 8], "ab", [0xff; 2]])
}

test "a faulty block keeps its data until the fault is cleared" {
  var chip = small_chip()
  page = chip.program(0, "ab")
  chip.set_erase_fault(0, true)
  expect not chip.erase(0)
  expect chip.page(page) == "ab".bytes and chip.room(0) == 1

  chip.set_erase_fault(0, false)
  expect chip.erase(0)
  expect not chip.bytes.contains("ab")
}

fn is_possible(blocks: Int, pages_per_block: Int, page_size: Int) -> Bool {
  Geometry { blocks, pages_per_block, page_size }.is_possible()
}

test is_possible {
  1, 1, 1                         => true
  0, 1, 1                         => false
  1, 0, 1                         => false
  1, 1, -1                        => false
  (1 << 31) - 1, 1, 4096          => true
  1 << 23, 256, 4096              => false
  1 << 10, 1 << 10, 1 << 28       => true
  1 << 10, 1 << 10, (1 << 28) + 1 => false
  Int.max_value(), Int.max_value(), Int.max_value() => false
}
