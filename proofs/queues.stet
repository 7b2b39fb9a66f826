// Why the blocks' positions are enough to put a pool's queues back in the same order.

part of pool

pub spec fn Pool.has_positions(self, positions: [u32]) -> Bool {
  @closed.has_positions(positions)
    and (every at, block in @free.items() { positions[block] == at })
    and every block, state in @blocks { state.stage is :free | :closed or positions[block] == 0 }
}

pub spec fn Pool.is_ordered_by(self, positions: [u32]) -> Bool {
  @closed.is_ordered_by(positions) and every at, block in @free.items() {
    every earlier in 0..at { positions[@free.items()[earlier]] <= positions[block] }
  }
}

pub spec fn can_be_restored(states: [Block]) -> Bool {
  every block, state in states {
    state.stage is not :withdrawn
      and (if state.stage is :free | :stuck { state.live_pages == 0 })
      and every other, rival in states {
        if state.stage is :open and rival.stage is :open and other != block {
          rival.sensitivity != state.sensitivity
        }
      }
  }
}

// A free block's sensitivity is left out, since it's set again when the block is opened.
pub spec fn Pool.has_same_blocks(self, other: Pool) -> Bool {
  @pages_per_block == other.pages_per_block
    and @block_count() == other.block_count()
    and every block in 0..@block_count() {
      @state(block) == other.state(block)
        or (@state(block).stage is :free and other.state(block).stage is :free)
    }
}

// The same blocks will be opened, and picked by cleanup, in the same order.
pub spec fn Pool.has_same_order(self, other: Pool) -> Bool {
  @has_same_blocks(other)
    and @free.items() == other.free.items()
    and @closed.has_same_order(other.closed)
}

pub proof fn positions_give_the_order(saved: Pool, restored: Pool, positions: [u32]) {
  require saved.has_positions(positions)
  require restored.has_same_blocks(saved) and restored.is_ordered_by(positions)
  claim restored.has_same_order(saved)

  chains.positions_give_the_order(saved.closed, restored.closed, positions)
  free_blocks_are_queued(saved)
  free_blocks_are_queued(restored)
  prove every block in restored.free.items() { saved.free.items().has(block) }
  queues_agree(saved.free.items(), restored.free.items(), positions)
}

pub proof fn order_gives_the_positions(pool: Pool, other: Pool, positions: [u32]) {
  require pool.has_same_order(other) and other.has_positions(positions)
  claim pool.has_positions(positions)

  chains.order_gives_the_positions(pool.closed, other.closed)
}

pub proof fn positions_are_unique(pool: Pool, a: [u32], b: [u32]) {
  require pool.has_positions(a) and pool.has_positions(b)
  claim a == b

  free_blocks_are_queued(pool)
}

// The queue has as many different free blocks as there are, so it has them all.
proof fn free_blocks_are_queued(pool: Pool) {
  claim every block, state in pool.blocks {
    if state.stage is :free {
      any queued in pool.free.items() { queued == block }
    }
  }

  numbers = range_list(0, pool.blocks.size)
  free = numbers.filter(block => pool.state(block).stage is :free)
  prove numbers.map(block => pool.state(block)) == pool.blocks
  prove free.size == pool.free_block_count()
  pigeonhole(pool.free.items(), block => Int(block), free)
}

proof fn queues_agree(a: [u32], b: [u32], positions: [u32]) {
  require (every block in a { b.has(block) }) and (every block in b { a.has(block) })
  require b.all_distinct(block => block)
  require every at, block in a { block < positions.size and positions[block] == at }
  require every at, block in b {
    every earlier in 0..at { positions[b[earlier]] <= positions[block] }
  }

  claim a == b

  if a.size > 0 { queues_agree(a[..a.size - 1], b[..b.size - 1], positions) }
}
