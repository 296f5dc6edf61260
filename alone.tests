// Compares calls that run alone with the plain heap. interleavings.tests has those that overlap.
//
// One check is given three mixes of calls, since a single mix would seldom make a long run of any
// one kind.

import ./helpers { outcome_of }
import ./holes { Block, Client, Contention, Heap }
import ./model { Model, expect_heap_to_match }
import ./stepping { Request }

type Small = Int where 1 <= it <= 12
data Setup { scale: Small, alignment: Small, zones: Small, takes_turns: Bool }

// Makes a request for each draw, from the blocks and holes as they are by then. The heap has room
// for `units` of the smallest blocks, times the setup's scale.
fn expect_to_agree<Draw>(
  setup: Setup,
  units: Int,
  draws: [Draw],
  request_for: fn(Draw, [Block]) -> Request,
) {
  var model = Model(units * setup.scale * setup.alignment, setup.alignment)
  with Heap = model.empty_heap(setup.zones) {
    var client = Client(setup.takes_turns)
    for draw in draws {
      request = request_for(draw, model.blocks())
      expect outcome_of(edit client, request) == model.answer(request)
      expect_heap_to_match(model)
    }

    expect client.contention == Contention {}
  }
}

fn pick_from(blocks: [Block], pick: u8) -> Block { blocks[Int(pick) % blocks.size] }

type Action = allocate(Small) | free_a_block(u8) | free_anywhere(Small)

test "allocations and frees that run alone agree with a plain heap" (
  setup: Setup,
  actions: List<Action>,
) {
  expect_to_agree(setup, units: 4, actions, (action, blocks) => match action {
    :allocate(size) => :allocate(size)
    :free_a_block(pick) => :free(pick_from(blocks, pick).offset)
    :free_anywhere(offset) => :free(offset)
  })
}

type Number = Int where -1 <= it <= 40
type Change = allocate(Number) | free(u8) | shrink_a_block(u8, u8) | shrink_anywhere(Number, Number)

test "shrinks that run alone agree with a plain heap" (setup: Setup, changes: List<Change>) {
  expect_to_agree(setup, units: 8, changes, (change, blocks) => match change {
    :allocate(size) => :allocate(size)
    :free(pick) => :free(pick_from(blocks, pick).offset)
    :shrink_a_block(pick, bytes) => {
      block = pick_from(blocks, pick)
      :shrink(block.offset, 1 + Int(bytes) % (block.size + 1))
    }
    :shrink_anywhere(offset, size) => :shrink(offset, size)
  })
}

type Wanted = Int where 0 <= it <= 12
data Trade { picks: (u8?, u8?, u8?), stray: u8, sizes: List<Wanted> }

// Most of the offsets and sizes are good ones, or few swaps would be made.
fn swap_for(trade: Trade, blocks: [Block]) -> Request {
  var in_use = blocks.filter(block => not block.is_free), offsets = List<Int>()
  for pick in [trade.picks.0, trade.picks.1, trade.picks.2] {
    if pick is some(n) and not in_use.is_empty() {
      offsets.push(in_use.remove(Int(n) % in_use.size).offset)
    }
  }

  if trade.stray % 16 == 1 { offsets.push(Int(trade.stray) / 16) }
  sizes = trade.sizes.first_items(6).map(size => if trade.stray == 2 { size } else { 2 * size + 1 })
  :swap(offsets, sizes)
}

test "swaps that run alone agree with a plain heap" (setup: Setup, trades: List<Trade>) {
  expect_to_agree(setup, units: 8, trades, swap_for)
}
