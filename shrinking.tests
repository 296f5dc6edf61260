// Examples of shrinks that run alone. alone.tests has generated ones, and interleavings.tests has
// those that overlap other calls.

import ./helpers { fill, hole, span, used }
import ./holes { Client, Contention, Heap }
import ./plans { Merge }

with Heap = holes.new(64, alignment: 8, zones: 4) catch _ { panic("the layout is good") }

test "a block on a full heap keeps its offset, and what's cut off can be allocated at once" {
  fill([32, 32])
  Client(takes_turns: each(false, true)).shrink(0, 9)
  expect holes.blocks() == [used(0, 16), hole(16, 16), used(32, 32)]
  expect Client().allocate(16) == 16
}

test "a block that has been shrunk is freed at its new size" {
  fill([64])
  var client = Client()
  client.shrink(0, 1)
  expect holes.blocks() == [used(0, 8), hole(8, 56)]
  client.free(0)
  expect holes.blocks() == [hole(0, 64)]
}

test "a shrink to the same size changes nothing, and nor does one that's refused" {
  fill([32, 32])
  var client = Client()
  for size in [32, 25] { client.shrink(0, size) }
  expect client.shrink(each(8, 0, -1), each(0, Int.min_value())) fails :bad_size
  for offset in [8, 64, -1, Int.min_value(), Int.max_value()] {
    for size in [1, 100, Int.max_value()] {
      expect client.shrink(offset, size) fails :not_allocated
    }
  }

  for size in [33, 64, 65, 1 << 62, Int.max_value()] {
    expect client.shrink(0, size) fails :too_large
  }

  expect holes.blocks() == [used(0, 32), used(32, 32)] and client.contention == Contention {}
}

test "a swap can merge a shrunk block with what was cut off it" {
  fill([32, 32])
  Client(takes_turns: true).shrink(32, 8)
  expect Client().swap([32], [8, 24]) == [56, 32]
}

test "what's cut off joins the hole after the block, and the hole before it is left alone" {
  fill([8, 32])
  var client = Client()
  client.free(0)
  client.shrink(8, 16)
  expect holes.blocks() == [hole(0, 8), used(8, 16), hole(24, 40)]
  expect client.shrink(each(0, 24), 8) fails :not_allocated
  expect client.shrink(8, 17) fails :too_large
  expect client.allocate(40) == 24
}

// The stale answer is what the shrink would have seen if a hole after its block had just been
// taken.
test "a Client counts a shrink that repeats work as it would a free" {
  with Heap = holes.new(64, zones: 1) {
    fill([32, 32])
    var client = Client()
    stale = Merge { block: span(0, 32), hole: span(0, 64) }
    Heap.plan_merge.answer_next(stale)
    client.shrink(0, 8)
    expect holes.blocks() == [used(0, 8), hole(8, 24), used(32, 32)]
    expect client.contention == Contention { neighbors_changed: 1 }
  }
}

test "the largest region can be shrunk by one byte, or to one" {
  capacity = 1 << 56
  with Heap = holes.new(capacity, zones: each(1, 64)) {
    fill([capacity])
    var client = Client()
    expect client.shrink(0, capacity + 1) fails :too_large
    for size in [capacity - 1, 1] {
      client.shrink(0, size)
      expect holes.blocks() == [used(0, size), hole(size, capacity - size)]
    }
  }
}
