import ./helpers { fill, hole, used }
import ./holes { Client }

with Heap = holes.new(64, alignment: 8, zones: 4) catch _ { panic("the layout is good") }

test "sizes are placed largest first, and their offsets come in the order listed" {
  var client = Client(takes_turns: each(false, true))
  expect client.swap([], [8, 20, 3, 24]) == [48, 0, 56, 24]
  expect client.swap([], []).is_empty()
  expect holes.blocks() == [used(0, 24), used(24, 24), used(48, 8), used(56, 8)]
}

test "the blocks that are given back merge with each other and the hole beside them" {
  fill([16, 16, 16])
  var client = Client()
  expect client.swap([32, 16], [8, 41]) fails :no_room
  expect holes.blocks() == [used(0, 16), used(16, 16), used(32, 16), hole(48, 16)]
  expect client.swap([32, 16], [8, 40]) == [56, 16]
  expect client.swap([0, 56, 16], []).is_empty()
  expect holes.blocks() == [hole(0, 64)] and client.contention == Contention {}
}

test "a swap is refused for the first reason that applies, and changes nothing" {
  fill([16, 16])
  var client = Client()
  expect client.swap([0, 8], [100, 0]) fails :bad_size
  expect client.swap([0, 8], [100]) fails :not_allocated
  expect client.swap([0, 0], [8]) fails :not_allocated
  expect client.swap([0], [1 << 62, 1 << 62, 1 << 62]) fails :no_room
  expect client.swap([], [8, Int.max_value()]) fails :no_room
  expect client.swap(
    [0, each(Int.min_value(), -1, 32, 64, Int.max_value())],
    [],
  ) fails :not_allocated
  expect holes.blocks() == [used(0, 16), used(16, 16), hole(32, 32)]
  expect client.contention == Contention {}
}

test "the placing rule can refuse a set that another arrangement would fit" {
  with Heap = holes.new(88, alignment: 8, zones: 4) {
    fill([48, 8])
    var client = Client()
    client.free(0)
    expect client.swap([], [24, 24, 16, 16]) fails :no_room
    expect client.swap([], [24, 24, 16]) == [56, 0, 24]
  }
}

test "a swap's blocks are ordinary ones, which any Client can free or swap" {
  expect Client().swap([], [16, 16]) == [0, 16]
  Client().free(0)
  expect Client(takes_turns: true).swap([16], [64]) == [0]
}
