import ./helpers { hole, span, used }
import ./plans { Merge }

test "a heap has single bytes and 32 zones, unless it's given another layout" {
  layout = with Heap = new(1 << 20) { Heap.layout(0) }
  expect layout.alignment == 1 and layout.zones == 32
}

fn complaint_about(capacity: Int, alignment: Int, zones: Int) -> Text? {
  _ = new(capacity, alignment, zones) catch bad_layout { return "{bad_layout}" }
  none
}

test "a bad layout is refused for its first wrong number" {
  expect complaint_about(0, 0, 0) == "a capacity has to be from 1 to 2^56 bytes, and 0 isn't"
  expect complaint_about(100, 16, 65)
    == "an alignment has to be a positive divisor of the capacity, and 16 isn't"
  expect complaint_about(64, 8, 65) == "a heap has from 1 to 64 zones, and not 65"
}

test "blocks are cut from the start of a hole, at the alignment" {
  with Heap = new(64, alignment: 8, zones: 4) {
    var client = Client()
    expect client.allocate(1) == 0 and client.allocate(20) == 8
    expect blocks() == [used(0, 8), used(8, 24), hole(32, 32)]
    expect client.contention == Contention {}
  }
}

test "every byte of the region can be given out, and no more" {
  with Heap = new(100, zones: each(1, 7, 64)) {
    var client = Client()
    expect client.allocate(60) == 0
    expect client.allocate(41) fails :no_room
    expect client.allocate(40) == 60
    expect client.allocate(1) fails :no_room
    expect blocks() == [used(0, 60), used(60, 40)]
  }
}

test "a size that no heap or this heap could serve is refused" {
  with Heap = new(64, alignment: 8) {
    var client = Client()
    expect client.allocate(each(0, -1, Int.min_value())) fails :bad_size
    expect client.allocate(each(65, Int.max_value())) fails :no_room
    expect blocks() == [hole(0, 64)]
  }
}

test "a freed block absorbs the holes on both sides" {
  with Heap = new(64, zones: each(1, 4, 64)) {
    var client = Client()
    for _ in 0..4 { _ = client.allocate(16) }
    client.free(0)
    client.free(32)
    expect blocks() == [hole(0, 16), used(16, 16), hole(32, 16), used(48, 16)]
    expect client.allocate(17) fails :no_room
    client.free(16)
    expect blocks() == [hole(0, 48), used(48, 16)]
    client.free(48)
    expect client.allocate(64) == 0
  }
}

test "Clients of either kind share a heap, and free each other's blocks" {
  with Heap = new(64, alignment: 8, zones: 4) {
    var a = Client(takes_turns: each(false, true)), b = Client(takes_turns: each(false, true))
    expect a.allocate(10) == 0 and b.allocate(8) == 16 and a.allocate(40) == 24
    b.free(0)
    expect a.allocate(24) fails :no_room
    b.free(16)
    expect a.allocate(24) == 0
  }
}

test "only the start of a block that's in use can be freed" {
  with Heap = new(64) {
    var client = Client()
    for _ in 0..2 { _ = client.allocate(16) }
    client.free(0)
    expect client.free(each(0, 17, 32, 64, -1, Int.max_value())) fails :not_allocated
    expect blocks() == [hole(0, 16), used(16, 16), hole(32, 32)]
  }
}

test "the largest region works like any other" {
  capacity = 1 << 56
  with Heap = new(capacity, zones: 64) {
    var client = Client()
    expect client.allocate(1) == 0 and client.allocate(capacity - 1) == 1
    client.free(1)
    client.free(0)
    expect client.allocate(capacity) == 0
  }
}

// Each stale answer is what the call would have seen if another had got in just after it looked.
test "a Client counts each time that it repeats work, and keeps counting from call to call" {
  with Heap = new(64, zones: 1) {
    var client = Client()
    expect client.allocate(16) == 0
    for times in 1..=2 {
      Heap.best_fit.answer_next(span(0, 64))
      expect client.allocate(16) == 16

      Heap.plan_merge.answer_next(Merge { block: span(16, 32), hole: span(0, 64) })
      client.free(16)

      // Only the last two bins could have a hole of 32 bytes.
      for _ in 0..2 { Heap.best_fit.answer_next(none) }
      client.free(client.allocate(32))
      expect client.contention
        == Contention { holes_lost: times, holes_missed: times, neighbors_changed: times }
    }
  }
}

test "the largest alignments work like any other" {
  (alignment, count) = each((1 << 56, 1), (1 << 54, 4), (3 << 52, 5), ((1 << 54) - 1, 4))
  with Heap = new(alignment * count, alignment, zones: each(1, 64)) {
    var client = Client()
    for i in 0..count { expect client.allocate(1) == i * alignment }
    expect client.allocate(1) fails :no_room
    for i in 0..count { client.free(i * 3 % count * alignment) }
    expect blocks() == [hole(0, alignment * count)]
  }
}
