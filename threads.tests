// Runs Clients on simulated cores, which can switch wherever a real thread could. Unlike stepping,
// this would notice a step that lets go of a lock too soon.

import cores
import ./holes { Client, Heap }
import ./model { Model, expect_heap_to_match }
import ./test/support/checks { retries_in }

test "threads that free neighbors and allocate at once get separate bytes, and all succeed" {
  with Heap = holes.new(12, zones: each(1, 3)) {
    var setup = Client()
    for _ in 0..3 { _ = setup.allocate(2) }

    // The six bytes at the end have room for all three, whatever has been freed so far.
    offsets = simulate(only: [], () => cores.map([0, 2, 4], mine => {
      var client = Client()
      client.free(mine)
      client.allocate(2)
    }))

    var model = Model(12, 1)
    for offset in offsets { expect model.give(offset, 2) }
    expect_heap_to_match(model)
  }
}

test "a thread isn't refused while others split and merge the only hole" {
  with Heap = holes.new(16, zones: 2) {
    // The sizes add up to less than the capacity, so even blocks that are never reused would fit.
    _ = simulate(only: [], () => cores.map([1, 2, 9], size => {
      var client = Client()
      client.free(client.allocate(size))
    }))

    expect_heap_to_match(Model(16, 1))
  }
}

// The hole keeps moving between the two bins, so it can dodge any search that doesn't hold both.
test "a thread isn't refused while another moves the only hole back and forth" {
  with Heap = holes.new(2, zones: 1) {
    _ = simulate(only: [], () => cores.map([0, 1], _ => {
      var client = Client()
      for _ in 0..40 { client.free(client.allocate(1)) }
    }))

    expect_heap_to_match(Model(2, 1))
  }
}

test "a list of the blocks is of one moment, even while threads change them" {
  with Heap = holes.new(8, zones: 4) {
    _ = simulate(only: [], () => cores.map([0, 3, 5], size => {
      if size > 0 {
        var client = Client()
        _ = client.allocate(size)
        return
      }

      var end = 0
      for block in holes.blocks() {
        expect block.offset == end
        end += block.size
      }

      expect end == 8
    }))
  }
}

test "threads that make enough calls to take turns all finish, and are never refused" {
  set_time_limit(120s)
  with Heap = holes.new(3, zones: 2) {
    _ = simulate(only: [], () => cores.map([0, 1, 2], _ => {
      var client = Client(takes_turns: true)
      for _ in 0..70 { client.free(client.allocate(1)) }
    }))

    expect_heap_to_match(Model(3, 1))
  }
}

// The blocks that are in use, oldest first. Each has two bytes.
type Pile { offsets: Deque<Size> = Deque() }

locked port InUse = Pile { add, take_oldest }

fn Pile.add(edit self, offset: Size) {
  expect @offsets.all(other => (other - offset).abs() >= 2)
  @offsets.push_back(offset)
}

fn Pile.take_oldest(edit self) -> Size { @offsets.pop_front() else panic("a block is in use") }

test "threads of both kinds free each other's blocks, and only those that asked take turns" {
  set_time_limit(120s)
  with Heap = holes.new(16, zones: 3), InUse = Pile {} {
    for _ in 0..4 { InUse.add(Client().allocate(2)) }
    _ = simulate(only: [], () => cores.map([true, false, true, false], takes_turns => {
      var client = Client(takes_turns)
      for _ in 0..32 {
        InUse.add(client.allocate(2))
        client.free(InUse.take_oldest())
      }
    }))

    // Two threads reported two batches each, and a Client waits only after a report of its own.
    expect Heap.report.calls.size == 4
    for _ in 0..4 { Client().free(InUse.take_oldest()) }
    expect_heap_to_match(Model(16, 1))
  }
}

test "no listing of the blocks, and no allocation, sees part of a swap" {
  with Heap = holes.new(8, zones: 4) {
    var setup = Client()
    expect setup.swap([], [4, 4]) == [0, 4]
    _ = simulate(only: [], () => cores.map([0, 1, 2], thread => match thread {
      0 => expect Client().swap([0, 4], [1, 5, 2]) == [7, 0, 5]
      1 => expect Client().allocate(1) fails :no_room
      else => {
        blocks = holes.blocks()
        expect blocks.map(block => block.size) is [4, 4] | [5, 2, 1]
        expect blocks.all(block => not block.is_free)
      }
    }))
  }
}

// Each thread asks for just what it gives back, so a refusal could only come from a lost race.
test "threads that keep swapping in a tight region are never refused, or count more than three" {
  set_time_limit(120s)
  with Heap = holes.new(14, zones: each(1, 4)) {
    sets = List.filled_by(3, _ => Client().swap([], [2, 2]))
    held = simulate(only: [], () => cores.map(sets, first => {
      var client = Client(), mine = copy first
      for _ in 0..6 {
        before = retries_in(client.contention)
        mine = client.swap(mine, [2, 2])
        expect retries_in(client.contention) - before <= 3
      }

      mine
    }))

    var model = Model(14, 1)
    for offset in held.flat_map(offsets => offsets) { expect model.give(offset, 2) }
    expect_heap_to_match(model)
  }
}

test "no listing of the blocks, and no allocation, finds the bytes that a shrink keeps free" {
  with Heap = holes.new(8, zones: each(1, 4)) {
    expect Client().allocate(6) == 0
    _ = simulate(only: [], () => cores.map([0, 1, 2], thread => match thread {
      0 => for size in [5, 3] { Client().shrink(0, size) }
      1 => expect Client().allocate(2) >= 3
      else => {
        blocks = holes.blocks()
        expect blocks[0].offset == 0 and blocks[0].size is 3 | 5 | 6 and not blocks[0].is_free
        expect blocks.sum(block => block.size) == 8
        expect every i in 1..blocks.size { not (blocks[i - 1].is_free and blocks[i].is_free) }
      }
    }))
  }
}

test "threads that shrink one block, and free the next, leave the smallest size and one hole" {
  with Heap = holes.new(8, zones: each(1, 4)) {
    expect Client().swap([], [6, 2]) == [0, 6]
    _ = simulate(only: [], () => cores.map([0, 1, 2], thread => match thread {
      0 => Client(takes_turns: true).shrink(0, 2)
      1 => Client().shrink(0, 4) catch :too_large {}
      else => Client().free(6)
    }))

    var model = Model(8, 1)
    expect model.give(0, 2)
    expect_heap_to_match(model)
  }
}
