// Uses a Client or a Call with another heap than the one that it was made for.

import clock { FakeRandom }
import cores
import runtime
import sim
import tasks
import ./helpers { fill, hole, outcome_of, used }
import ./holes { Client, Heap }
import ./shard { Shard }
import ./stepping { Call, Request }

type Small = Int where 1 <= it <= 4
type Pairs = Int where 0 <= it <= 40
type Steps = Int where 0 <= it <= 7
data Shape { dozens: Small, alignment: Small, zones: Small }

fn Shape.capacity(self) -> Int { 12 * @dozens }

fn Shape.new_heap(self) -> List<Shard> { holes.new(@capacity(), @alignment, @zones) }

// Returns the shape of another heap. It's the same, or differs in just one way.
fn Shape.each_other(self) -> Shape {
  each(
    self,
    Shape { ..self, dozens: @dozens % 4 + 1 },
    Shape { ..self, alignment: @alignment % 4 + 1 },
    Shape { ..self, zones: @zones % 4 + 1 },
  )
}

// Tries each kind of request on each side of this heap's limits.
fn Shape.each_request(self) -> Request {
  number = each(-1, 0, 1, @capacity(), @capacity() + 1)
  each(
    Request.allocate(number),
    :free(number),
    :swap([number], [1]),
    :swap([], [number]),
    :swap([], []),
    :shrink(number, 1),
    :shrink(0, number),
  )
}

fn expect_client_to_panic(stranger: Client, request: Request) {
  expect tasks.isolated(() => {
    var client = copy stranger
    outcome_of(edit client, request)
  }) fails tasks.StopReport { .. }

  expect runtime.last_stop()?.message == "a Client is used only with the heap that it was made for"
}

fn expect_step_to_panic(stranger: Call) {
  expect tasks.isolated(() => {
    var call = copy stranger
    call.step()
  }) fails tasks.StopReport { .. }

  expect runtime.last_stop()?.message == "a Call is used only with the heap that it was made for"
}

test "a Client on another heap gives no answer and changes nothing" (home: Shape, pairs: Pairs) {
  sim.allow_panics(1)
  (away, request) = (home.each_other(), home.each_request())
  stranger = with Heap = home.new_heap() {
    var client = Client(takes_turns: each(false, true))
    for _ in 0..pairs { client.free(client.allocate(1)) }
    client
  }

  with Heap = away.new_heap() {
    _ = Client().allocate(1)
    before = holes.blocks()
    expect_client_to_panic(stranger, request)
    expect holes.blocks() == before
  }
}

test "a Call on another heap takes no step, however far it had got" (home: Shape, steps: Steps) {
  sim.allow_panics(1)
  (away, request) = (home.each_other(), home.each_request())
  stranger = with Heap = home.new_heap() {
    // A shrink only gets past its first step if its block has something to cut off.
    _ = Client().allocate(if request is :shrink(_, _) { home.capacity() } else { 1 })
    var call = Call(request)
    for _ in 0..steps { _ = call.step() }
    call
  }

  with Heap = away.new_heap() {
    _ = Client().allocate(1)
    before = holes.blocks()
    expect_step_to_panic(stranger)
    expect holes.blocks() == before
  }
}

test "of any heaps, made on any threads, a Client or a Call works with just its own" (
  shape: Shape,
  threads: Small,
) {
  sim.allow_panics(1000)
  heaps = cores
    .map(List.filled(threads, shape), same => [same.new_heap(), same.new_heap()])
    .flat_map(pair => pair.map(heap => heap))
  for home in 0..heaps.size {
    (client, call) = with Heap = copy heaps[home] { (Client(), Call(:allocate(1))) }
    for at, heap in heaps {
      with Heap = copy heap {
        if at == home {
          var own_client = copy client, own_call = copy call
          expect own_client.allocate(1) == 0 and own_call.step() is not none
        } else {
          expect_client_to_panic(client, :allocate(1))
          expect_step_to_panic(call)
          expect holes.blocks() == [hole(0, shape.capacity())]
        }
      }
    }
  }
}

test "a Client from a heap of another shape is stopped before it changes anything" {
  sim.allow_panics(1)
  stranger = with Heap = holes.new(128) { Client() }
  with Heap = holes.new(64) {
    fill([8])
    expect_client_to_panic(stranger, each(Request.allocate(8), :free(0)))
    expect holes.blocks() == [used(0, 8), hole(8, 56)]
  }
}

test "a Client from another heap is stopped however many calls it has made" {
  sim.allow_panics(1)
  stranger = with Heap = holes.new(128) {
    var client = Client(takes_turns: each(false, true))
    for _ in 0..each(30..34) { _ = client.allocate(1) }
    client
  }

  with Heap = holes.new(64) { expect_client_to_panic(stranger, :allocate(8)) }
}

test "a Client from a smaller heap is stopped, and doesn't refuse what's beyond its own heap" {
  sim.allow_panics(1)
  stranger = with Heap = holes.new(64) { Client(takes_turns: each(false, true)) }
  with Heap = holes.new(1024) {
    fill([100, 100])
    expect_client_to_panic(stranger, each(Request.allocate(8), :allocate(100), :free(100)))
  }
}

test "a call from a heap of another shape is stopped" {
  sim.allow_panics(1)
  stranger = with Heap = holes.new(128) { Call(:allocate(8)) }
  with Heap = heap_of_64() { expect_step_to_panic(stranger) }
}

fn heap_of_64() -> List<Shard> { holes.new(64, alignment: 8, zones: 4) }

test "a Client panics on a twin of its heap, and still works on its own" {
  sim.allow_panics(1)
  request =
    each(Request.free(0), :allocate(8), :allocate(0), :shrink(0, 8), :swap([0], [8]), :swap([], []))

  with Heap = heap_of_64() {
    var client = Client(takes_turns: each(false, true))
    expect client.allocate(32) == 0
    with Heap = heap_of_64() {
      expect Client().allocate(16) == 0
      expect_client_to_panic(client, request)
      expect holes.blocks() == [used(0, 16), hole(16, 48)]
    }

    client.free(0)
    expect holes.blocks() == [hole(0, 64)]
  }
}

test "a Client works on each copy of its heap, and the copies keep their own blocks" {
  empty = heap_of_64()
  with Heap = copy empty {
    var client = Client()
    expect client.allocate(16) == 0
    with Heap = copy empty { expect client.allocate(64) == 0 }
    expect holes.blocks() == [used(0, 16), hole(16, 48)]
    expect client.allocate(8) == 16
  }
}

test "heaps that drew the same random number are still told apart by their layouts" {
  sim.allow_panics(2)
  home = with Random = FakeRandom.new() { heap_of_64() }
  (capacity, alignment, zones) = each((128, 8, 4), (64, 4, 4), (64, 8, 2))
  away = with Random = FakeRandom.new() { holes.new(capacity, alignment, zones) }
  (client, call) = with Heap = copy home { (Client(), Call(:allocate(8))) }
  with Heap = copy away {
    expect_client_to_panic(client, :allocate(8))
    expect_step_to_panic(call)
  }
}

// Allocates a block of 32, and starts to free it.
fn paused_free(steps: Int) -> Call {
  expect Client().allocate(32) == 0
  var call = Call(:free(0))
  for _ in 0..steps { expect call.step() is not none }
  call
}

fn expect_twin_to_stop(call: Call) {
  with Heap = heap_of_64() {
    expect Client().allocate(32) == 0
    expect_step_to_panic(call)
    expect holes.blocks() == [used(0, 32), hole(32, 32)]
  }
}

test "a Call panics on a twin of its heap that has the same blocks" {
  sim.allow_panics(1)
  with Heap = heap_of_64() {
    expect_twin_to_stop(paused_free(steps: each(0, 1)))
    expect holes.blocks() == [used(0, 32), hole(32, 32)]
  }
}

test "a Call panics on a twin that was made after its own heap was dropped" {
  sim.allow_panics(1)
  call = with Heap = heap_of_64() { paused_free(steps: each(0, 1)) }
  expect_twin_to_stop(call)
}
