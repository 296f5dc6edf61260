// Uses a Client or a Call with a heap of another layout than the one that it was made for.

import sim
import tasks
import ./holes { Client, Heap }
import ./stepping { Call, Request }

type Small = Int where 1 <= it <= 4
type Pairs = Int where 0 <= it <= 40
type Steps = Int where 0 <= it <= 7
data Shape { dozens: Small, alignment: Small, zones: Small }

fn Shape.capacity(self) -> Int { 12 * @dozens }

// Returns a shape that differs in just one way, so that no part of a layout goes uncompared.
fn Shape.each_other(self) -> Shape {
  each(
    Shape { ..self, dozens: @dozens % 4 + 1 },
    Shape { ..self, alignment: @alignment % 4 + 1 },
    Shape { ..self, zones: @zones % 4 + 1 },
  )
}

// Tries each kind of request on each side of this heap's limits.
fn Shape.each_request(self) -> Request {
  number = each(-1, 0, 1, @capacity(), @capacity() + 1)
  each(
    Request.allocate(number),
    :free(number),
    :swap([number], [1]),
    :swap([], [number]),
    :shrink(number, 1),
    :shrink(0, number),
  )
}

test "a Client on another heap gives no answer and changes nothing" (home: Shape, pairs: Pairs) {
  sim.allow_panics(1)
  (away, request) = (home.each_other(), home.each_request())
  stranger = with Heap = holes.new(home.capacity(), home.alignment, home.zones) {
    var client = Client(takes_turns: each(false, true))
    for _ in 0..pairs { client.free(client.allocate(1)) }
    client
  }

  with Heap = holes.new(away.capacity(), away.alignment, away.zones) {
    _ = Client().allocate(1)
    before = holes.blocks()
    expect tasks.isolated(() => {
      var client = copy stranger
      match request {
        :allocate(size) => _ = client.allocate(size) catch _ { 0 }
        :free(offset) => client.free(offset) catch _ {}
        :swap(offsets, sizes) => _ = client.swap(offsets, sizes) catch _ { [] }
        :shrink(offset, size) => client.shrink(offset, size) catch _ {}
      }
    }) fails tasks.StopReport { .. }

    expect holes.blocks() == before
  }
}

test "a Call on another heap takes no step, however far it had got" (home: Shape, steps: Steps) {
  sim.allow_panics(1)
  (away, request) = (home.each_other(), home.each_request())
  stranger = with Heap = holes.new(home.capacity(), home.alignment, home.zones) {
    // A shrink only gets past its first step if its block has something to cut off.
    _ = Client().allocate(if request is :shrink(_, _) { home.capacity() } else { 1 })
    var call = Call(request)
    for _ in 0..steps { _ = call.step() }
    call
  }

  with Heap = holes.new(away.capacity(), away.alignment, away.zones) {
    _ = Client().allocate(1)
    before = holes.blocks()
    expect tasks.isolated(() => {
      var call = copy stranger
      call.step()
    }) fails tasks.StopReport { .. }

    expect holes.blocks() == before
  }
}
