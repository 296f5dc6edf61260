// Finds out which locks a step really takes, and fails unless they're the ones that it reports.
//
// Nothing can ask an `atomic` block what it holds, and a simulation doesn't switch cores inside
// one. So one real thread holds some locks, while another tries the step.

import cores
import holes { Client, Heap }
import holes/stepping { Call, Lock, Request, Step }

// Each zone has 32 bytes. After the zones' keys come eight bins', and two for taking turns.
const capacity = 128
const zones = 4
const key_count = zones + 8 + 2

fn key_of(lock: Lock) -> Int {
  match lock {
    :zone(number) => number
    :bin(number) => zones + number
  }
}

fn keys_other_than(keys: [Int]) -> List<Int> {
  List.filled_by(key_count, key => Int(key)).filter(key => not keys.has(key))
}

// A request on a heap that starts with blocks of these sizes, and then one that fills it. The
// blocks at the positions in `freed` are holes.
data Scene { sizes: List<Int>, freed: List<Size>, request: Request }

fn Scene.arrange(self) {
  var client = Client()
  offsets = @sizes.map(size => if size > 0 { some(client.allocate(size)) } else { none })
  _ = client.allocate(capacity - @sizes.sum())
  for at in @freed {
    if offsets[at] is some(offset) { client.free(offset) }
  }
}

fn Scene.steps(self) -> List<Step> {
  with Heap = holes.new(capacity, zones: zones) {
    @arrange()
    stepping.replay([@request], []).turns.map(turn => turn.step)
  }
}

// Frees, shrinks and allocations of every shape, inside the second zone and across its edges. The
// sizes put the holes in different bins, so that no key can stand in for another.
fn scenes() -> List<Scene> {
  var found = List<Scene>()
  for start in [33, 58, 63] {
    for (below, above) in [(0, 0), (2, 0), (0, 2), (2, 4), (4, 2), (2, 2), (32, 20)] {
      for size in [1, 10] {
        sizes: List<Int> = [start, below, size, above]
        found.push(Scene { sizes, freed: [1, 3], request: :free(start + below) })
      }

      // These cut off much, little and nothing, and the last is refused.
      for size in [1, 9, 10, 11] {
        request = Request.shrink(start + below, size)
        found.push(Scene { sizes: [start, below, 10, above], freed: [1, 3], request })
      }
    }

    for (hole, size) in [(1, 1), (10, 10), (10, 1), (10, 7), (10, 11), (60, 35), (60, 61)] {
      found.push(Scene { sizes: [start, hole], freed: [1], request: :allocate(size) })
    }

    // Swaps that reuse their own bytes, take another hole, and find no room.
    sets: List<List<Int>> = [[3, 9], [20], [40]]
    for wanted in sets {
      request = Request.swap([start + 2], wanted)
      found.push(Scene { sizes: [start, 2, 10, 4, 1, 24], freed: [1, 3, 5], request })
    }
  }

  found
}

// What's tried while the locks are held: one step of a stepping Call, or a Client's whole call.
type Work = step(Size) | ordinary_call | call_with_turns

// An ordinary Client has made 31 calls, so that the next is where it would wait if it took turns.
fn Work.client(self) -> Client {
  if self is :call_with_turns { return Client(takes_turns: true) }
  var client = Client()
  for _ in 0..31 {
    client.free(-1) catch _ {}
  }

  client
}

data Period { from: MonotonicTime, to: MonotonicTime }

type Stopwatch { hold: Period? = none, work: Period? = none }

locked port Times = Stopwatch { note_hold, note_work, read }

fn Stopwatch.note_hold(edit self, period: Period) { @hold = period }

fn Stopwatch.note_work(edit self, period: Period) { @work = period }

fn Stopwatch.read(self) -> (Period, Period) {
  (@hold else panic("the holder has ended"), @work else panic("the worker has ended"))
}

fn spin_until(time: MonotonicTime) {
  while Clock.monotonic() < time {}
}

// Returns whether the work ran to its end while the keys were held, or none if a thread was too
// late to tell.
fn try_beside(scene: Scene, work: Work, keys: [Int], length: Duration) -> Bool? {
  with Heap = holes.new(capacity, zones: zones), Times = Stopwatch {} {
    scene.arrange()
    ready_client = work.client()
    var paused_call = Call(scene.request)
    if work is :step(steps_before) {
      for _ in 0..steps_before { _ = paused_call.step() }
    }

    start = Clock.monotonic()
    cores.each(2, thread => if thread == 0 {
      Times.note_hold(atomic Heap[..keys] {
        from = Clock.monotonic()
        spin_until(start + length)
        Period { from, to: Clock.monotonic() }
      })
    } else {
      var client = copy ready_client, call = copy paused_call
      spin_until(start + length / 2)
      from = Clock.monotonic()
      match (work, scene.request) {
        (:step(_), _) => _ = call.step()
        (_, :allocate(size)) => _ = client.allocate(size) catch :no_room { 0 }
        (_, :free(offset)) => client.free(offset)
        (_, :swap(offsets, sizes)) => _ = client.swap(offsets, sizes) catch :no_room { [] }
        (_, :shrink(offset, size)) => client.shrink(offset, size) catch :too_large {}
      }

      Times.note_work(Period { from, to: Clock.monotonic() })
    })

    (hold, run) = Times.read()
    if hold.from < run.from and run.from + length / 4 < hold.to { run.to < hold.to } else { none }
  }
}

type Mismatch = takes_unreported(Scene, Work) | does_without(Scene, Work, Int)

Mismatch is Shown {
  fn text(self) -> Text {
    match self {
      :takes_unreported(scene, work) => "{work} of {scene} takes a lock that it doesn't report"
      :does_without(scene, work, key) => "{work} of {scene} reports lock {key}, and doesn't take it"
    }
  }
}

// A busy machine can make work look as if it had waited, but never as if it hadn't. So a trial is
// repeated with longer holds, and neither of these two fails unless a lock is at fault.
const hold_lengths = List.filled_by(16, doublings => 400us * (1 << doublings))

fn expect_no_wait(scene: Scene, work: Work, keys: [Int]) {
  if not hold_lengths.any(length => try_beside(scene, work, keys, length) == true) {
    fail Mismatch.takes_unreported(scene, work)
  }
}

fn expect_wait(scene: Scene, work: Work, key: Int) {
  for length in hold_lengths {
    ran = try_beside(scene, work, [key], length) else continue
    if ran { fail Mismatch.does_without(scene, work, key) }

    return
  }

  panic("two threads never ran at once")
}

fn main() {
  for scene in scenes() {
    var all_reported = List<Int>()
    for at, step in scene.steps() {
      reported = step.locks.map(key_of)
      expect_no_wait(scene, :step(at), keys_other_than(reported))
      for key in reported { expect_wait(scene, :step(at), key) }
      all_reported.extend(reported)
    }

    for call in [Work.ordinary_call, :call_with_turns] {
      expect_no_wait(scene, call, keys_other_than(all_reported))
    }
  }
}
