import ./helpers { fill, hole, used }
import ./holes { Client }

fn transcript(run: Replay) -> List<Text> { run.turns.map(turn => "{turn.call}: {turn.step}") }

// In each test, the zones have 16 bytes, and bins 0 to 3 start at 8, 16, 32 and 64 bytes.
with Heap = holes.new(64, alignment: 8, zones: 4) catch _ { panic("the layout is good") }

test "two neighbors that are freed together become one hole" {
  fill([16, 16, 32])
  run = replay([:free(0), :free(16)], [0, 0, 1, 1, 0, 1])
  expect transcript(run) == [
    "0: read_start [zone 0]",
    "0: read_end [zone 1]",
    "1: read_start [zone 1]",
    "1: read_end [zone 2]",
    "0: merge [zone 0, zone 1, bin 1]",
    "1: merge [zone 1, zone 2, bin 1] (contended)",
    "1: read_start [zone 1]",
    "1: read_end [zone 2]",
    "1: merge [zone 0, zone 1, zone 2, bin 1, bin 2]",
  ]

  expect run.outcomes == [:freed, :freed]
  expect run.contention == [Contention {}, Contention { neighbors_changed: 1 }]
  expect holes.blocks()[0] == hole(0, 32)
}

test "two allocations that choose the same hole get different bytes" {
  run = replay([:allocate(32), :allocate(32)], [0, 0, 1, 1, 1, 0])
  expect run.outcomes == [:allocated(32), :allocated(0)]
  expect run.contention == [Contention { holes_lost: 1 }, Contention {}]
}

test "a schedule gives the same replay on twin heaps" {
  runs = List.filled_by(2, _ => with Heap = holes.new(64, alignment: 8, zones: 4) {
    replay([:allocate(32), :allocate(32)], [0, 0, 1, 1, 1, 0])
  })

  expect runs[0] == runs[1]
}

test "a hole that's about to be absorbed can still be allocated" {
  fill([16, 16, 32], then_free: [16])
  run = replay([:free(0), :allocate(16)], [0, 0, 1, 1])
  expect run.outcomes == [:freed, :allocated(16)]
  expect run.contention == [Contention { neighbors_changed: 1 }, Contention {}]
}

test "an allocation whose hole was absorbed gets a part of the merged hole" {
  fill([16, 16, 32], then_free: [16])
  run = replay([:free(0), :allocate(16)], [1, 0, 0, 0, 1])
  expect run.outcomes == [:freed, :allocated(0)]
  expect run.contention == [Contention {}, Contention { holes_lost: 1 }]
}

test "a hole that moves to a bin that a search has passed is still found" {
  run = replay([:allocate(8), :allocate(56)], [0, 1, 1, 1, 0, 0, 0, 0])
  expect transcript(run)[7] == "0: search_all [bin 0, bin 1, bin 2, bin 3] (contended)"
  expect run.outcomes == [:allocated(56), :allocated(0)]
  expect run.contention == [Contention { holes_missed: 1 }, Contention {}]
}

test "of two frees of one block, only the first to merge succeeds" {
  fill([16, 48])
  run = replay([:free(0), :free(0)], [0, 0, 1, 1, 1])
  expect run.outcomes == [:refused(:not_allocated), :freed]
}

test "a schedule can only name calls that have a step left" {
  expect replay([:allocate(64)], [each(-1, 1)]) fails BadSchedule { position: 0, .. }
  expect replay([:allocate(0)], [0]) fails BadSchedule { position: 0, .. }
  expect replay([:allocate(64)], [0, 0, 0]) fails BadSchedule { position: 2, .. }
}

fn failure_of(requests: [Request], schedule: [Int]) -> BadSchedule {
  _ = replay(requests, schedule) catch failure { return failure }
  panic("the schedule is bad")
}

test "a replay of no requests has nothing to tell, and no call to step" {
  expect "{replay([], [])}" == "Replay \{ outcomes: [], contention: [], turns: [] }"
  expect failure_of([], [0]) == BadSchedule { position: 0, outcomes: [] }
}

test "a failed replay gives the offset of an allocation that had finished" {
  failure = failure_of([:allocate(64)], [0, 0, 0])
  expect failure == BadSchedule { position: 2, outcomes: [:allocated(0)] }
  expect "{failure}" == "item 2 of the schedule isn't a call with a step left"
  Client().free(0)
  expect holes.blocks() == [hole(0, 64)]
}

test "a failed replay gives none for a call that hadn't finished" {
  expect failure_of([:allocate(64)], [0, -1]) == BadSchedule { position: 1, outcomes: [none] }
  expect holes.blocks() == [hole(0, 64)]
}

test "a failed replay has an item for each request, and a call with no steps has finished" {
  expect failure_of([:allocate(16), :allocate(16), :allocate(0)], [0, 0, 0, 0, 1, 7])
    == BadSchedule { position: 5, outcomes: [:allocated(0), none, :refused(:bad_size)] }
  expect holes.blocks() == [used(0, 16), hole(16, 48)]
}

type Small = Int where 0 <= it <= 8
data Draw { kind: u8, first: Small, second: Small }

fn Draw.request(self) -> Request {
  (first, second) = (8 * @first, 4 * @second)
  match @kind % 4 {
    0 => :allocate(second)
    1 => :free(first)
    2 => :shrink(first, second)
    else => :swap([first], [second, 8])
  }
}

test "wherever a replay fails, it gives every finished call's outcome, and so every new block" (
  draws: List<Draw>,
  picks: List<u8>,
) {
  requests = draws.map(draw => draw.request())
  sizes: List<Int> = [16, 8, 8]

  // A good start of a schedule is stepped by hand, on a heap of its own.
  var schedule = List<Int>()
  (outcomes, blocks) = with Heap = holes.new(64, alignment: 8, zones: 4) {
    fill(sizes)
    var calls = requests.map(request => Call(request))
    for pick in picks {
      call = Int(pick) % (calls.size + 1)
      while call < calls.size and calls[call].step() is not none {
        schedule.push(call)
        if schedule.size % 4 == 0 { break }
      }
    }

    (calls.map(call => call.outcome()), holes.blocks())
  }

  fill(sizes)
  bad_item = each(-1, requests.size, outcomes.find_where(outcome => outcome is not none) else -1)
  failure = failure_of(requests, schedule + [bad_item, 0])
  expect failure == BadSchedule { position: schedule.size, outcomes }
  expect holes.blocks() == blocks

  // No block is left that the caller hasn't heard of.
  var known: List<Size> = [0, 16, 24]
  for outcome in failure.outcomes {
    if outcome is some(:allocated(offset)) { known.push(offset) }
    if outcome is some(:swapped(offsets)) { known.extend(offsets) }
  }

  expect holes.blocks().all(block => block.is_free or known.has(block.offset))
}

test "a call that's dropped before its last step has changed nothing" {
  var call = Call(:allocate(64))
  expect call.step()?.action == :search and call.outcome() is none
  expect replay([:allocate(64)], []).outcomes == [:allocated(0)]
}

test "a copy of a paused call goes on by itself" {
  var original = Call(:allocate(32))
  for _ in 0..2 { _ = original.step() }
  var duplicate = copy original, taken = List<Text>()
  _ = original.step()
  expect original.outcome() == :allocated(0) and original.contention == Contention {}

  while duplicate.step() is some(step) { taken.push("{step}") }
  expect taken == [
    "split [zone 0, zone 2, zone 3, bin 2, bin 3] (contended)",
    "search [bin 2]",
    "split [zone 2, zone 3, bin 2]",
  ]

  expect duplicate.outcome() == :allocated(32)
  expect duplicate.contention == Contention { holes_lost: 1 }
  expect original.step() is none and original.outcome() == :allocated(0)
}

test "every kind of call works on a heap with one byte and more zones than that" {
  with Heap = holes.new(1, zones: 64) {
    run = replay([:allocate(1), :allocate(1), :shrink(0, 1), :swap([0], [1]), :free(0)], [])
    expect "{run.outcomes}"
      == "[allocated(0), refused(no hole is large enough), shrunk, swapped([0]), freed]"
    expect holes.blocks() == [hole(0, 1)]
  }
}

test "a swap inside one zone locks no other" {
  with Heap = holes.new(1024, alignment: 8, zones: 4) {
    fill(List.filled(64, 16))
    run = replay([:swap([16, 32], [8, 24])], [])
    expect run.outcomes == [:swapped([40, 16])]
    expect run.turns.all(turn => turn.step.locks.all(lock => lock is :zone(0) | :bin(_)))
    expect transcript(run).last() == "0: swap [zone 0, bin 0, bin 1, bin 2]"
  }
}

test "a swap whose block has a new neighbor reads it again" {
  fill([16, 16, 32])
  run = replay([:swap([0], [8]), :free(16)], [0, 0, 0, 0, 0, 0, 1, 1, 1, 0])
  expect transcript(run)[9..] == [
    "0: swap [zone 0, zone 1, bin 0, bin 1] (contended)",
    "0: read_start [zone 0]",
    "0: read_end [zone 1]",
    "0: search [bin 0]",
    "0: search [bin 1]",
    "0: search [bin 2]",
    "0: search [bin 3]",
    "0: swap [zone 0, zone 1, zone 2, bin 1, bin 2]",
  ]

  expect run.outcomes == [:swapped([0]), :freed]
  expect run.contention == [Contention { neighbors_changed: 1 }, Contention {}]
}

test "a swap whose last look finds room makes the change under its own locks" {
  fill([16, 48])
  run = replay([:swap([], [16]), :free(0)], [0, 0, 0, 1, 1, 1])
  expect transcript(run)[6..] == [
    "0: last_look [zone 0, zone 1, zone 2, zone 3, bin 0, bin 1, bin 2, bin 3] (contended)",
    "0: swap [zone 0, zone 1, bin 1]",
  ]

  expect run.outcomes == [:swapped([0]), :freed]
  expect run.contention == [Contention { holes_missed: 1 }, Contention {}]
}

// Has a swap lose its hole three times, which leaves 24 more bytes in use.
fn lose_three_times(request: Request) -> Call {
  var call = Call(request)
  for lost in 1..=3 {
    while call.progress.next_action() != :swap { expect call.step() is not none }
    _ = Client().allocate(8)
    expect call.step()?.was_contended == true and call.contention == Contention { holes_lost: lost }
  }

  call
}

test "a swap that has counted three is settled by its next step" {
  fill([16, 8])
  var call = lose_three_times(:swap([0], [8, 16]))
  (rival, outcome) = each(
    (Request.allocate(0), Outcome.swapped([48, 0])),
    (:allocate(16), :refused(:no_room)),
    (:free(0), :refused(:not_allocated)),
  )

  _ = replay([rival], [])
  before = holes.blocks()
  expect "{call.step() else panic("the swap has a step left")}"
    == "final_try [zone 0, zone 1, zone 2, zone 3, bin 0, bin 1, bin 2, bin 3]"
  expect call.outcome() == outcome and call.contention == Contention { holes_lost: 3 }
  expect (holes.blocks() == before) == (outcome is :refused(_))
}

test "a swap of nothing, or one whose lists are wrong on sight, has no steps" {
  run = replay([:swap([], []), :swap([0], [0]), :swap([0, 0], [8])], [])
  expect run.outcomes == [:swapped([]), :refused(:bad_size), :refused(:not_allocated)]
  expect run.turns.is_empty()
}

test "a swap that's dropped before its last step has changed nothing" {
  fill([16, 16])
  before = holes.blocks()
  var call = Call(:swap([16, 0], [40, 8]))
  while call.outcome() is none {
    expect holes.blocks() == before
    _ = call.step()
  }

  expect call.outcome() == :swapped([0, 40])
}

test "a shrink inside one zone locks no other" {
  with Heap = holes.new(1024, alignment: 8, zones: 4) {
    fill(List.filled(64, 16))
    run = replay([:shrink(16, 8)], [])
    expect transcript(run) == ["0: read_start [zone 0]", "0: shrink [zone 0, bin 0]"]
    expect run.outcomes == [:shrunk] and run.contention == [Contention {}]
    expect holes.blocks().filter(block => block.is_free) == [hole(24, 8)]
  }
}

test "a shrink whose block has a new hole after it reads it again" {
  fill([32, 16, 16])
  run = replay([:shrink(0, 16), :free(32)], [0, 0, 1, 1, 1])
  expect transcript(run)[5..] == [
    "0: shrink [zone 0, zone 1, zone 2, bin 1] (contended)",
    "0: read_start [zone 0]",
    "0: read_end [zone 2]",
    "0: shrink [zone 0, zone 1, zone 2, zone 3, bin 1, bin 2]",
  ]

  expect run.outcomes == [:shrunk, :freed]
  expect run.contention == [Contention { neighbors_changed: 1 }, Contention {}]
}

test "a shrink neither locks nor minds a new hole before its block" {
  fill([32, 32])
  run = replay([:shrink(32, 16), :free(0)], [0, 0, 1, 1, 1])
  expect transcript(run)[5..] == ["0: shrink [zone 2, zone 3, bin 1]"]
  expect run.outcomes == [:shrunk, :freed]
}

test "a free whose block has been shrunk reads it again" {
  fill([32, 32])
  run = replay([:free(0), :shrink(0, 8)], [0, 0, 1, 1, 1])
  expect run.outcomes == [:freed, :shrunk]
  expect run.contention == [Contention { neighbors_changed: 1 }, Contention {}]
}

test "a swap whose block has been shrunk reads it again" {
  fill([32, 32])
  before = holes.blocks()
  run = replay([:swap([0], [32]), :shrink(0, 8)], [0, 0, 0, 0, 1, 1, 1])
  expect run.outcomes == [:swapped([0]), :shrunk]
  expect run.contention == [Contention { neighbors_changed: 1 }, Contention {}]
  expect transcript(run).last() == "0: swap [zone 0, zone 2, bin 1, bin 2]"
  expect holes.blocks() == before
}

test "a shrink whose offset has gone to a smaller block is refused as too large" {
  fill([32, 32])
  run = replay([:shrink(0, 16), :free(0), :allocate(8)], [0, 0, 1, 1, 1, 2, 2, 2, 2])
  expect "{run.outcomes}" == "[refused(a shrink can't make a block larger), freed, allocated(0)]"
  expect run.contention[0] == Contention { neighbors_changed: 1 }
  expect holes.blocks() == [used(0, 8), hole(8, 24), used(32, 32)]
}

test "a shrink that has nothing to cut off takes one step, or none if it's wrong on sight" {
  fill([32, 32])
  run = replay([:shrink(8, 0), :shrink(64, 8), :shrink(0, 25), :shrink(0, 33), :shrink(8, 100)], [])
  expect run.outcomes == [
    :refused(:bad_size),
    :refused(:not_allocated),
    :shrunk,
    :refused(:too_large),
    :refused(:not_allocated),
  ]

  expect transcript(run)
    == ["2: read_start [zone 0]", "3: read_start [zone 0]", "4: read_start [zone 0]"]
}
