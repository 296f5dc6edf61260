// Tries the ways in which calls can interleave, and checks every rule after each step.

import ./helpers { hole, used }
import ./holes { Block, Client, Heap, Outcome }
import ./model { Model, expect_heap_to_match }
import ./plans { Span }
import ./stepping { Call, Lock, Request, Step }
import ./seams { Seam }
import ./test/support/checks { retries_in }

// Some calls in progress, and the plain heap that the finished ones have left.
data World { model: Model, requests: List<Request>, calls: List<Call> }

// Returns a heap from a picture that has a letter for each byte in use and a dot for each free one.
fn drawn(picture: Str) -> Model {
  var model = Model(picture.size, 1), start = 0
  for run in picture.bytes.chunks_by(letter => letter) {
    if run[0] != '.' { expect model.give(start, run.size) }
    start += run.size
  }

  model
}

// Gives an empty heap the model's blocks.
fn build_like(model: Model) {
  var client = Client()
  blocks = model.blocks()
  for block in blocks { expect client.allocate(block.size) == block.offset }
  for block in blocks {
    if block.is_free { client.free(block.offset) }
  }
}

type Contents = zone(List<Seam>) | bin(List<Span>)

fn contents_by_lock() -> List<(Lock, Contents)> {
  layout = Heap.layout(0)
  List.filled_by(layout.last_bin() + 1, key => if key < layout.zones {
    seams = Heap.copy_zone(key).seams.list().sorted_by(seam => seam.address)
    (Lock.zone(key), Contents.zone(seams))
  } else {
    (Lock.bin(key - layout.zones), Contents.bin(Heap.list_holes(key)))
  })
}

fn rank(lock: Lock) -> (Int, Int) {
  match lock {
    :zone(number) => (0, number)
    :bin(number) => (1, number)
  }
}

fn World.step_and_check(edit self, at: Size) {
  before = contents_by_lock()
  retries_before = retries_in(@calls[at].contention)
  step = @calls[at].step() else panic("the call hasn't finished")
  changed = contents_by_lock().filter(part => not before.has(part)).map(part => part.0)
  outcome = @calls[at].outcome()
  has_cut = outcome == :shrunk and step.action is :shrink

  // Locks are taken in order, and a change takes just those of what it changes.
  expect every i in 1..step.locks.size { rank(step.locks[i - 1]) < rank(step.locks[i]) }
  if outcome is some(:swapped(_)) {
    // A swap can leave a zone or a bin as it found it.
    expect changed.all(lock => step.locks.has(lock))
  } else {
    expect changed
      == if outcome is some(:allocated(_) | :freed) or has_cut { step.locks } else { [] }
  }

  if @requests[at] is :swap(_, _) { check_swap_step(step, outcome, retries_before) }
  if @requests[at] is :shrink(_, _) {
    expect step.was_contended == (step.action is :shrink and outcome is none)
    expect @calls[at].contention.neighbors_changed == retries_in(@calls[at].contention)
  }

  expect retries_in(@calls[at].contention) == retries_before + Int(step.was_contended)

  // The call's result is right for the heap as it is at the call's last step.
  match (@requests[at], outcome) {
    (_, none) => {}
    (:allocate(size), some(:allocated(offset))) => expect @model.give(offset, size)
    (:allocate(size), some(refusal)) => expect @model.allocate(size) == refusal
    (:free(offset), some(result)) => expect @model.free(offset) == result
    (:shrink(offset, size), some(result)) => expect @model.shrink(offset, size) == result
    (:swap(offsets, sizes), some(:swapped(placed))) => {
      // One that has had the heap to itself gets just the rule's offsets.
      if step.action is :final_try
          or not @calls.any(call => call != @calls[at] and has_succeeded(call)) {
        var alone = copy @model
        expect alone.swap(offsets, sizes) == :swapped(placed)
      }

      locks = follow_swap(edit @model, offsets, sizes, placed)
      expect step.action is :final_try or Set.of(step.locks) == locks
    }
    (:swap(offsets, sizes), some(refusal)) => expect @model.swap(offsets, sizes) == refusal
  }

  // The model's holes never touch, so this also shows that the heap's don't.
  expect_heap_to_match(@model)

  // A call only repeats work because another has succeeded, so calls can't hold each other up
  // forever.
  expect retries_in(@calls[at].contention) <= @calls.count(has_succeeded)
}

fn has_succeeded(call: Call) -> Bool {
  call.outcome() is some(:allocated(_) | :freed | :swapped(_) | :shrunk)
}

fn check_swap_step(step: Step, outcome: Outcome?, retries_before: Int) {
  expect (step.action is :final_try) == (retries_before == 3)
  match step.action {
    :final_try => expect outcome is not none and not step.was_contended
    :last_look => expect outcome is some(:refused(_)) or (outcome is none and step.was_contended)
    :swap => expect outcome is some(:swapped(_)) or (outcome is none and step.was_contended)
    else => expect step.locks.size == 1 and not step.was_contended
  }
}

// Makes a swap's frees and allocations one at a time, and returns the locks that those would take.
fn follow_swap(edit model: Model, offsets: [Int], sizes: [Int], placed: [Size]) -> Set<Lock> {
  expect placed.size == sizes.size
  var locks = Set<Lock>()
  for offset in offsets {
    before = model.blocks()
    expect model.free(offset) == :freed
    locks.extend(locks_to_change(before, model.blocks()))
  }

  for at in List
      .filled_by(sizes.size, at => at)
      .sorted_by(at => -sizes[at].ceil_div(Heap.layout(0).alignment)) {
    before = model.blocks()
    expect before.any(block => block.is_free and block.offset == placed[at])
    expect model.give(placed[at], sizes[at])
    locks.extend(locks_to_change(before, model.blocks()))
  }

  locks
}

// Those are the zones at the ends of each block or hole that comes or goes, and each hole's bin.
fn locks_to_change(before: [Block], after: [Block]) -> List<Lock> {
  layout = Heap.layout(0)
  (before + after).filter(block => before.has(block) != after.has(block)).flat_map(block => {
    var locks: List<Lock> = [
      :zone(layout.zone_of(block.offset)),
      :zone(layout.zone_of(block.offset + block.size)),
    ]
    if block.is_free { locks.push(:bin(layout.bin_of(block.size) - layout.zones)) }
    locks
  })
}

fn explore(picture: Str, zones: Int, requests: [Request]) {
  _ = worlds_from(drawn(picture), zones, requests)
}

// Visits every state that the calls can reach, takes every step from it, and returns those states.
fn worlds_from(model: Model, zones: Int, requests: [Request]) -> List<World> {
  // The calls only work on this heap, and on copies of it.
  empty = model.empty_heap(zones)
  calls = with Heap = copy empty { requests.map(r => Call(r)) }
  var seen: List<World> = [World { model, requests, calls }], next = 0
  while next < seen.size {
    for at in 0..requests.size {
      if seen[next].calls[at].outcome() is not none { continue }
      var world = copy seen[next]
      with Heap = copy empty {
        build_like(world.model)
        world.step_and_check(at)
      }

      seen.push_unique(world)
    }

    next += 1
  }

  seen
}

// Returns a picture of each way to divide this many bytes among blocks and holes.
fn every_picture(size: Size) -> List<Text> {
  var pictures: List<Text> = [""]
  for letter in "abcdefgh"[..size].chars {
    pictures = pictures.flat_map(picture => {
      var longer: List<Text> = ["{picture}.", "{picture}{letter}"]
      if picture.bytes.last() is some(last) and last != '.' { longer.push("{picture}{Char(last)}") }
      longer
    })
  }

  pictures
}

// Returns a request for each size that could fit, and one to free each offset.
fn every_allocation_and_free(capacity: Size) -> List<Request> {
  var requests = List<Request>()
  for n in 0..capacity { requests.extend([:allocate(n + 1), :free(n)]) }
  requests
}

expect every_picture(2).sorted() == ["..", ".b", "a.", "aa", "ab"]

test "every interleaving of every two allocations or frees, on every heap of five bytes" {
  set_time_limit(120s)
  requests = every_allocation_and_free(5)
  for picture in every_picture(5) {
    for i, first in requests {
      for second in requests[i..] { explore(picture, 3, [first, second]) }
    }
  }
}

test "every interleaving of every three allocations or frees, on every heap of three bytes" {
  set_time_limit(120s)
  requests = every_allocation_and_free(3)
  for picture in every_picture(3) {
    for i, first in requests {
      for j in i..requests.size {
        for third in requests[j..] { explore(picture, 3, [first, requests[j], third]) }
      }
    }
  }
}

test "three neighbors are freed at once" {
  explore(".abc.", each(1, 2, 5), [:free(1), :free(2), :free(3)])
}

test "a hole is wanted while both of its neighbors are freed" {
  explore("aa..bb", each(1, 3, 6), [:free(0), :free(4), :allocate(each(1, 2, 5))])
}

test "three allocations share a hole with just enough room" {
  explore("a......b", each(1, 4), [:allocate(1), :allocate(2), :allocate(3)])
}

test "a block is freed twice while its offset is given out again" {
  explore("aa.b", each(1, 4), [:free(0), :free(0), :allocate(each(1, 2, 3))])
}

// Returns swaps of up to two offsets, in either order, for up to two sizes.
fn every_swap(offsets: [Int], capacity: Size) -> List<Request> {
  var given: List<List<Int>> = [[]], wanted: List<List<Int>> = [[]]
  for first in offsets {
    given.push([first])
    for second in offsets {
      if second != first { given.push([first, second]) }
    }
  }

  for first in 1..=capacity {
    wanted.push([first])
    for second in first..=capacity - first { wanted.push([first, second]) }
  }

  given.flat_map(some_offsets => wanted.map(sizes => Request.swap(some_offsets, sizes)))
}

fn starts_in(picture: Str) -> List<Int> { drawn(picture).blocks().map(block => Int(block.offset)) }

test "every interleaving of a swap with an allocation or a free, on every heap of four bytes" {
  set_time_limit(120s)
  for picture in every_picture(4) {
    for swap in every_swap(starts_in(picture), 4) {
      for other in every_allocation_and_free(4) { explore(picture, 3, [swap, other]) }
    }
  }
}

test "every interleaving of two swaps, on every heap of three bytes" {
  set_time_limit(120s)
  for picture in every_picture(3) {
    swaps = every_swap(starts_in(picture), 3)
    for i, first in swaps {
      for second in swaps[i..] { explore(picture, 3, [first, second]) }
    }
  }
}

test "a swap loses to three others, in every way that it can" {
  set_time_limit(120s)
  worlds = worlds_from(drawn("ab.c"), 1, [:swap([1], [1, 1]), :free(0), :allocate(1), :free(3)])
  expect worlds.any(world => retries_in(world.calls[0].contention) == 3)
}

// Returns each state that a heap of 64 bytes can reach, from these blocks at its start.
fn worlds_of_64(sizes: [Int], requests: [Request]) -> List<World> {
  var model = Model(64, 8)
  for size in sizes { _ = model.allocate(size) }
  worlds_from(model, 4, requests)
}

// Returns each way in which the calls can all end.
fn endings(worlds: [World]) -> Set<List<Outcome>> {
  outcomes = worlds.map(world => world.calls.filter_map(call => call.outcome()))
  Set.of(outcomes.filter(ending => ending.size == worlds[0].calls.size))
}

test "of two swaps that can't both fit, one gets its whole set and the other nothing" {
  worlds = worlds_of_64([], [:swap([], [24, 16]), :swap([], [24, 16])])
  expect endings(worlds) == Set<List<Outcome>>.of([
    [:swapped([0, 24]), :refused(:no_room)],
    [:refused(:no_room), :swapped([0, 24])],
  ])

  expect worlds.all(world => world.model.blocks().count(block => not block.is_free) is 0 | 2)
}

test "a swap that can't fit never gets an allocation refused" {
  expect endings(worlds_of_64([], [:swap([], [32, 40]), :allocate(40)]))
    == Set<List<Outcome>>.of([[:refused(:no_room), :allocated(0)]])
}

test "an allocation can't get in between a swap's giving and taking" {
  expect endings(worlds_of_64([32, 32], [:swap([0], [32]), :allocate(8)]))
    == Set<List<Outcome>>.of([[:swapped([0]), :refused(:no_room)]])
}

test "of a swap and a free that give back the same block, just one succeeds" {
  worlds = worlds_of_64([32, 32], [:swap([0, 32], [64]), :free(32)])
  expect endings(worlds) == Set<List<Outcome>>.of([
    [:swapped([0]), :refused(:not_allocated)],
    [:refused(:not_allocated), :freed],
  ])

  for world in worlds {
    if world.calls[1].outcome() == :freed { expect world.model.blocks()[0] == used(0, 32) }
  }
}

// Returns a shrink of each block or hole, to each size up to one more than it has.
fn every_shrink(picture: Str) -> List<Request> {
  drawn(picture).blocks().flat_map(block => {
    List.filled_by(block.size + 1, size => Request.shrink(block.offset, size + 1))
  })
}

test "every interleaving of a shrink with an allocation, a free or a shrink, on five bytes" {
  set_time_limit(120s)
  for picture in every_picture(5) {
    shrinks = every_shrink(picture)
    for i, shrink in shrinks {
      for other in every_allocation_and_free(5) + shrinks[i..] {
        explore(picture, 3, [shrink, other])
      }
    }
  }
}

test "every interleaving of a shrink with any two of those, on every heap of three bytes" {
  set_time_limit(120s)
  for picture in every_picture(3) {
    shrinks = every_shrink(picture)
    requests = shrinks + every_allocation_and_free(3)
    for i, shrink in shrinks {
      for j in i..requests.size {
        for third in requests[j..] { explore(picture, 3, [shrink, requests[j], third]) }
      }
    }
  }
}

test "every interleaving of a shrink with a swap, on every heap of four bytes" {
  set_time_limit(120s)
  for picture in every_picture(4) {
    for swap in every_swap(starts_in(picture), 4) {
      for shrink in every_shrink(picture) { explore(picture, 3, [shrink, swap]) }
    }
  }
}

test "a block is shrunk while it's freed, and its offset is given out again" {
  explore("aaa..b", each(1, 2, 6), [:shrink(0, 2), :free(0), :allocate(each(1..=5))])
}

// Returns the outcomes in each state in which some call has finished, with none for any that
// hasn't. Each was checked against the plain heap as it was then, which ties it to who finished
// first.
fn outcomes_in(worlds: [World]) -> Set<List<Outcome?>> {
  outcomes = worlds.map(world => world.calls.map(call => call.outcome()))
  Set.of(outcomes.filter(so_far => so_far.any(outcome => outcome is not none)))
}

test "an allocation gets what a shrink cuts off, unless it finishes first" {
  worlds = worlds_of_64([32, 32], [:shrink(0, 16), :allocate(16)])

  expect outcomes_in(worlds) == Set<List<Outcome?>>.of([
    [:shrunk, none],
    [:shrunk, :allocated(16)],
    [none, :refused(:no_room)],
    [:shrunk, :refused(:no_room)],
  ])
}

test "a free succeeds beside a shrink of its block, which only does if it finishes first" {
  worlds = worlds_of_64([32, 32], [:shrink(0, 8), :free(0)])
  expect outcomes_in(worlds) == Set<List<Outcome?>>.of([
    [:shrunk, none],
    [:shrunk, :freed],
    [none, :freed],
    [:refused(:not_allocated), :freed],
  ])

  for world in worlds {
    if world.calls[1].outcome() == :freed {
      expect world.model.blocks() == [hole(0, 32), used(32, 32)]
    }
  }
}

type Small = Int where 0 <= it <= 11

type Event =
  | allocate(Small)
  | free(Small)
  | swap(List<Small>, List<Small>)
  | shrink(Small, Small)
  | step(Small, Small)

test "long runs with many calls in progress" (zones: Small, events: List<Event>) {
  var world = World { model: drawn("aab.ccc..d......"), requests: [], calls: [] }
  with Heap = holes.new(16, zones: zones + 1) {
    build_like(world.model)
    for event in events {
      match event {
        :allocate(size) => world.start(:allocate(size + 1))
        :free(pick) => world.start(:free(world.offset_of(pick)))
        :swap(picks, sizes) => world.start(
          :swap(
            picks.first_items(2).map(pick => world.offset_of(pick)),
            sizes.first_items(3).map(size => size % 4 + 1),
          )
        )
        :shrink(pick, size) => world.start(:shrink(world.offset_of(pick), size % 4 + 1))
        :step(pick, times) => for _ in 0..=times % 3 { _ = world.step_one(pick) }
      }
    }

    var turn = 0
    while world.step_one(turn) { turn += 1 }
  }
}

fn World.offset_of(self, pick: Size) -> Int { @model.blocks()[pick % @model.blocks().size].offset }

fn World.start(edit self, request: Request) {
  @requests.push(request)
  @calls.push(Call(request))
}

// Steps one of the unfinished calls, or returns false if there are none.
fn World.step_one(edit self, pick: Size) -> Bool {
  unfinished = List.filled_by(@calls.size, at => at).filter(at => @calls[at].outcome() is none)
  if unfinished.is_empty() { return false }
  @step_and_check(unfinished[pick % unfinished.size])
  true
}
