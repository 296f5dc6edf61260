// Tries the ways in which calls can interleave, and checks every rule after each step.

import ./holes { Block, Client, Heap }
import ./model { Model, expect_heap_to_match }
import ./plans { Span }
import ./stepping { Call, Lock, Request }
import ./seams { Seam }

// Some calls in progress, and the plain heap that the finished ones have left.
data World { model: Model, requests: List<Request>, calls: List<Call> }

// Returns a heap from a picture that has a letter for each byte in use and a dot for each free one.
fn drawn(picture: Str) -> Model {
  var model = Model(picture.size, 1), start = 0
  for run in picture.bytes.chunks_by(letter => letter) {
    if run[0] != '.' { expect model.give(start, run.size) }
    start += run.size
  }

  model
}

// Gives an empty heap the model's blocks.
fn arrange(model: Model) {
  var client = Client()
  blocks = model.blocks()
  for block in blocks { expect client.allocate(block.size) == block.offset }
  for block in blocks {
    if block.is_free { client.free(block.offset) }
  }
}

type Contents = zone(List<Seam>) | bin(List<Span>)

fn contents_by_lock() -> List<(Lock, Contents)> {
  layout = Heap.layout(0)
  List.filled_by(layout.last_bin() + 1, key => if key < layout.zones {
    seams = Heap.copy_zone(key).seams.list().sorted_by(seam => seam.address)
    (Lock.zone(key), Contents.zone(seams))
  } else {
    (Lock.bin(key - layout.zones), Contents.bin(Heap.list_holes(key)))
  })
}

fn rank(lock: Lock) -> (Int, Int) {
  match lock {
    :zone(number) => (0, number)
    :bin(number) => (1, number)
  }
}

fn World.step_and_check(edit self, at: Size) {
  before = contents_by_lock()
  step = @calls[at].step() else panic("the call hasn't finished")
  changed = contents_by_lock().filter(part => not before.has(part)).map(part => part.0)
  outcome = @calls[at].outcome()

  // Locks are taken in order, and a change takes just those of what it changes.
  expect every i in 1..step.locks.size { rank(step.locks[i - 1]) < rank(step.locks[i]) }
  expect changed == if outcome is some(:allocated(_) | :freed) { step.locks } else { [] }

  // The call's result is right for the heap as it is at the call's last step.
  match (@requests[at], outcome) {
    (_, none) => {}
    (:allocate(size), some(:allocated(offset))) => expect @model.give(offset, size)
    (:allocate(size), some(refusal)) => expect @model.allocate(size) == refusal
    (:free(offset), some(result)) => expect @model.free(offset) == result
    (:swap(_, _), _) => panic("no swap is tried here")
  }

  // The model's holes never touch, so this also shows that the heap's don't.
  expect_heap_to_match(@model)

  // A call only repeats work because another has succeeded, so calls can't hold each other up
  // forever.
  counts = @calls[at].contention
  successes = @calls.count(call => call.outcome() is some(:allocated(_) | :freed))
  expect counts.holes_lost + counts.holes_missed + counts.neighbors_changed <= successes
}

// Visits every state that the calls can reach, and takes every step from it.
fn explore(picture: Str, zones: Int, requests: [Request]) {
  calls = with Heap = holes.new(picture.size, zones: zones) { requests.map(r => Call(r)) }
  var seen: List<World> = [World { model: drawn(picture), requests, calls }], next = 0
  while next < seen.size {
    for at in 0..requests.size {
      if seen[next].calls[at].outcome() is not none { continue }
      var world = copy seen[next]
      with Heap = holes.new(picture.size, zones: zones) {
        arrange(world.model)
        world.step_and_check(at)
      }

      seen.push_unique(world)
    }

    next += 1
  }
}

// Returns a picture of each way to divide this many bytes among blocks and holes.
fn every_picture(size: Size) -> List<Text> {
  var pictures: List<Text> = [""]
  for letter in "abcdefgh"[..size].chars {
    pictures = pictures.flat_map(picture => {
      var longer: List<Text> = ["{picture}.", "{picture}{letter}"]
      if picture.bytes.last() is some(last) and last != '.' { longer.push("{picture}{Char(last)}") }
      longer
    })
  }

  pictures
}

// Returns a request for each size that could fit, and one to free each offset.
fn every_request(capacity: Size) -> List<Request> {
  var requests = List<Request>()
  for n in 0..capacity { requests.extend([:allocate(n + 1), :free(n)]) }
  requests
}

expect every_picture(2).sorted() == ["..", ".b", "a.", "aa", "ab"]

test "every interleaving of every two calls, on every heap of five bytes" {
  set_time_limit(120s)
  requests = every_request(5)
  for picture in every_picture(5) {
    for i, first in requests {
      for second in requests[i..] { explore(picture, 3, [first, second]) }
    }
  }
}

test "every interleaving of every three calls, on every heap of three bytes" {
  set_time_limit(120s)
  requests = every_request(3)
  for picture in every_picture(3) {
    for i, first in requests {
      for j in i..requests.size {
        for third in requests[j..] { explore(picture, 3, [first, requests[j], third]) }
      }
    }
  }
}

test "three neighbors are freed at once" {
  explore(".abc.", each(1, 2, 5), [:free(1), :free(2), :free(3)])
}

test "a hole is wanted while both of its neighbors are freed" {
  explore("aa..bb", each(1, 3, 6), [:free(0), :free(4), :allocate(each(1, 2, 5))])
}

test "three allocations share a hole with just enough room" {
  explore("a......b", each(1, 4), [:allocate(1), :allocate(2), :allocate(3)])
}

test "a block is freed twice while its offset is given out again" {
  explore("aa.b", each(1, 4), [:free(0), :free(0), :allocate(each(1, 2, 3))])
}

type Small = Int where 0 <= it <= 11
type Event = allocate(Small) | free(Small) | step(Small, Small)

test "long runs with many calls in progress" (zones: Small, events: List<Event>) {
  var world = World { model: drawn("aab.ccc..d......"), requests: [], calls: [] }
  with Heap = holes.new(16, zones: zones + 1) {
    arrange(world.model)
    for event in events {
      match event {
        :allocate(size) => world.start(:allocate(size + 1))
        :free(pick) =>
          world.start(:free(world.model.blocks()[pick % world.model.blocks().size].offset))
        :step(pick, times) => for _ in 0..=times % 3 { _ = world.step_one(pick) }
      }
    }

    var turn = 0
    while world.step_one(turn) { turn += 1 }
  }
}

fn World.start(edit self, request: Request) {
  @requests.push(request)
  @calls.push(Call(request))
}

// Steps one of the unfinished calls, or returns false if there are none.
fn World.step_one(edit self, pick: Size) -> Bool {
  unfinished = List.filled_by(@calls.size, at => at).filter(at => @calls[at].outcome() is none)
  if unfinished.is_empty() { return false }
  @step_and_check(unfinished[pick % unfinished.size])
  true
}
