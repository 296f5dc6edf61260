import ./holes { Client }

test "a Client that has slept through another's nap takes none of its own" {
  var room = Room()
  expect room.nap(0) == 1 and room.nap(0) == 1 and room.nap(1) == 2
}

// These watch what a real Client asks of the heap. The claims in pace.stet tie that to its waits.
with Heap = holes.new(64) catch _ { panic("the layout is good") }

fn make_calls(edit client: Client, count: Int) {
  for _ in 0..count { expect client.free(0) fails :not_allocated }
}

test "a Client that's alone reports every 32nd call, and never waits" {
  var client = Client(takes_turns: true)
  make_calls(edit client, 31)
  expect Heap.report never called
  make_calls(edit client, 1 + 99 * 32)
  expect Heap.report.calls.size == 100
  expect Heap.ask_again never called and Heap.nap never called
}

test "for taking turns, a swap of any size is one call" {
  var client = Client(takes_turns: true), held = List<Size>()
  count = each(0, 40)
  for _ in 0..31 { held = client.swap(held, List.filled(count, 1)) }
  expect Heap.report never called
  _ = client.swap(held, [])
  expect Heap.report.calls.size == 1
}

test "for taking turns, a shrink is one call, whether or not it cuts anything off" {
  var client = Client(takes_turns: true)
  _ = Client().allocate(64)
  cut = each(0, 1)
  for calls in 1..=31 { client.shrink(0, 64 - cut * calls) }
  expect Heap.report never called
  client.shrink(0, 1)
  expect Heap.report.calls.size == 1
}

test "a Client waits one pause for another that has stopped, and is then alone" {
  var first = Client(takes_turns: true), second = Client(takes_turns: true)
  make_calls(edit first, 32)
  make_calls(edit second, 100 * 32)
  expect Heap.ask_again.calls.size == 1 and Heap.nap never called
}

// Makes 6,400 calls in all, a batch at a time.
fn alternate(take first: Client, take second: Client) {
  var clients = [first, second]
  for batch in 0..200 { make_calls(edit clients[batch % 2], 32) }
}

test "two ordinary Clients that alternate never wait" {
  alternate(Client(), Client())
  expect Heap.report never called and Heap.ask_again never called and Heap.nap never called
}

test "nobody waits when an ordinary Client alternates with one that takes turns" {
  is_first = each(false, true)
  alternate(Client(takes_turns: is_first), Client(takes_turns: not is_first))
  expect Heap.report.calls.size == 100
  expect Heap.ask_again never called and Heap.nap never called
}

test "two Clients that take turns and alternate pause between longer and longer truces" {
  alternate(Client(takes_turns: true), Client(takes_turns: true))
  expect Heap.report.calls.size == 200 and Heap.report.calls[1].result?.wait == :pause
  expect Heap.ask_again.calls.size == 5 and Heap.nap never called
}

test "a Client that's always told to wait goes ahead after 500 pauses, or 50 naps" {
  set_time_limit(120s)
  (wait, times) = each((Wait.pause, 500), (Wait.nap, 50))
  Heap.report.answer_next(turns.told_to(wait))
  for _ in 0..times { Heap.ask_again.answer_next(turns.told_to(wait)) }
  var client = Client(takes_turns: true)
  make_calls(edit client, 31)
  expect client.allocate(1) == 0
  expect Heap.ask_again.calls.size == times
  expect Heap.nap.calls.size == if wait is :nap { times } else { 0 }
}

test "a Client isn't kept waiting once its turn has come" {
  Heap.report.answer_next(turns.told_to(:pause))
  for wait in [Wait.nap, :pause] { Heap.ask_again.answer_next(turns.told_to(wait)) }
  Heap.ask_again.answer_next(Ticket())
  var client = Client(takes_turns: true)
  make_calls(edit client, 32)
  expect Heap.ask_again.calls.size == 3 and Heap.nap.calls.size == 1
}

// Has the leader make its calls while another Client pauses once, and returns what that one is then
// told.
fn after_one_pause(lead: fn(edit Client)) -> Wait? {
  key = Heap.layout(0).turns_key()
  var leader = Client(takes_turns: true)
  make_calls(edit leader, 32)
  waiter = Heap.report(key, Ticket())
  expect waiter.wait == :pause
  lead(edit leader)
  Heap.ask_again(key, waiter).wait
}

test "a free isn't held back by a Client that keeps asking for the room that it would make" {
  expect after_one_pause((edit leader) => {
    _ = leader.allocate(64)
    for _ in 0..20 * 32 { expect leader.allocate(1) fails :no_room }
  }) is none
}

// Requests that are refused, each named for what it asks.
type Failure =
  | allocate_more_than_is_free
  | allocate_more_than_the_region
  | allocate_nothing
  | free_no_block
  | swap_for_more_than_is_free
  | swap_for_a_size_of_zero
  | shrink_to_a_larger_size

type Held = Int where 0 <= it <= 3
type Tries = Int where 0 <= it <= 1000

// Takes some blocks, is refused, and gives the blocks back.
fn try_in_vain(edit client: Client, held: Int, failure: Failure) {
  offsets = List.filled_by(held, _ => client.allocate(1))
  match failure {
    :allocate_more_than_is_free => expect client.allocate(64) fails :no_room
    :allocate_more_than_the_region => expect client.allocate(65) fails :no_room
    :allocate_nothing => expect client.allocate(0) fails :bad_size
    :free_no_block => expect client.free(63) fails :not_allocated
    :swap_for_more_than_is_free => expect client.swap([], [32, 32]) fails :no_room
    :swap_for_a_size_of_zero => expect client.swap([], [1, 0]) fails :bad_size
    :shrink_to_a_larger_size => expect client.shrink(0, 2) fails :too_large
  }

  for offset in offsets { client.free(offset) }
}

test "nobody waits a second pause for a Client that keeps trying in vain" (
  held: Held,
  failure: Failure,
  tries: Tries,
) {
  expect after_one_pause((edit leader) => {
    _ = Client().allocate(1)
    for _ in 0..tries { try_in_vain(edit leader, held, failure) }
  }) is none
}

type Gap = Int where 8 <= it <= 50

test "a fast Client that's refused now and then keeps its turn" (pairs: Gap, failure: Failure) {
  expect after_one_pause((edit leader) => {
    _ = Client().allocate(1)
    for _ in 0..30 {
      for _ in 0..pairs { leader.free(leader.allocate(1)) }
      try_in_vain(edit leader, 0, failure)
    }
  }) == :pause
}
