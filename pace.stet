// A Client's side of taking turns, which turns.stet explains. An ordinary Client has no part in it.

import ./holes { Heap }
import ./identity { Identity }
import ./turns { Ticket, Wait }

const batch_size = 32

// Whatever the other Clients do, a call begins after this many pauses' worth of waiting.
const max_pauses = 500

// A pause takes about 0.1 ms.
const rounds_per_pause = 12_000

// Passes time without a clock, which every caller would otherwise have to allow. A chain of square
// roots touches no memory, and leaves most of a core to any thread that shares it. Its result is
// kept, so that the compiler can't leave it out.
type Spinner { result: F64 = 2.0 }

fn Spinner.spin(edit self, wait: Wait) {
  for _ in 0..wait.pauses * rounds_per_pause { @take_root() }
}

inline fn Spinner.take_root(edit self) { @result = (@result + 2.0).sqrt() }

fn Spinner.pause(edit self) {
  claim Spinner.take_root.calls.size == 12_000

  @spin(:pause)
}

// Where Clients nap. The first to come spins while it holds the room's lock, so the others sleep on
// that lock, and leave their cores free.
internal type Room { naps: Int = 0, spinner: Spinner = Spinner {} }

pub fn Room.new() -> Room { Room {} }

// Takes and returns the number of naps so far. If another has ended since the caller last heard,
// the caller has likely slept through it, and needs none of its own.
pub fn Room.nap(edit self, naps_heard_of: Int) -> Int {
  claim Spinner.take_root.calls.size <= 120_000

  if naps_heard_of == @naps {
    @spinner.spin(:nap)
    @naps += 1
  }

  @naps
}

internal type Pace {
  calls_left: Int = batch_size,
  ticket: Ticket = Ticket(),
  naps: Int = 0,
  spinner: Spinner = Spinner {},
}

pub fn Pace.new() -> Pace { Pace {} }

// Counts a call, and may wait. That comes before the call's first step, so that a thread that's
// stopped while it waits has lost no block.
pub inline fn Pace.count_call(edit self, home: Identity) {
  claim never uses Spinner.take_root except [Pace.end_batch]

  // Only every 32nd call can wait.
  claim @calls_left == if old @calls_left == 1 { 32 } else { old @calls_left - 1 }
  claim Pace.end_batch.calls.size == if old @calls_left == 1 { 1 } else { 0 }

  @calls_left -= 1
  if @calls_left == 0 { @end_batch(home) }
}

pub inline fn Pace.count_refusal(edit self) {
  // Being refused doesn't bring a Client's next wait any sooner.
  claim @calls_left == old @calls_left

  @ticket.count_refusal()
}

spec fn is_last_answer(ticket: Ticket) -> Bool {
  if Heap.ask_again called {
    last Heap.ask_again returned answer and answer == ticket
  } else {
    last Heap.report returned answer and answer == ticket
  }
}

spec fn is_told_to(wait: Wait) -> Bool {
  if Heap.ask_again called {
    last Heap.ask_again returned answer and answer.wait == wait
  } else {
    last Heap.report returned answer and answer.wait == wait
  }
}

fn Pace.end_batch(edit self, home: Identity) {
  // It reports once, with what it was last told, and waits only as it's then told to.
  claim Heap.report.calls.size == 1
  claim before Heap.report(_, ticket) { ticket == old @ticket }
  claim never uses Spinner.take_root except [Spinner.pause, Heap.nap]
  claim before Spinner.pause { is_told_to(:pause) }
  claim before Heap.nap(_, _) { is_told_to(:nap) }
  claim is_last_answer(@ticket)

  // Whatever it's told, it waits for about 500 pauses at most, of which a nap counts for ten.
  claim Spinner.pause.calls.size + 10 * Heap.nap.calls.size < 510

  @calls_left = batch_size
  layout = home.layout
  Heap.check_home(layout.turns_key(), home, :client)
  @ticket = Heap.report(layout.turns_key(), @ticket)
  var pauses = 0
  while @ticket.wait is some(wait) and pauses < max_pauses {
    match wait {
      :pause => @spinner.pause()
      :nap => @naps = Heap.nap(layout.room_key(), @naps)
    }

    pauses += wait.pauses
    @ticket = Heap.ask_again(layout.turns_key(), @ticket)
  }
}
