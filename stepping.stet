// Runs calls on a heap one step at a time, in an order that you choose, on one thread.
//
// A step is one holding of locks. These are the same steps that a Client takes, so a schedule
// stands for a way in which real threads can interleave, and it gives the same run every time.

pub module

import ./holes { Contention, Heap, Outcome }
import ./identity { Identity }
import ./layout { Layout }
import ./pace
import ./steps { Stage }
import ./swaps { Swap }

// A swap has the offsets to give back, and then the sizes wanted. A shrink has its block's offset,
// and then the new size.
pub type Request = allocate(Int) | free(Int) | swap(List<Int>, List<Int>) | shrink(Int, Int)

// Stet won't print another package's type by its parts if it holds a list. So this spells them out,
// as do the lines for Replay and Turn.
Request is Shown {
  fn text(self) -> Text {
    match self {
      :allocate(size) => "allocate({size})"
      :free(offset) => "free({offset})"
      :swap(offsets, sizes) => "swap({offsets}, {sizes})"
      :shrink(offset, size) => "shrink({offset}, {size})"
    }
  }
}

// Zones and bins are each numbered from 0, and locks are taken in this order: zones before bins,
// and lower numbers first.
pub type Lock = zone(Int) | bin(Int)

// An allocation searches one bin after another, then all of them at once if it has found nothing,
// and splits the hole that it found. A free reads the tags at its block's start, then those at its
// end if that's in another zone, and merges.
//
// A swap reads the tags of each block that it offers, searches the bins, and swaps. If it has found
// no room, it takes a last look at the whole heap. After three retries, it has a final try.
//
// A shrink reads tags as a free does, and shrinks. If it has nothing to cut off, it ends at its
// first read.
//
// Only a split, a merge, a swap, a final try or a shrink changes the heap.
pub type Action =
  | search
  | search_all
  | split
  | read_start
  | read_end
  | merge
  | swap
  | last_look
  | final_try
  | shrink

// `was_contended` says that the step added to its call's contention counts.
pub data Step { action: Action, locks: List<Lock>, was_contended: Bool }

Step is Shown {
  fn text(self) -> Text {
    locks = @locks.map(lock => match lock {
      :zone(number) => "zone {number}"
      :bin(number) => "bin {number}"
    })

    "{@action.name} [{locks.join(", ")}]{if @was_contended { " (contended)" } else { "" }}"
  }
}

// A call that's paused between two steps. It holds no locks, so it's safe to drop.
pub type Call {
  home: Identity,
  progress: Progress,
  pub readonly contention: Contention = Contention {},
}

internal type Progress = single(Stage) | swap(Swap)

// Returns a call that has yet to take a step. One whose outcome is plain on sight, such as an
// allocation of more than the heap's capacity or a swap of two empty lists, is already finished.
pub fn Call.new(request: Request) -> Call uses Heap {
  home = Heap.identity(0)
  layout = home.layout
  progress: Progress = match request {
    :allocate(size) => :single(steps.start_allocation(layout, size))
    :free(offset) => :single(steps.start_free(layout, offset))
    :swap(offsets, sizes) => :swap(Swap(layout, offsets, sizes))
    :shrink(offset, size) => :single(steps.start_shrink(layout, offset, size))
  }

  Call { home, progress }
}

// Returns none until the call has finished.
pub fn Call.outcome(self) -> Outcome? {
  match @progress {
    :single(stage) => if stage is :done(answer) { answer.outcome() } else { none }
    :swap(swap) => if swap.stage is :done(outcome) { outcome } else { none }
  }
}

// Takes the call's next step, or returns none if it has finished.
pub fn Call.step(edit self) -> Step? uses Heap {
  // A step never waits for a turn, and is one of those that a Client takes.
  claim never uses pace.Spinner.take_root
  claim never uses Heap except [Heap.check_home, steps.advance, Swap.advance]
  claim steps.advance.calls.size + Swap.advance.calls.size <= 1

  keys = match @progress {
    :single(stage) => steps.locks_for(@home.layout, stage)
    :swap(swap) => swap.locks(@home.layout)
  }

  // Any shard can tell whether this is the right heap. Asking one of the step's own takes no lock
  // that isn't reported.
  Heap.check_home(keys.first() else 0, @home, :call)

  action = try @progress.next_action()
  locks = keys.map(key => lock_with(@home.layout, key))
  before = @contention
  match edit @progress {
    :single(stage) => stage = steps.advance(@home, stage, edit @contention)
    :swap(swap) => swap.advance(@home, edit @contention)
  }

  Step { action, locks, was_contended: @contention != before }
}

fn Progress.next_action(self) -> Action? {
  match self {
    :single(stage) => match stage {
      :search(_) => :search
      :search_all(_) => :search_all
      :split(_) => :split
      :read_start(_) | :read_to_shrink(_) => :read_start
      :read_end(_) | :read_end_to_shrink(_) => :read_end
      :merge(_) => :merge
      :shrink(_) => :shrink
      :done(_) => none
    }
    :swap(swap) => match swap.stage {
      :read_start => :read_start
      :read_end(_) => :read_end
      :search(_) => :search
      :commit(_) => :swap
      :last_look => :last_look
      :final_try => :final_try
      :done(_) => none
    }
  }
}

fn lock_with(layout: Layout, key: Size) -> Lock {
  if key < layout.zones { :zone(key) } else { :bin(key - layout.zones) }
}

// What happened in a replay. `outcomes` and `contention` have an item for each request.
pub data Replay { outcomes: List<Outcome>, contention: List<Contention>, turns: List<Turn> }

Replay is Shown {
  fn text(self) -> Text {
    "Replay \{ outcomes: {@outcomes}, contention: {@contention}, turns: {@turns} }"
  }
}

// A step, and the position of the request whose call took it.
pub data Turn { call: Size, step: Step }

Turn is Shown {
  fn text(self) -> Text { "Turn \{ call: {@call}, step: {@step} }" }
}

// The schedule's item at `position` names a call that doesn't exist, or one that had finished.
// `outcomes` has an item for each request, which is none if its call hadn't finished by then.
pub data BadSchedule { position: Size, outcomes: List<Outcome?> }

BadSchedule is Shown {
  fn text(self) -> Text {
    "item {@position} of the schedule isn't a call with a step left"
  }
}

// Starts a call for each request. Each item of `schedule` is the position of the request whose call
// takes the next step. After the last, any calls that remain run to their ends, one after another.
//
// If this fails, the calls that had finished stay done, and the failure has their outcomes. The
// others have changed nothing.
pub fn replay(requests: [Request], schedule: [Int]) -> Replay fails BadSchedule uses Heap {
  // However it ends, it has an item for each request.
  claim if succeeds { result.outcomes.size == requests.size }
  claim if fails failure { failure.outcomes.size == requests.size }

  var calls = requests.map(request => Call(request)), turns = List<Turn>()
  for position, call in schedule {
    next = if 0 <= call < calls.size { calls[call].step() } else { none }
    step = next else fail BadSchedule { position, outcomes: calls.map(other => other.outcome()) }
    turns.push(Turn { call, step })
  }

  for call in 0..calls.size {
    while calls[call].step() is some(step) { turns.push(Turn { call, step }) }
  }

  Replay {
    outcomes: calls.map(call => call.outcome() else panic("every call has run to its end")),
    contention: calls.map(call => call.contention),
    turns,
  }
}
