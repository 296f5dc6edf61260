// Runs calls on a heap one step at a time, in an order that you choose, on one thread.
//
// A step is one holding of locks. These are the same steps that a Client takes, so a schedule
// stands for a way in which real threads can interleave, and it gives the same run every time.

pub module

import ./holes { Contention, Heap, Outcome }
import ./layout { Layout }
import ./pace
import ./steps { Stage }

pub type Request = allocate(Int) | free(Int)

// Zones and bins are each numbered from 0, and locks are taken in this order: zones before bins,
// and lower numbers first.
pub type Lock = zone(Int) | bin(Int)

// An allocation searches one bin after another, then all of them at once if it has found nothing,
// and splits the hole that it found. A free reads the tags at its block's start, then those at its
// end if that's in another zone, and merges. Only a split or a merge changes the heap.
pub type Action = search | search_all | split | read_start | read_end | merge

// `was_contended` says that the step added to its call's contention counts.
pub data Step { action: Action, locks: List<Lock>, was_contended: Bool }

Step is Shown {
  fn text(self) -> Text {
    locks = @locks.map(lock => match lock {
      :zone(number) => "zone {number}"
      :bin(number) => "bin {number}"
    })

    "{@action.name} [{locks.join(", ")}]{if @was_contended { " (contended)" } else { "" }}"
  }
}

// A call that's paused between two steps. It holds no locks, so it's safe to drop.
pub type Call { layout: Layout, stage: Stage, pub readonly contention: Contention = Contention {} }

// Returns a call that has yet to take a step. One that could never succeed on this heap, such as a
// request for more than its capacity, is already finished.
pub fn Call.new(request: Request) -> Call uses Heap {
  layout = Heap.layout(0)
  stage = match request {
    :allocate(size) => steps.start_allocation(layout, size)
    :free(offset) => steps.start_free(layout, offset)
  }

  Call { layout, stage }
}

// Returns none until the call has finished.
pub fn Call.outcome(self) -> Outcome? {
  if @stage is :done(answer) { answer.outcome() } else { none }
}

// Takes the call's next step, or returns none if it has finished.
pub fn Call.step(edit self) -> Step? uses Heap {
  // A step never waits for a turn, and is one of those that a Client takes.
  claim never uses pace.Spinner.take_root
  claim never uses Heap except [Heap.layout, steps.advance]
  claim steps.advance.calls.size <= 1

  // Any shard knows the layout. Asking one of the step's own takes no lock that isn't reported.
  keys = steps.locks_for(@layout, @stage)
  if Heap.layout(keys.first() else 0) != @layout {
    panic("a Call is used only with the heap that it was made for")
  }

  action: Action = match @stage {
    :search(_) => :search
    :search_all(_) => :search_all
    :split(_) => :split
    :read_start(_) => :read_start
    :read_end(_) => :read_end
    :merge(_) => :merge
    :done(_) => return none
  }

  locks = keys.map(key => lock_with(@layout, key))
  before = @contention
  @stage = steps.advance(@layout, @stage, edit @contention)
  Step { action, locks, was_contended: @contention != before }
}

fn lock_with(layout: Layout, key: Size) -> Lock {
  if key < layout.zones { :zone(key) } else { :bin(key - layout.zones) }
}

// What happened in a replay. `outcomes` and `contention` have an item for each request.
pub data Replay { outcomes: List<Outcome>, contention: List<Contention>, turns: List<Turn> }

// A step, and the position of the request whose call took it.
pub data Turn { call: Size, step: Step }

// The schedule's item at `position` names a call that doesn't exist, or one that had finished.
pub data BadSchedule { position: Size }

BadSchedule is Shown {
  fn text(self) -> Text {
    "item {@position} of the schedule isn't a call with a step left"
  }
}

// Starts a call for each request. Each item of `schedule` is the position of the request whose call
// takes the next step. After the last, any calls that remain run to their ends, one after another.
//
// If this fails, the calls that had finished stay done, and the others have changed nothing.
pub fn replay(requests: [Request], schedule: [Int]) -> Replay fails BadSchedule uses Heap {
  var calls = requests.map(request => Call(request)), turns = List<Turn>()
  for position, call in schedule {
    if not 0 <= call < calls.size { fail BadSchedule { position } }
    turns.push(Turn { call, step: calls[call].step() else fail BadSchedule { position } })
  }

  for call in 0..calls.size {
    while calls[call].step() is some(step) { turns.push(Turn { call, step }) }
  }

  Replay {
    outcomes: calls.map(call => call.outcome() else panic("every call has run to its end")),
    contention: calls.map(call => call.contention),
    turns,
  }
}
