// One heap of variable-size blocks that several threads allocate from and free to at once. It deals
// in offsets, and never touches the region that they point into.

pub module

import ./identity { Identity }
import ./layout { Layout }
import ./pace { Pace }
import ./shard { Shard }
import ./steps { Answer, Stage }
import ./swaps { Swap }

pub type BadLayout = layout.BadLayout

// Provide this around the call that starts the threads, as in
// `with holes.Heap = holes.new(n) { … }`.
pub locked port Heap = Shard

// Only the steps that proved.stet covers change a zone or a bin. The rest read, or take turns.
claim never uses Heap except [
  steps.advance,
  Swap.advance,
  Heap.identity,
  Heap.layout,
  Heap.copy_zone,
  Heap.check_home,
  Heap.report,
  Heap.ask_again,
  Heap.nap,
]

// Returns an empty heap for a region of `capacity` bytes, which has to be a multiple of
// `alignment`. So will every block's offset and size be. The addresses are divided among `zones`
// locks, which can be from 1 to 64.
//
// A Client or a stepping Call panics on any heap but its own, or a copy of its own. A random number
// tells them apart.
pub fn new(capacity: Int, alignment: Int = 1, zones: Int = 32) -> List<Shard> fails BadLayout
    uses Random {
  // The heap has just the layout that was asked for, and only one that makes no sense is refused.
  claim succeeds
    == (1 <= capacity <= 1 << 56
      and alignment >= 1
      and capacity % alignment == 0
      and 1 <= zones <= 64)

  claim if succeeds {
    result.size > 0 and every key, shard in result {
      shard.layout(key).capacity == capacity
        and shard.layout(key).alignment == alignment
        and shard.layout(key).zones == zones
    }
  }

  shard.all_free(Identity(Layout(capacity, alignment, zones)))
}

// Why a call did nothing.
pub type Refusal = no_room | bad_size | not_allocated | too_large

Refusal is Shown {
  fn text(self) -> Text {
    match self {
      :no_room => "no hole is large enough"
      :bad_size => "a block has to have at least one byte"
      :not_allocated => "no block that's in use starts at that offset"
      :too_large => "a shrink can't make a block larger"
    }
  }
}

pub type Outcome = allocated(Size) | freed | swapped(List<Size>) | shrunk | refused(Refusal)

// Stet won't print another package's type by its parts if it holds a list, so this spells them out.
Outcome is Shown {
  fn text(self) -> Text {
    match self {
      :allocated(offset) => "allocated({offset})"
      :freed => "freed"
      :swapped(offsets) => "swapped({offsets})"
      :shrunk => "shrunk"
      :refused(refusal) => "refused({refusal})"
    }
  }
}

// How often calls had to repeat work because another call got in between their steps.
// - `holes_lost`: a hole that an allocation or a swap had chosen was split or merged first.
// - `holes_missed`: a hole that fit turned up behind a search, and was found by the last look that
//   comes before a refusal.
// - `neighbors_changed`: a free, a swap or a shrink found other tags at a block's ends than it had
//   planned for.
pub data Contention { holes_lost: Int = 0, holes_missed: Int = 0, neighbors_changed: Int = 0 }

internal spec fn Contention.total(self) -> Int { @holes_lost + @holes_missed + @neighbors_changed }

// One thread's way into the heap. It holds no memory of its own, so it can be dropped at any time.
// Its counts are its own, so that counting isn't one more thing for threads to compete over.
pub type Client {
  home: Identity,
  pace: Pace?,  // Only a Client that takes turns has one.
  pub readonly contention: Contention = Contention {},
}
  // The choice lasts for life, and an ordinary Client has no dealings with those that take turns.
  claim every method { @takes_turns() == (old self).takes_turns() }
  claim every method {
    if not (old self).takes_turns() {
      Heap.report never called and Heap.ask_again never called and Heap.nap never called
    }
  }

internal spec fn Client.takes_turns(self) -> Bool { @pace is not none }

// An ordinary Client waits only for the locks that its own steps need.
//
// Those that ask to take turns wait for one another while they do little but call the heap. They
// get more done in all, but a call can be held back for tens of milliseconds. So don't ask in a
// thread that retries when it's refused, or that has a frame to finish.
pub fn Client.new(takes_turns: Bool = false) -> Client uses Heap {
  claim result.takes_turns() == takes_turns

  Client { home: Heap.identity(0), pace: if takes_turns { Pace() } else { none } }
}

// Returns the offset of a new block of at least `size` bytes.
pub fn Client.allocate(edit self, size: Int) -> Size fails Refusal uses Heap {
  claim before Client.run_single(_, first) {
    first == steps.start_allocation((old self).home.layout, size)
  }

  claim if succeeds {
    last Client.run_single returned outcome and outcome == :allocated(result)
  }

  claim if fails refusal {
    last Client.run_single returned outcome and outcome == :refused(refusal)
  }

  match @run_single(steps.start_allocation(@home.layout, size)) {
    :allocated(offset) => offset
    :refused(refusal) => fail refusal
    :freed | :shrunk => panic("an allocation frees nothing")
  }
}

// Frees the block that starts at `offset`, whichever thread allocated it, and merges it with the
// holes on either side.
//
// Careful: freeing an offset twice is refused only until another block starts there. After that it
// frees the new block, whichever thread has it.
pub fn Client.free(edit self, offset: Int) fails Refusal uses Heap {
  claim before Client.run_single(_, first) {
    first == steps.start_free((old self).home.layout, offset)
  }

  claim if succeeds {
    last Client.run_single returned outcome and outcome is not :refused(_)
  }

  claim if fails refusal {
    last Client.run_single returned outcome and outcome == :refused(refusal)
  }

  if @run_single(steps.start_free(@home.layout, offset)) is :refused(refusal) { fail refusal }
}

// Leaves the block that starts at `offset` with `size` bytes, rounded up, whichever thread
// allocated it. It stays where it is. The bytes that are cut off its end become a hole, or join the
// one that follows them.
//
// Careful: as with a free, a stale offset is refused only until another block starts there.
pub fn Client.shrink(edit self, offset: Int, size: Int) fails Refusal uses Heap {
  claim before Client.run_single(_, first) {
    first == steps.start_shrink((old self).home.layout, offset, size)
  }

  claim if succeeds {
    last Client.run_single returned outcome and outcome is not :refused(_)
  }

  claim if fails refusal {
    last Client.run_single returned outcome and outcome == :refused(refusal)
  }

  // For taking turns it's one call.
  claim Client.run_single.calls.size == 1

  if @run_single(steps.start_shrink(@home.layout, offset, size)) is :refused(refusal) {
    fail refusal
  }
}

// Every call does this before its first step. It's given the key of a shard to ask whether this is
// the right heap, or none if that step will ask.
inline fn Client.begin_call(edit self, key_to_ask: Size?) {
  if key_to_ask is some(key) { Heap.check_home(key, @home, :client) }
  if edit @pace is some(pace) { pace.count_call(@home) }
}

inline fn Client.count_refusal(edit self) {
  if edit @pace is some(pace) { pace.count_refusal() }
}

spec fn is_latest(first: Stage, stage: Stage) -> Bool {
  if steps.advance called {
    last steps.advance returned next and next == stage
  } else {
    stage == first
  }
}

// Runs a call on a single block, which is an allocation, a free or a shrink. A swap has stages of
// its own, so `Client.swap` runs those itself.
fn Client.run_single(edit self, first: Stage) -> Answer {
  // Each step goes on from the last, and the last one's outcome is the call's.
  claim before steps.advance(home, stage, _) { home == old @home and is_latest(first, stage) }
  claim is_latest(first, :done(result))

  // A call waits for its turn once at most, and only before its first step.
  claim before Pace.count_call { Pace.count_call never called and steps.advance never called }
  claim never uses pace.Spinner.take_root except [Pace.count_call]

  // Only a Client that asked for turns counts its calls, or waits. The type's claim rules out naps.
  claim Pace.count_call.calls.size == if (old self).takes_turns() { 1 } else { 0 }
  claim (old self).takes_turns() or pace.Spinner.take_root never called except [Heap.nap]

  // Outside its steps, an ordinary Client's call takes one lock if it has no steps, or else none.
  claim never uses Heap except [steps.advance, Pace.count_call, Heap.check_home]
  claim if not (old self).takes_turns() {
    Heap.check_home.calls.size == if first is :done(_) { 1 } else { 0 }
  }

  // A call's first step checks that this is the right heap, but one that's refused on sight has
  // none. Asking the shard for turns holds up no split or merge.
  @begin_call(if first is :done(_) { @home.layout.turns_key() } else { none })

  var stage = first
  loop {
    if stage is :done(outcome) {
      if outcome is :refused(_) { @count_refusal() }
      return outcome
    }

    stage = steps.advance(@home, stage, edit @contention)
  }
}

spec fn is_latest_swap(swap: Swap) -> Bool {
  if Swap.advance called {
    last Swap.advance(next, _, _) returned _ and identical(next, swap)
  } else {
    last Swap.new returned first and identical(first, swap)
  }
}

spec fn ended_with(outcome: Outcome) -> Bool {
  any swap: Swap { is_latest_swap(swap) and swap.stage == :done(outcome) }
}

// Gives back the blocks that start at `offsets`, and returns the offsets of new blocks of at least
// these `sizes`, in the same order. It does all of that or none, and no other call sees part of it.
//
// The blocks that are given back count as free, so the new ones may overlap them. The largest size
// is placed first, each in the smallest hole that then fits it, which can refuse a set that another
// arrangement would fit.
pub fn Client.swap(edit self, offsets: [Int], sizes: [Int]) -> List<Size> fails Refusal uses Heap {
  // The steps are those of one swap of these lists, and the last one's outcome is the call's.
  claim before Swap.new(layout, given, wanted) {
    layout == (old @home).layout and given == offsets and wanted == sizes
  }

  claim Swap.new.calls.size == 1
  claim before Swap.advance(swap, home, _) { home == old @home and is_latest_swap(swap) }
  claim if succeeds { ended_with(:swapped(result)) }
  claim if fails refusal { ended_with(:refused(refusal)) }

  // However busy the others are, it counts three at most.
  claim @contention.total() <= (old @contention).total() + 3

  // For taking turns it's one call, which can only wait before its first step.
  claim before Pace.count_call { Pace.count_call never called and Swap.advance never called }
  claim Pace.count_call.calls.size == if (old self).takes_turns() { 1 } else { 0 }
  claim never uses pace.Spinner.take_root except [Pace.count_call]
  claim never uses Heap except [Swap.advance, Pace.count_call, Heap.check_home]

  var swap = Swap(@home.layout, offsets, sizes)

  // A panic under a step's locks would end the whole program, so the heap is checked beforehand.
  // Asking a shard of the first step's takes no lock that the swap wouldn't.
  @begin_call(swap.locks(@home.layout).first() else @home.layout.turns_key())

  while swap.stage is not :done(_) {
    invariant is_latest_swap(swap)

    // This is why the call counts three at most.
    invariant swap.is_on_course()
      and @contention.total() == (old @contention).total() + swap.retries

    swap.advance(@home, edit @contention)
  }

  match swap.stage {
    :done(:swapped(new_offsets)) => new_offsets
    :done(:refused(refusal)) => {
      @count_refusal()
      fail refusal
    }
    else => panic("a swap is either made or refused")
  }
}

pub data Block { offset: Size, size: Size, is_free: Bool }

// Returns every block and hole, by offset, as they were at one moment. It holds up every split and
// merge while it copies them.
pub fn blocks() -> List<Block> uses Heap {
  keys = List.filled_by(Heap.layout(0).zones, key => key)
  zones = atomic Heap[..keys] { keys.map(key => Heap.copy_zone(key)) }
  var found = List<Block>()
  for zone in zones {
    for seam in zone.seams.list() {
      tag = seam.above
      if tag.size() > 0 {
        found.push(Block { offset: seam.address, size: tag.size(), is_free: tag.is_free() })
      }
    }
  }

  found.sort_by_int(block => block.offset)
  found
}
