// A swap, as a series of steps.
//
// Like the calls in steps.stet, it looks around one lock at a time, and makes a plan. One step then
// locks what the plan touches, checks all of it, and only then makes every merge and split. If the
// plan doesn't hold, the swap starts again. A look at everything at once comes before a refusal for
// no room, and settles a swap that keeps losing.

import ./holes { Contention, Heap, Outcome }
import ./identity { Identity }
import ./layout { Layout }
import ./placing { SwapRequest, Plan, Survey }
import ./plans { Merge, Span, Split }
import ./steps

const max_retries = 3

// What a swap does next. A search has the key of its bin.
internal type Stage =
  | read_start
  | read_end(Merge)
  | search(Size)
  | commit(Plan)
  | last_look
  | final_try
  | done(Outcome)

internal type Swap {
  pub readonly request: SwapRequest = SwapRequest {},
  survey: Survey = Survey(),
  pub readonly retries: Int = 0,
  pub readonly stage: Stage,
}

pub spec fn Swap.has_offset_for_each_size(self) -> Bool {
  match @stage {
    :commit(plan) => plan.offsets.size == @request.sizes.size
    :done(:swapped(offsets)) => offsets.size == @request.sizes.size
    else => true
  }
}

// Whether it's done, or has its final try just when it has counted three.
pub spec fn Swap.is_on_course(self) -> Bool {
  0 <= @retries <= 3 and (@stage is :done(_) or (@stage is :final_try) == (@retries == 3))
}

pub fn Swap.new(layout: Layout, offsets: [Int], sizes: [Int]) -> Swap {
  claim result.retries == 0 and result.is_on_course()

  if offsets.is_empty() and sizes.is_empty() { return Swap { stage: :done(:swapped([])) } }
  request = SwapRequest(layout, offsets, sizes) catch refusal {
    return Swap { stage: :done(:refused(refusal)) }
  }

  stage = next_stage(layout, request, Survey())
  Swap { request, stage }
}

// Takes one step.
pub fn Swap.advance(edit self, home: Identity, edit contention: Contention) {
  require @stage is not :done(_)
  claim @request == old @request
  claim if (old self).has_offset_for_each_size() { @has_offset_for_each_size() }

  // Each retry is counted once. After three, the next step is the last.
  claim contention.total() - (old contention).total() == @retries - old @retries
  claim if (old self).is_on_course() {
    @is_on_course() and (old @retries < 3 or @stage is :done(_))
  }

  // Only a step that holds the whole heap refuses a swap for no room.
  claim if @stage is :done(:refused(:no_room)) { old @stage is :last_look | :final_try }

  layout = home.layout
  @stage = match @stage {
    :read_start => {
      start = @next_offset()
      match Heap.plan_merge(layout.zone_of(start), home, start) {
        none => :done(:refused(:not_allocated))
        some(merge) if steps.crosses_zones(layout, merge.block) => :read_end(merge)
        some(merge) => @note_block(layout, merge)
      }
    }
    :read_end(merge) => @note_block(layout, Heap.extend(layout.zone_of(merge.block.end), merge))
    :search(bin) => {
      atomic Heap[bin] { search(home, @request, bin, edit @survey) }
      next_stage(layout, @request, @survey, first_bin: bin + 1)
    }
    :commit(plan) => match commit(home, @request, plan) {
      :made => :done(:swapped(plan.offsets))
      :neighbor_changed => {
        contention.neighbors_changed += 1
        @retry(layout, none)
      }
      :hole_lost => {
        contention.holes_lost += 1
        @retry(layout, none)
      }
    }
    :last_look => match last_look(home, @request) {
      :refused(refusal) => :done(:refused(refusal))
      :room(plan) => {
        contention.holes_missed += 1
        @retry(layout, plan)
      }
    }
    :final_try => :done(final_try(home, @request))
    :done(_) => panic("a call that's done has no next step")
  }
}

// Returns the keys of the locks that `advance` takes at this stage, in order.
pub fn Swap.locks(self, layout: Layout) -> List<Size> {
  match @stage {
    :read_start => [layout.zone_of(@next_offset())]
    :read_end(merge) => [layout.zone_of(merge.block.end)]
    :search(bin) => [bin]
    :commit(plan) => plan.locks
    :last_look | :final_try => every_zone_and_bin(layout)
    :done(_) => []
  }
}

fn Swap.next_offset(self) -> Size { @request.offsets[@survey.merges.size] }

fn Swap.note_block(edit self, layout: Layout, merge: Merge) -> Stage {
  @survey.note_block(merge)
  next_stage(layout, @request, @survey)
}

// Counts a retry, and returns the start of the next try, which may have its plan already.
fn Swap.retry(edit self, layout: Layout, take plan: Plan?) -> Stage {
  @retries += 1
  @survey = Survey()
  if @retries == max_retries { return :final_try }
  if take plan is some(found) { :commit(found) } else { next_stage(layout, @request, @survey) }
}

// A swap reads each block that it offers, then searches the bins once from the bottom, and plans.
fn next_stage(layout: Layout, request: SwapRequest, survey: Survey, first_bin: Size = 0) -> Stage {
  if survey.merges.size < request.offsets.size { return :read_start }
  if first_bin <= layout.last_bin() and survey.next_size(layout, request) is some(size) {
    return :search(max(first_bin, layout.bin_of(size)))
  }

  :commit(survey.plan(layout, request) else return :last_look)
}

// Finds holes for as many of the sizes as this bin can serve. The caller holds its lock. The sizes
// only grow, so no hole is looked at twice.
fn search(home: Identity, request: SwapRequest, bin: Size, edit survey: Survey) {
  var last: Span? = none
  while survey.next_size(home.layout, request) is some(size) and home.layout.bin_of(size) <= bin {
    last = if last is some(hole) and hole.size() >= size {
      Heap.next_after(bin, hole)
    } else {
      Heap.best_fit(bin, home, size)
    }

    survey.note_hole(last else return)
  }
}

type Attempt = made | neighbor_changed | hole_lost

fn commit(home: Identity, request: SwapRequest, plan: Plan) -> Attempt {
  atomic Heap[..plan.locks] {
    for merge in plan.merges {
      if steps.read_planned_block(home, merge.block) != merge { return :neighbor_changed }
    }

    for hole in plan.holes {
      if Heap.hole_at(home.layout.zone_of(hole.start), hole.start) != hole { return :hole_lost }
    }

    carry_out(home, request, plan.offsets)
  }

  :made
}

type Verdict = room(Plan) | refused(holes.Refusal)

fn last_look(home: Identity, request: SwapRequest) -> Verdict {
  survey = atomic Heap[..every_zone_and_bin(home.layout)] { survey_all(home, request) }
  judge(home.layout, request, survey)
}

fn final_try(home: Identity, request: SwapRequest) -> Outcome {
  atomic Heap[..every_zone_and_bin(home.layout)] {
    match judge(home.layout, request, survey_all(home, request)) {
      :refused(refusal) => :refused(refusal)
      :room(plan) => {
        carry_out(home, request, plan.offsets)
        :swapped(plan.offsets)
      }
    }
  }
}

fn every_zone_and_bin(layout: Layout) -> List<Size> {
  List.filled_by(layout.last_bin() + 1, key => key)
}

// Returns none if an offset starts no block that's in use. The caller holds every zone and bin.
fn survey_all(home: Identity, request: SwapRequest) -> Survey? {
  var survey = Survey()
  for offset in request.offsets { survey.note_block(try steps.read_block_at(home, offset)) }
  for bin in home.layout.zones..=home.layout.last_bin() { search(home, request, bin, edit survey) }
  survey
}

fn judge(layout: Layout, request: SwapRequest, survey: Survey?) -> Verdict {
  seen = survey else return :refused(:not_allocated)
  :room(seen.plan(layout, request) else return :refused(:no_room))
}

// Makes the frees and then the allocations, one at a time. The caller holds all of their locks, and
// knows that the plan which gave these offsets holds.
//
// proved_swaps.stet has a copy of these loops in its own `carry_out`, since only there can they
// have invariants about the heap. Change the two together.
pub fn carry_out(home: Identity, request: SwapRequest, offsets: [Size]) {
  for offset in request.offsets { free_at(home, offset) }
  for at in request.largest_first { allocate_at(home.layout, offsets[at], request.sizes[at]) }
}

pub fn free_at(home: Identity, start: Size) {
  steps.make_merge(home.layout, steps.read_block_at(home, start) else panic("the block is in use"))
}

pub fn allocate_at(layout: Layout, start: Size, size: Int) {
  hole = Heap.hole_at(layout.zone_of(start), start) else panic("the plan has a hole here")
  if not steps.make_split(layout, Split(hole, size)) { panic("the hole is in its bin") }
}
