// Proves that the `atomic` block of a split, a merge or a shrink only calls the shards whose keys
// it names. A call that breaks that panics, so the proof is that nothing panics, on shards that do
// nothing and may answer anything. No program runs this.

import ./holes { Contention, Heap }
import ./identity { Caller, Identity }
import ./layout { Layout }
import ./plans { Merge, Span, Split }
import ./steps { Stage }
import ./turns { Ticket }
import ./zone { Zone }

locked type AnyShard {
  home: Identity,
  hole: Span?,
  plan: Merge?,
  extended: Merge,
  agrees: Bool,
  zone: Zone,
}

AnyShard is Heap {
  fn identity(self, _key: Int) -> Identity { @home }
  fn layout(self, _key: Int) -> Layout { @home.layout }
  fn check_home(self, _key: Int, _home: Identity, _caller: Caller) {}
  fn best_fit(self, _key: Int, _home: Identity, _size: Size) -> Span? { @hole }
  fn next_after(self, _key: Int, _hole: Span) -> Span? { @hole }
  fn add_hole(edit self, _key: Int, _hole: Span) {}
  fn remove_hole(edit self, _key: Int, _hole: Span) -> Bool { @agrees }
  fn list_holes(self, _key: Int) -> List<Span> { [] }
  fn hole_at(self, _key: Int, _start: Size) -> Span? { @hole }
  fn plan_merge(self, _key: Int, _home: Identity, _start: Size) -> Merge? { @plan }
  fn extend(self, _key: Int, _merge: Merge) -> Merge { @extended }
  fn check_and_merge(edit self, _key: Int, _merge: Merge) -> Bool { @agrees }
  fn merge(edit self, _key: Int, _merge: Merge) {}
  fn split(edit self, _key: Int, _split: Split) {}
  fn copy_zone(self, _key: Int) -> Zone { @zone }
  fn report(edit self, _key: Int, last: Ticket) -> Ticket { last }
  fn ask_again(edit self, _key: Int, last: Ticket) -> Ticket { last }
  fn nap(edit self, _key: Int, naps_heard_of: Int) -> Int { naps_heard_of }
}

fn step(take shards: List<AnyShard>, home: Identity, stage: Stage) -> Stage {
  require shards.size > 0 and stage is not :done(_)

  // `hole_is_missing` is the only one of these that a split, a merge or a shrink can reach. It and
  // the others may panic here because the shards' answers can be nonsense.
  //
  // Only the last search makes calls inside an `atomic` block. It loops over the list that it has
  // locked, and the prover can't follow a loop there, so its keys are checked as it runs.
  claim never panics except [
    steps.hole_is_missing,
    steps.search_bin,
    steps.search_all,
    steps.search_all_bins,
    steps.bins_that_could_fit,
    steps.extend_shrink,
  ]

  var contention = Contention {}
  with Heap = edit shards { steps.advance(home, stage, edit contention) }
}
