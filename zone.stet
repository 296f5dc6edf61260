// The size tags of the blocks that start or end in one zone of addresses.
//
// Each block's size is recorded at both of its ends. The tags are kept here and not in the region,
// so they take none of its bytes, and it can be memory that the processor can't read.

import ./layout { Layout }
import ./plans { Merge, Span, Split }
import ./seams { Seam, Seams, Tag }

// The zone's addresses are from `first` up to, but not including, `limit`.
internal type Zone { first: Int, limit: Int, pub readonly seams: Seams = Seams() }

// Returns this zone's part of a region that's all one hole.
pub fn Zone.new(layout: Layout, key: Size) -> Zone {
  var zone = Zone { first: layout.zone_start(key), limit: layout.zone_limit(key) }
  whole = Tag.free(layout.capacity)
  for seam in [Seam { address: 0, above: whole }, Seam { address: layout.capacity, below: whole }] {
    if zone.has(seam.address) { zone.seams.add(seam) }
  }

  zone
}

// Plans to free the block at `start`, or returns none if no block that's in use starts there. If
// the block ends in another zone, the plan leaves out the hole above it, which `extend` then adds.
pub inline fn Zone.plan_merge(self, start: Size) -> Merge? {
  seam = @seams.at(try @seams.find(start))
  size = seam.above.used_size()
  if size == 0 { return none }
  block = Span { start, end: start + size }
  merge = Merge { block, hole: Span { ..block, start: start - seam.below.free_size() } }
  if @has(block.end) { @extend(merge) } else { merge }
}

// Adds to a plan the hole that starts where its block ends, if there is one.
pub inline fn Zone.extend(self, merge: Merge) -> Merge {
  // The seam is gone if another call has freed the same block since the plan was made.
  seam = @seams.at(@seams.find(merge.block.end) else return merge)
  Merge { ..merge, hole: Span { ..merge.hole, end: merge.block.end + seam.above.free_size() } }
}

// Makes this zone's part of a split.
pub inline fn Zone.split(edit self, split: Split) {
  used = Tag.used(split.block().size())
  if @has(split.hole.start) { @seams.set_above(@slot_of(split.hole.start), used) }
  var last = used
  if not split.rest().is_empty() {
    last = Tag.free(split.rest().size())
    if @has(split.cut) {
      @seams.add(Seam { address: split.cut, below: used, above: last })
    }
  }

  if @has(split.hole.end) { @seams.set_below(@slot_of(split.hole.end), last) }
}

// Makes this zone's part of a merge.
pub inline fn Zone.merge(edit self, merge: Merge) {
  free = Tag.free(merge.hole.size())
  if @has(merge.hole.start) { @seams.set_above(@slot_of(merge.hole.start), free) }
  if @has(merge.hole.end) { @seams.set_below(@slot_of(merge.hole.end), free) }
  if not merge.below().is_empty() and @has(merge.block.start) {
    @seams.remove(@slot_of(merge.block.start))
  }

  if not merge.above().is_empty() and @has(merge.block.end) {
    @seams.remove(@slot_of(merge.block.end))
  }
}

// Makes a merge whose edges are all in this zone. Returns false, and changes nothing, if the tags
// at the block's ends now call for another plan.
pub inline fn Zone.check_and_merge(edit self, merge: Merge) -> Bool {
  lower = @seams.find(merge.block.start) else return false
  upper = @seams.find(merge.block.end) else return false
  if @seams.at(lower).above != Tag.used(merge.block.size())
      or @seams.at(lower).below.free_size() != merge.below().size()
      or @seams.at(upper).above.free_size() != merge.above().size() {
    return false
  }

  free = Tag.free(merge.hole.size())
  @seams.set_above(@slot_of(merge.hole.start), free)
  @seams.set_below(@slot_of(merge.hole.end), free)

  // This asks how many neighbors there are, as its caller has, and not which.
  if merge.hole.size() > merge.block.size() {
    @seams.remove(if merge.below().is_empty() { upper } else { lower })
    if min(merge.below().size(), merge.above().size()) > 0 { @seams.remove(upper) }
  }

  true
}

inline fn Zone.has(self, address: Size) -> Bool { @first <= address < @limit }

inline fn Zone.slot_of(self, address: Size) -> Size {
  @seams.find(address) else panic("a block has a tag at each end")
}
