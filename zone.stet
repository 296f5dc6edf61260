// The size tags of the blocks that start or end in one zone of addresses.
//
// Each block's size is recorded at both of its ends. The tags are kept here and not in the region,
// so they take none of its bytes, and it can be memory that the processor can't read.

import ./layout { Layout }
import ./plans { Merge, Span, Split }
import ./seams { Seam, Seams, Tag }

// The zone's addresses are from `first` up to, but not including, `limit`.
internal type Zone { first: Int, limit: Int, pub readonly seams: Seams = Seams() }

pub spec fn Zone.is_for(self, layout: Layout, key: Size) -> Bool {
  @seams.is_valid() and every address: Size { @has(address) == (layout.zone_of(address) == key) }
}

// What's at an address in a region that's all one hole.
pub spec fn first_seam(capacity: Size, address: Size) -> Seam? {
  if address == 0 {
    Seam { address, above: Tag.free(capacity) }
  } else if address == capacity {
    Seam { address, below: Tag.free(capacity) }
  } else {
    none
  }
}

// What a split leaves at an address that had the seam `was`.
pub spec fn after_split(split: Split, address: Size, was: Seam?) -> Seam? {
  used = Tag.used(split.block().size())
  last = if split.rest().is_empty() { used } else { Tag.free(split.rest().size()) }
  if address == split.cut and address < split.hole.end {
    return Seam { address, below: used, above: last }
  }

  seam = try was
  if address == split.hole.start { return Seam { ..seam, above: used } }
  if address == split.hole.end { Seam { ..seam, below: last } } else { seam }
}

// What a merge leaves at an address that had the seam `was`.
pub spec fn after_merge(merge: Merge, address: Size, was: Seam?) -> Seam? {
  seam = try was
  if address == merge.hole.start { return Seam { ..seam, above: Tag.free(merge.hole.size()) } }
  if address == merge.hole.end { return Seam { ..seam, below: Tag.free(merge.hole.size()) } }
  if address == merge.block.start or address == merge.block.end { none } else { seam }
}

// Whether a merge's block is in use and has the hole below it that the plan says, going by the seam
// at its start.
pub spec fn agrees_below(merge: Merge, at_start: Seam?) -> Bool {
  at_start is some(seam)
    and seam.above == Tag.used(merge.block.size())
    and seam.below.free_size() == merge.below().size()
}

// The same for the hole above it, going by the seam at its end.
pub spec fn agrees_above(merge: Merge, at_end: Seam?) -> Bool {
  at_end is some(seam) and seam.above.free_size() == merge.above().size()
}

// Whether this hole is the one at an address, going by the seam there.
pub spec fn starts_hole(hole: Span, address: Size, at_start: Seam?) -> Bool {
  hole.start == address
    and address < hole.end
    and at_start is some(seam)
    and seam.above == Tag.free(hole.size())
}

// Returns this zone's part of a region that's all one hole.
pub fn Zone.new(layout: Layout, key: Size) -> Zone {
  claim if key < layout.zones { result.is_for(layout, key) }
  claim every address: Size {
    if result.has(address) {
      result.seams.get(address) == first_seam(layout.capacity, address)
    }
  }

  var zone = Zone { first: layout.zone_start(key), limit: layout.zone_limit(key) }
  whole = Tag.free(layout.capacity)
  if zone.has(0) { zone.seams.add(Seam { address: 0, above: whole }) }
  if zone.has(layout.capacity) {
    zone.seams.add(Seam { address: layout.capacity, below: whole })
  }

  zone
}

// Returns the hole that starts at this address, if one does.
pub fn Zone.hole_at(self, start: Size) -> Span? {
  claim if @seams.is_valid() and result is some(hole) {
    starts_hole(hole, start, @seams.get(start))
  }

  size = @seams.at(try @seams.find(start)).above.free_size()
  if size == 0 { none } else { Span { start, end: start + size } }
}

// Plans to free the block at `start`, or returns none if no block that's in use starts there. If
// the block ends in another zone, the plan leaves out the hole above it, which `extend` then adds.
pub inline fn Zone.plan_merge(self, start: Size) -> Merge? {
  claim if @seams.is_valid() {
    match result {
      none => not (@seams.get(start) is some(seam) and seam.above.used_size() > 0)
      some(merge) => merge.block.start == start
        and agrees_below(merge, @seams.get(start))
        and if @has(merge.block.end) and @seams.get(merge.block.end) is not none {
          agrees_above(merge, @seams.get(merge.block.end))
        }
    }
  }

  seam = @seams.at(try @seams.find(start))
  size = seam.above.used_size()
  if size == 0 { return none }
  block = Span { start, end: start + size }
  merge = Merge { block, hole: Span { ..block, start: start - seam.below.free_size() } }
  if @has(block.end) { @extend(merge) } else { merge }
}

// Adds to a plan the hole that starts where its block ends, if there is one.
pub inline fn Zone.extend(self, merge: Merge) -> Merge {
  claim result.block == merge.block and result.below() == merge.below()
  claim if @seams.is_valid() and @seams.get(merge.block.end) is not none {
    agrees_above(result, @seams.get(merge.block.end))
  }

  // The seam is gone if another call has freed the same block since the plan was made.
  seam = @seams.at(@seams.find(merge.block.end) else return merge)
  Merge { ..merge, hole: Span { ..merge.hole, end: merge.block.end + seam.above.free_size() } }
}

// Makes this zone's part of a split.
pub inline fn Zone.split(edit self, split: Split) {
  spec was = old @seams
  spec can_cut = was.is_valid()
    and (split.rest().is_empty() or not (old self).has(split.cut) or was.get(split.cut) is none)
  claim if can_cut { @seams.is_valid() }
  claim every address: Size {
    if can_cut {
      @seams.get(address)
        == if @has(address) {
          after_split(split, address, was.get(address))
        } else {
          was.get(address)
        }
    }
  }

  used = Tag.used(split.block().size())
  if @has(split.hole.start) { @seams.set_above(@slot_of(split.hole.start), used) }
  var last = used
  if not split.rest().is_empty() {
    last = Tag.free(split.rest().size())
    if @has(split.cut) {
      @seams.add(Seam { address: split.cut, below: used, above: last })
    }
  }

  if @has(split.hole.end) { @seams.set_below(@slot_of(split.hole.end), last) }
}

// Makes this zone's part of a merge. `Zone.check_and_merge` has a faster copy, for a whole one.
pub inline fn Zone.merge(edit self, merge: Merge) {
  spec was = old @seams
  claim if was.is_valid() { @seams.is_valid() }
  claim every address: Size {
    if was.is_valid() {
      @seams.get(address)
        == if @has(address) {
          after_merge(merge, address, was.get(address))
        } else {
          was.get(address)
        }
    }
  }

  free = Tag.free(merge.hole.size())
  if @has(merge.hole.start) { @seams.set_above(@slot_of(merge.hole.start), free) }
  if @has(merge.hole.end) { @seams.set_below(@slot_of(merge.hole.end), free) }
  if not merge.below().is_empty() and @has(merge.block.start) {
    @seams.remove(@slot_of(merge.block.start))
  }

  if not merge.above().is_empty() and @has(merge.block.end) {
    @seams.remove(@slot_of(merge.block.end))
  }
}

// Makes a merge whose edges are all in this zone. Returns false, and changes nothing, if the tags
// at the block's ends now call for another plan. For speed it has a copy of `Zone.merge`, which
// reuses the slots that the check found.
pub inline fn Zone.check_and_merge(edit self, merge: Merge) -> Bool {
  spec was = old @seams
  claim if was.is_valid() {
    @seams.is_valid()
      and result
        == (agrees_below(merge, was.get(merge.block.start))
          and agrees_above(merge, was.get(merge.block.end)))
  }

  claim every address: Size {
    if was.is_valid() {
      @seams.get(address)
        == if result { after_merge(merge, address, was.get(address)) } else { was.get(address) }
    }
  }

  lower = @seams.find(merge.block.start) else return false
  upper = @seams.find(merge.block.end) else return false
  if @seams.at(lower).above != Tag.used(merge.block.size())
      or @seams.at(lower).below.free_size() != merge.below().size()
      or @seams.at(upper).above.free_size() != merge.above().size() {
    return false
  }

  free = Tag.free(merge.hole.size())
  @seams.set_above(@slot_of(merge.hole.start), free)
  @seams.set_below(@slot_of(merge.hole.end), free)

  // This asks how many neighbors there are, as its caller has, and not which.
  if merge.hole.size() > merge.block.size() {
    @seams.remove(if merge.below().is_empty() { upper } else { lower })
    if min(merge.below().size(), merge.above().size()) > 0 { @seams.remove(upper) }
  }

  true
}

inline fn Zone.has(self, address: Size) -> Bool { @first <= address < @limit }

inline fn Zone.slot_of(self, address: Size) -> Size {
  @seams.find(address) else panic("a block has a tag at each end")
}
