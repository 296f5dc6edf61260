// The size tags of the blocks that start or end in one zone of addresses.
//
// Each block's size is recorded at both of its ends. The tags are kept here and not in the region,
// so they take none of its bytes, and it can be memory that the processor can't read.

import ./layout { Layout }
import ./plans { Merge, Span, Split }

internal data Tag { size: Size, is_free: Bool }

// What lies beyond each end of the region. It's never free, so nothing merges with it.
const wall = Tag { size: 0, is_free: false }

// The two tags that meet at an address: the last of one block, and the first of the next. One
// lookup finds both a block and its neighbor.
internal data Seam { below: Tag = wall, above: Tag = wall }

internal type Zone { layout: Layout, key: Size, pub readonly seams: Map<Size, Seam> = Map() }

// Returns this zone's part of a region that's all one hole.
pub fn Zone.new(layout: Layout, key: Size) -> Zone {
  var zone = Zone { layout, key }
  zone.tag(Span { start: 0, end: layout.capacity }, is_free: true)
  zone
}

// Plans to free the block at `start`, or returns none if no block that's in use starts there. If
// the block ends in another zone, the plan leaves out the hole above it, which `extend` then adds.
pub fn Zone.plan_merge(self, start: Size) -> Merge? {
  seam = try @seams.get(start)
  if seam.above.is_free or seam.above == wall { return none }
  block = Span { start, end: start + seam.above.size }
  hole = Span { ..block, start: if seam.below.is_free { start - seam.below.size } else { start } }
  merge = Merge { block, hole }
  if @has(block.end) { @extend(merge) } else { merge }
}

// Adds to a plan the hole that starts where its block ends, if there is one.
pub fn Zone.extend(self, merge: Merge) -> Merge {
  // The seam is gone if another call has freed the same block since the plan was made.
  seam = @seams.get(merge.block.end) else return merge
  if not seam.above.is_free { return merge }
  Merge { ..merge, hole: Span { ..merge.hole, end: merge.block.end + seam.above.size } }
}

// Makes this zone's part of a split.
pub fn Zone.split(edit self, split: Split) {
  @tag(split.block(), is_free: false)
  if not split.rest().is_empty() { @tag(split.rest(), is_free: true) }
}

// Makes this zone's part of a merge.
pub fn Zone.merge(edit self, merge: Merge) {
  if not merge.below().is_empty() and @has(merge.block.start) {
    @seams.swap_remove(merge.block.start)
  }

  if not merge.above().is_empty() and @has(merge.block.end) { @seams.swap_remove(merge.block.end) }
  @tag(merge.hole, is_free: true)
}

fn Zone.has(self, address: Size) -> Bool { @layout.zone_of(address) == @key }

// Records a block's size at whichever of its ends are in this zone.
fn Zone.tag(edit self, block: Span, is_free: Bool) {
  tag = Tag { size: block.size(), is_free }
  if @has(block.start) { @seams.get_or_insert(block.start, Seam {}).above = tag }
  if @has(block.end) { @seams.get_or_insert(block.end, Seam {}).below = tag }
}
