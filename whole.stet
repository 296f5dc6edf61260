// A heap's real shards without their locks, so that a proof can look at all of them at once. Only
// proved.stet uses this, and no program runs it.

import ./holes { Heap }
import ./identity { Caller, Identity }
import ./layout { Layout }
import ./plans { Merge, Span, Split }
import ./seams { Seam }
import ./shard { Shard }
import ./turns { Ticket }
import ./zone {
  Zone, after_merge, after_split, agrees_above, agrees_below, first_seam, starts_hole,
}

// `shape` and `number` are the two parts of the heap's identity. The rules only need the first.
internal type Whole { pub readonly shape: Layout, number: u64, shards: List<Shard> }

// What a Client that was made for this heap has.
pub fn Whole.home(self) -> Identity { Identity { number: @number, layout: @shape } }

// Whether each shard is in working order, and is the one that its key stands for.
pub spec fn Whole.is_built(self) -> Bool {
  opaque
  @shards.size == @shape.last_bin() + 3
    and every key, shard in @shards { shard.is_for(@home(), key) }
}

pub spec fn Whole.seam_at(self, address: Size) -> Seam? {
  opaque
  if @shards.get(@shape.zone_of(address)) is some(shard) { shard.seam_at(address) } else { none }
}

pub spec fn Whole.lists(self, hole: Span) -> Bool {
  opaque
  @shards.get(@shape.bin_of(hole.size())) is some(shard) and shard.lists(hole)
}

pub spec fn Whole.has_seams_of(self, other: Whole) -> Bool {
  every address: Size { @seam_at(address) == other.seam_at(address) }
}

pub spec fn Whole.has_lists_of(self, other: Whole) -> Bool {
  every hole: Span { @lists(hole) == other.lists(hole) }
}

pub fn Whole.new(identity: Identity) -> Whole {
  spec layout = identity.layout
  claim result.home() == identity and result.is_built()
  claim every address: Size {
    result.seam_at(address) == first_seam(layout.capacity, address)
  }

  claim every hole: Span {
    result.lists(hole) == (hole.start == 0 and hole.end == layout.capacity)
  }

  Whole { shape: identity.layout, number: identity.number, shards: shard.all_free(identity) }
}

// Each operation goes to the shard that it would in a real heap.
pub Whole is Heap {
  fn identity(self, key: Int) -> Identity { @shards[@place_of(key)].identity(key) }

  fn layout(self, key: Int) -> Layout { @shards[@place_of(key)].layout(key) }

  fn check_home(self, key: Int, home: Identity, caller: Caller) {
    @shards[@place_of(key)].check_home(key, home, caller)
  }

  fn best_fit(self, key: Int, home: Identity, size: Size) -> Span? {
    spec can_tell =
      @is_built() and @shape.zones <= key <= @shape.last_bin() and @shape.is_aligned(size)
    claim if can_tell and result is some(hole) { @lists(hole) and hole.size() >= size }
    claim every hole: Span {
      if can_tell and @lists(hole) and @shape.bin_of(hole.size()) == key and hole.size() >= size {
        result is not none
      }
    }

    @shards[@place_of(key)].best_fit(key, home, size)
  }

  fn next_after(self, key: Int, hole: Span) -> Span? {
    @shards[@place_of(key)].next_after(key, hole)
  }

  fn add_hole(edit self, key: Int, hole: Span) {
    spec was = old self
    spec can_add = was.is_bin_for(key, hole) and not was.lists(hole)
    claim if can_add { @is_built() and @has_seams_of(was) }
    claim every other: Span {
      if can_add { @lists(other) == (was.lists(other) or other == hole) }
    }

    @shards[@place_of(key)].add_hole(key, hole)
  }

  fn remove_hole(edit self, key: Int, hole: Span) -> Bool {
    spec was = old self
    spec can_tell = was.is_bin_for(key, hole)
    claim if can_tell {
      @is_built() and @has_seams_of(was) and result == was.lists(hole)
    }

    claim every other: Span {
      if can_tell { @lists(other) == (was.lists(other) and other != hole) }
    }

    @shards[@place_of(key)].remove_hole(key, hole)
  }

  fn hole_at(self, key: Int, start: Size) -> Span? {
    claim if @is_built() and key == @shape.zone_of(start) and result is some(hole) {
      starts_hole(hole, start, @seam_at(start))
    }

    @shards[@place_of(key)].hole_at(key, start)
  }

  fn plan_merge(self, key: Int, home: Identity, start: Size) -> Merge? {
    claim if @is_built() and key == @shape.zone_of(start) {
      match result {
        none => not (@seam_at(start) is some(seam) and seam.above.used_size() > 0)
        some(merge) => merge.block.start == start
          and agrees_below(merge, @seam_at(start))
          and if @shape.zone_of(merge.block.end) == key and @seam_at(merge.block.end) is not none {
            agrees_above(merge, @seam_at(merge.block.end))
          }
      }
    }

    @shards[@place_of(key)].plan_merge(key, home, start)
  }

  fn extend(self, key: Int, merge: Merge) -> Merge {
    claim result.block == merge.block and result.below() == merge.below()
    claim if @is_built()
        and key == @shape.zone_of(merge.block.end)
        and @seam_at(merge.block.end) is not none {
      agrees_above(result, @seam_at(merge.block.end))
    }

    @shards[@place_of(key)].extend(key, merge)
  }

  fn check_and_merge(edit self, key: Int, merge: Merge) -> Bool {
    spec was = old self
    spec is_inside = was.is_built()
      and key == was.shape.zone_of(merge.hole.start)
      and key == was.shape.zone_of(merge.hole.end)
    claim if is_inside {
      @is_built() and @has_lists_of(was) and result == was.agrees_with(merge)
    }

    claim every address: Size {
      if is_inside {
        @seam_at(address)
          == if result {
            after_merge(merge, address, was.seam_at(address))
          } else {
            was.seam_at(address)
          }
      }
    }

    @shards[@place_of(key)].check_and_merge(key, merge)
  }

  fn merge(edit self, key: Int, merge: Merge) {
    spec was = old self
    spec is_zone = was.is_built() and 0 <= key < was.shape.zones
    claim if is_zone { @is_built() and @has_lists_of(was) }
    claim every address: Size {
      if is_zone {
        @seam_at(address)
          == if @shape.zone_of(address) == key {
            after_merge(merge, address, was.seam_at(address))
          } else {
            was.seam_at(address)
          }
      }
    }

    @shards[@place_of(key)].merge(key, merge)
  }

  fn split(edit self, key: Int, split: Split) {
    spec was = old self
    spec can_cut = was.is_built()
      and 0 <= key < was.shape.zones
      and (split.rest().is_empty()
        or was.shape.zone_of(split.cut) != key
        or was.seam_at(split.cut) is none)
    claim if can_cut { @is_built() and @has_lists_of(was) }
    claim every address: Size {
      if can_cut {
        @seam_at(address)
          == if @shape.zone_of(address) == key {
            after_split(split, address, was.seam_at(address))
          } else {
            was.seam_at(address)
          }
      }
    }

    @shards[@place_of(key)].split(key, split)
  }

  fn list_holes(self, key: Int) -> List<Span> { @shards[@place_of(key)].list_holes(key) }

  fn copy_zone(self, key: Int) -> Zone { @shards[@place_of(key)].copy_zone(key) }

  fn report(edit self, key: Int, last: Ticket) -> Ticket {
    @shards[@place_of(key)].report(key, last)
  }

  fn ask_again(edit self, key: Int, last: Ticket) -> Ticket {
    @shards[@place_of(key)].ask_again(key, last)
  }

  fn nap(edit self, key: Int, naps_heard_of: Int) -> Int {
    @shards[@place_of(key)].nap(key, naps_heard_of)
  }
}

// Whether the seams at the ends of a merge's block call for just that merge.
pub spec fn Whole.agrees_with(self, merge: Merge) -> Bool {
  agrees_below(merge, @seam_at(merge.block.start))
    and agrees_above(merge, @seam_at(merge.block.end))
}

spec fn Whole.is_bin_for(self, key: Int, hole: Span) -> Bool {
  @is_built() and hole.suits(@shape) and key == @shape.bin_of(hole.size())
}

// A list of providers wraps a key around, so a wrong key does harm here too.
fn Whole.place_of(self, key: Int) -> Size {
  claim if 0 <= key < @shards.size { result == key }

  (key & Int.max_value()) % @shards.size
}
