// A hash table of the places where blocks meet, by address.
//
// Slots come in groups of eight, and one word has a byte for each that marks it with part of its
// address's hash. So a lookup tests a whole group at once, and nearly always takes the same
// branches.

part proofs/seams

// A block's size, which is stored negated if the block is free.
internal type Tag { signed_size: Int where -(1 << 56) <= it <= 1 << 56 }

Tag is Equal

pub inline fn Tag.used(size: Size) -> Tag { Tag { signed_size: size } }

pub inline fn Tag.free(size: Size) -> Tag { Tag { signed_size: -size } }

pub inline fn Tag.is_free(self) -> Bool { @signed_size < 0 }

pub inline fn Tag.size(self) -> Size { @signed_size.abs() }

// These two return 0 for a block of the other kind.
pub inline fn Tag.used_size(self) -> Size { max(@signed_size, 0) }

pub inline fn Tag.free_size(self) -> Size { max(-@signed_size, 0) }

// What lies beyond each end of the region. It's never free, so nothing merges with it.
pub const wall = Tag.used(0)

// The two tags that meet at an address: the last of one block, and the first of the next. One
// lookup finds both a block and its neighbor.
internal data Seam { address: Size, below: Tag = wall, above: Tag = wall }

const group_size = 8
const max_seams_per_group = 6

// A byte of `marks` is 0 if its slot is empty, and otherwise has its top bit set. `passed` counts
// the seams that found this group full and went on to the next.
type Group { marks: u64 = 0, passed: Int = 0 }

const low_bits: u64 = 0x0101_0101_0101_0101
const top_bits: u64 = 0x8080_8080_8080_8080

internal type Seams { groups: List<Group> = [], slots: List<Seam> = [], count: Size = 0 }
  claim @groups.size == 0 or @groups.size.is_power_of_two()
  claim @slots.size == @groups.size * group_size
  claim every slot in 0..@slots.size {
    mark_at(@groups, slot) == 0 or mark_at(@groups, slot) == mark_for(@slots[slot].address)
  }
  claim every at in 0..@groups.size { @groups[at].passed == passers(@groups, @slots, at) }

spec fn Seams.is_used(self, slot: Int) -> Bool {
  0 <= slot < @slots.size and mark_at(@groups, slot) != 0
}

// The first slot in use that has this address, found without any hash.
pub spec fn Seams.slot_of(self, address: Size) -> Int? {
  opaque

  claim if result is some(slot) { @is_used(slot) and @slots[slot].address == address }
  claim every slot in 0..@slots.size {
    if @is_used(slot) and @slots[slot].address == address {
      result is some(first) and first <= slot
    }
  }

  range_list(0, @slots.size).find_where(slot => @is_used(slot) and @slots[slot].address == address)
}

pub spec fn Seams.get(self, address: Size) -> Seam? {
  if @slot_of(address) is some(slot) { @slots[slot] } else { none }
}

// No address has two seams.
pub spec fn Seams.is_valid(self) -> Bool {
  opaque
  every slot in 0..@slots.size {
    if @is_used(slot) { @slot_of(@slots[slot].address) == slot }
  }
}

pub fn Seams.new() -> Seams {
  claim result.is_valid() and every address: Size { result.get(address) is none }

  Seams {}
}

// Returns the slot of the seam at this address. A seam keeps its slot until another is added.
pub inline fn Seams.find(self, address: Size) -> Size? {
  claim if result is some(slot) { @is_used(slot) and @slots[slot].address == address }
  claim if @is_valid() { result == @slot_of(address) }

  hash = hash_of(address)
  if @groups.is_empty() { return none }
  home = home_of(hash, @groups.size)
  matches = matches_in(@groups[home].marks, hash)
  proof lowest_match(@groups[home].marks, matches)
  if matches != 0 {
    slot = home * group_size + (matches.trailing_zeros() >> 3)
    if @slots[slot].address == address { return slot }
  }

  @search(address)
}

pub inline fn Seams.at(self, slot: Size) -> read Seam { @slots[slot] }

// Only a seam's tags can change, since its address decides where it's kept.
pub inline fn Seams.set_below(edit self, slot: Size, tag: Tag) {
  spec was = old self
  claim @is_valid() == was.is_valid()
  claim every address: Size { @slot_of(address) == was.slot_of(address) }
  claim @slots == was.slots.with_item_at(slot, Seam { ..was.at(slot), below: tag })

  @slots[slot].below = tag
  proof one_slot_differs(was.groups, was.slots, @groups, @slots, slot)
}

pub inline fn Seams.set_above(edit self, slot: Size, tag: Tag) {
  spec was = old self
  claim @is_valid() == was.is_valid()
  claim every address: Size { @slot_of(address) == was.slot_of(address) }
  claim @slots == was.slots.with_item_at(slot, Seam { ..was.at(slot), above: tag })

  @slots[slot].above = tag
  proof one_slot_differs(was.groups, was.slots, @groups, @slots, slot)
}

pub spec fn Seams.lacks(self, seam: Seam) -> Bool { @is_valid() and @get(seam.address) is none }

// Whether this table has the seams of `was`, and one more.
pub spec fn Seams.is_with(self, was: Seams, seam: Seam) -> Bool {
  @is_valid() and every address: Size {
    @get(address) == if address == seam.address { some(seam) } else { was.get(address) }
  }
}

// There mustn't be a seam at this address yet.
pub inline fn Seams.add(edit self, seam: Seam) {
  claim if (old self).lacks(seam) { @is_with(old self, seam) }

  if @count >= @groups.size * max_seams_per_group { @grow() }
  @place(seam)
  @count += 1
}

pub inline fn Seams.remove(edit self, slot: Size) {
  spec was = old self
  proved require was.is_used(slot)
  claim @slots == was.slots
  claim every other: Size { @is_used(other) == (was.is_used(other) and other != slot) }
  claim if was.is_valid() { @is_valid() }
  claim every address: Size {
    if was.is_valid() {
      @slot_of(address) == if was.slot_of(address) == slot { none } else { was.slot_of(address) }
    }
  }

  var at = home_of(hash_of(@slots[slot].address), @groups.size)
  spec home = at
  while at != slot >> 3 {
    invariant at < @groups.size and (at == slot >> 3 or is_between(home, at, slot >> 3))
    invariant has_counted(was.groups, @groups, home, at, -1)

    @groups[at].passed -= 1
    at = next(at, @groups.size)
  }

  proof clears_one_byte(@groups[at].marks, slot & 7)
  @groups[at].marks &= ~(u64(0xff) << (8 * (slot & 7)))
  @count -= 1

  proof one_slot_differs(was.groups, was.slots, @groups, @slots, slot)
}

// Returns the seams in no particular order.
pub fn Seams.list(self) -> List<Seam> {
  claim every seam in result {
    if @is_valid() { @get(seam.address) == seam }
  }

  claim every address: Size {
    if @get(address) is some(seam) { result.has(seam) }
  }

  claim if @is_valid() { has_no_duplicates(result) }

  var found = List<Seam>()
  for slot, seam in @slots {
    invariant every other in 0..slot {
      if @is_used(other) { found.has(@slots[other]) }
    }

    invariant every listed in found {
      if @is_valid() {
        @slot_of(listed.address) is some(other) and other < slot and @slots[other] == listed
      }
    }

    prove ((@groups[slot >> 3].marks >> (8 * (slot & 7))) & 0x80 != 0)
      == (mark_at(@groups, slot) >= 0x80)
    if (@groups[slot >> 3].marks >> (8 * (slot & 7))) & 0x80 != 0 { found.push(seam) }
  }

  found
}

// Tries every slot that could have the address, where `find` only tries the likeliest.
fn Seams.search(self, address: Size) -> Size? {
  claim if result is some(slot) { @is_used(slot) and @slots[slot].address == address }
  claim if result is none { @slot_of(address) is none }

  hash = hash_of(address)
  var at = home_of(hash, @groups.size)
  spec home = at
  for tried in 0..@groups.size {
    invariant at < @groups.size and (at == home + tried or at == home + tried - @groups.size)
    invariant if @slot_of(address) is some(slot) {
      tried < @groups.size and not is_between(home, slot >> 3, at)
    }

    var matches = matches_in(@groups[at].marks, hash)
    while matches != 0 {
      invariant if @slot_of(address) is some(slot) and slot >> 3 == at {
        has_bit(matches, 8 * (slot & 7) + 7)
      }

      proof lowest_match(@groups[at].marks, matches)
      slot = at * group_size + (matches.trailing_zeros() >> 3)
      if @slots[slot].address == address { return slot }
      matches &= matches - 1
    }

    proof if @slot_of(address) is some(slot) { is_counted(@groups, @slots, slot, at) }
    if @groups[at].passed == 0 { break }
    at = next(at, @groups.size)
  }

  none
}

inline fn Seams.place(edit self, seam: Seam) {
  spec was = old self
  claim if was.lacks(seam) { @is_with(was, seam) }

  hash = hash_of(seam.address)
  var at = home_of(hash, @groups.size)
  spec home = at
  while @groups[at].marks & top_bits == top_bits {
    // It only comes round again if every group is full, and then it never ends.
    invariant at < @groups.size and @groups.size == was.groups.size
    invariant every other in 0..@groups.size {
      @groups[other].marks == was.groups[other].marks
        and if is_between(home, other, at) { is_full(was.groups[other]) }
    }

    invariant has_counted(was.groups, @groups, home, at, 1)
      or every group in was.groups { is_full(group) }

    @groups[at].passed += 1
    at = next(at, @groups.size)
  }

  lane = (~@groups[at].marks & top_bits).trailing_zeros() >> 3
  proof fills_one_byte(@groups[at].marks, mark_of(hash))
  spec slot = at * group_size + lane
  prove mark_at(was.groups, slot) == 0
  @groups[at].marks |= mark_of(hash) << (8 * lane)
  @slots[at * group_size + lane] = seam
  prove every other in 0..@slots.size {
    mark_at(@groups, other)
      == if other == slot { mark_for(seam.address) } else { mark_at(was.groups, other) }
  }

  proof one_slot_differs(was.groups, was.slots, @groups, @slots, slot)
}

fn Seams.grow(edit self) {
  spec was = old self
  claim if was.is_valid() {
    @is_valid() and every address: Size { @get(address) == was.get(address) }
  }

  seams = @list()
  count = max(2 * @groups.size, 1)
  @groups = List.filled(count, Group {})
  @slots = List.filled(count * group_size, Seam { address: 0 })
  proof none_pass(@groups, @slots)
  for done, seam in seams {
    invariant if was.is_valid() { @is_valid() }
    invariant every i in 0..done {
      if was.is_valid() { @get(seams[i].address) == seams[i] }
    }

    invariant every address: Size {
      if was.is_valid() and @get(address) is some(placed) {
        any i in 0..done { seams[i] == placed }
      }
    }

    @place(seam)
  }
}

inline fn home_of(hash: u64, groups: Size) -> Size {
  claim result < groups

  Int(hash & u64(groups - 1))
}

inline fn next(at: Size, groups: Size) -> Size {
  claim if at < groups and groups.is_power_of_two() {
    result == if at + 1 == groups { 0 } else { at + 1 }
  }

  (at + 1) & (groups - 1)
}

// With only one multiplication, addresses that are evenly spaced by certain strides bunch up.
inline fn hash_of(address: Size) -> u64 {
  factor: u64 = 0x9e37_79b9_7f4a_7c15
  folded = u64(address).mul_high(factor) ^ (u64(address) *% factor)
  (folded *% factor).rotate_left(32)
}

inline fn mark_of(hash: u64) -> u64 { (hash >> 57) | 0x80 }

// Sets the top bit of each byte that has this hash's mark. It may set one for another slot that's
// in use, but never for an empty one.
inline fn matches_in(marks: u64, hash: u64) -> u64 {
  claim are_in_use(marks, result)
  claim every lane in 0..group_size {
    if byte_of(marks, lane) == mark_of(hash) { has_bit(result, 8 * lane + 7) }
  }

  differences = marks ^ (mark_of(hash) * low_bits)
  (differences -% low_bits) & ~differences & top_bits
}
