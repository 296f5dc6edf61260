// A hash table of the places where blocks meet, by address.
//
// Slots come in groups of eight, and one word has a byte for each that marks it with part of its
// address's hash. So a lookup tests a whole group at once, and nearly always takes the same
// branches.

// A block's size, which is stored negated if the block is free.
internal type Tag { signed_size: Int where -(1 << 56) <= it <= 1 << 56 }

Tag is Equal

pub inline fn Tag.used(size: Size) -> Tag { Tag { signed_size: size } }

pub inline fn Tag.free(size: Size) -> Tag { Tag { signed_size: -size } }

pub inline fn Tag.is_free(self) -> Bool { @signed_size < 0 }

pub inline fn Tag.size(self) -> Size { @signed_size.abs() }

// These two return 0 for a block of the other kind.
pub inline fn Tag.used_size(self) -> Size { max(@signed_size, 0) }

pub inline fn Tag.free_size(self) -> Size { max(-@signed_size, 0) }

// What lies beyond each end of the region. It's never free, so nothing merges with it.
pub const wall = Tag.used(0)

// The two tags that meet at an address: the last of one block, and the first of the next. One
// lookup finds both a block and its neighbor.
internal data Seam { address: Size, below: Tag = wall, above: Tag = wall }

const group_size = 8
const max_seams_per_group = 6

// A byte of `marks` is 0 if its slot is empty, and otherwise has its top bit set. `passed` counts
// the seams that found this group full and went on to the next.
type Group { marks: u64 = 0, passed: Int = 0 }

const low_bits: u64 = 0x0101_0101_0101_0101
const top_bits: u64 = 0x8080_8080_8080_8080

// The number of groups is 0 or a power of two.
internal type Seams { groups: List<Group> = [], slots: List<Seam> = [], count: Size = 0 }

pub fn Seams.new() -> Seams { Seams {} }

// Returns the slot of the seam at this address. A seam keeps its slot until another is added.
pub inline fn Seams.find(self, address: Size) -> Size? {
  hash = hash_of(address)
  if @groups.is_empty() { return none }
  home = @home_of(hash)
  matches = matches_in(@groups[home].marks, hash)
  if matches != 0 {
    slot = home * group_size + (matches.trailing_zeros() >> 3)
    if @slots[slot].address == address { return slot }
  }

  @search(address)
}

pub inline fn Seams.at(self, slot: Size) -> edit Seam { @slots[slot] }

// There mustn't be a seam at this address yet.
pub inline fn Seams.add(edit self, seam: Seam) {
  if @count >= @groups.size * max_seams_per_group { @grow() }
  @place(seam)
  @count += 1
}

pub inline fn Seams.remove(edit self, slot: Size) {
  var at = @home_of(hash_of(@slots[slot].address))
  while at != slot >> 3 {
    @groups[at].passed -= 1
    at = @next(at)
  }

  @groups[at].marks &= ~(u64(0xff) << (8 * (slot & 7)))
  @count -= 1
}

// Returns the seams in no particular order.
pub fn Seams.list(self) -> List<Seam> {
  var found = List<Seam>()
  for slot, seam in @slots {
    if (@groups[slot >> 3].marks >> (8 * (slot & 7))) & 0x80 != 0 { found.push(seam) }
  }

  found
}

// Tries every slot that could have the address, where `find` only tries the likeliest.
fn Seams.search(self, address: Size) -> Size? {
  hash = hash_of(address)
  var at = @home_of(hash)
  for _ in 0..@groups.size {
    var matches = matches_in(@groups[at].marks, hash)
    while matches != 0 {
      slot = at * group_size + (matches.trailing_zeros() >> 3)
      if @slots[slot].address == address { return slot }
      matches &= matches - 1
    }

    if @groups[at].passed == 0 { break }
    at = @next(at)
  }

  none
}

inline fn Seams.place(edit self, seam: Seam) {
  hash = hash_of(seam.address)
  var at = @home_of(hash)
  while @groups[at].marks & top_bits == top_bits {
    @groups[at].passed += 1
    at = @next(at)
  }

  lane = (~@groups[at].marks & top_bits).trailing_zeros() >> 3
  @groups[at].marks |= mark_of(hash) << (8 * lane)
  @slots[at * group_size + lane] = seam
}

fn Seams.grow(edit self) {
  seams = @list()
  count = max(2 * @groups.size, 1)
  @groups = List.filled(count, Group {})
  @slots = List.filled(count * group_size, Seam { address: 0 })
  for seam in seams { @place(seam) }
}

inline fn Seams.home_of(self, hash: u64) -> Size { Int(hash & u64(@groups.size - 1)) }

inline fn Seams.next(self, at: Size) -> Size { (at + 1) & (@groups.size - 1) }

// With only one multiplication, addresses that are evenly spaced by certain strides bunch up.
inline fn hash_of(address: Size) -> u64 {
  factor: u64 = 0x9e37_79b9_7f4a_7c15
  folded = u64(address).mul_high(factor) ^ (u64(address) *% factor)
  (folded *% factor).rotate_left(32)
}

inline fn mark_of(hash: u64) -> u64 { (hash >> 57) | 0x80 }

// Sets the top bit of each byte that has this hash's mark. It may set one for another slot that's
// in use, but never for an empty one.
inline fn matches_in(marks: u64, hash: u64) -> u64 {
  differences = marks ^ (mark_of(hash) * low_bits)
  (differences -% low_bits) & ~differences & top_bits
}
