// A small ordered set of numbers that are spread over a known range. It has a fixed amount of room,
// and turns a number away if too many others are close to it.
//
// A number's top bits pick its row, so the rows are in order, though the numbers in one aren't. A
// row is compared all at once, with none of the hard-to-guess branches that slow a tree down.

const row_bits = 5
const row_size = 8

// Fills the unused slots, and is greater than any number.
const vacant = Int.max_value()

pub const max_bits = 62

type Row = [Int; row_size]

// Bit n of `occupied` is set if row n has a number. The rows are made when they're first needed.
internal type Rack { shift: Int where 0 <= it < max_bits, occupied: u64 = 0, rows: List<Row> = [] }
  claim @shift <= max_bits - row_bits
  claim @rows.size == 0 or @rows.size == 1 << row_bits
  claim every at in 0..@rows.size { is_sound(@rows[at], at, @shift) }
  claim every at in 0..64 {
    has_bit(@occupied, at) == (at < @rows.size and not is_vacant(@rows[at]))
  }

// Whether a row has only the numbers that belong in it, and each of them once.
spec fn is_sound(row: Row, at: Int, shift: Int) -> Bool {
  require 0 <= shift < 64

  (every i in 0..row_size { row[i] == vacant or row[i] >> shift == at })
    and every i in 0..row_size {
      every j in 0..i { row[i] == vacant or row[i] != row[j] }
    }
}

spec fn is_vacant(row: Row) -> Bool {
  every i in 0..row_size { row[i] == vacant }
}

pub spec fn Rack.has(self, number: Int) -> Bool {
  at = number >> @shift
  0 <= at < @rows.size and number != vacant and any i in 0..row_size { @rows[at][i] == number }
}

// Returns a rack for the numbers that have at most this many bits.
pub fn Rack.new(bits: Size) -> Rack {
  require bits <= max_bits
  claim every number: Int { not result.has(number) }

  Rack { shift: max(bits - row_bits, 0) }
}

// Returns false if there's no room for the number, and panics if it's here already.
pub inline fn Rack.add(edit self, number: Int) -> Bool {
  claim not (old self).has(number) and @has(number) == result
  claim every other: Int { other == number or @has(other) == (old self).has(other) }

  if @rows.is_empty() { @rows = vacant_rows() }
  at = number >> @shift
  edit row = @rows[at]
  if slots_with(row, number) != 0 { panic("a number is in a rack only once") }
  slot = slots_with(row, vacant).trailing_zeros()
  if slot >= row_size { return false }
  row[slot] = number
  @occupied |= u64(1) << at
  true
}

// Returns false if the number isn't here.
pub inline fn Rack.remove(edit self, number: Int) -> Bool {
  claim result == (old self).has(number) and not @has(number)
  claim every other: Int { other == number or @has(other) == (old self).has(other) }

  if @occupied == 0 { return false }
  at = number >> @shift
  edit row = @rows[at]
  found = slots_with(row, number)
  slot = found.trailing_zeros()
  if slot >= row_size { return false }
  is_last = (slots_with(row, vacant) | found) == 0xff
  @occupied ^= u64(Int(is_last)) << at
  row[slot] = vacant
  prove is_last == is_vacant(row)
  true
}

// Returns the least number here that's at least `floor`.
pub inline fn Rack.first_from(self, floor: Int) -> Int? {
  claim if result is some(least) { @has(least) and least >= floor }
  claim every number: Int {
    if @has(number) and number >= floor { result is some(least) and least <= number }
  }

  at = floor >> @shift
  rows_left = @occupied >> at
  if rows_left == 0 { return none }

  // It's in this row or the next that's occupied. If there's no such row, the last one does no
  // harm.
  next = min(at + 1 + (rows_left >> 1).trailing_zeros(), @rows.size - 1)
  near = @rows[at]
  far = @rows[next]
  var least = vacant
  for i in 0..row_size {
    invariant least >= floor and (least == vacant or near.has(least) or far.has(least))
    invariant every j in 0..i {
      least <= at_least(near[j], floor) and least <= at_least(far[j], floor)
    }

    least = min(least, min(at_least(near[i], floor), at_least(far[i], floor)))
  }

  proof finds_next_bit(@occupied, at)
  prove every number: Int {
    if @has(number) and number >= floor { least <= number }
  } by {
    shifts_keep_order(floor, number, @shift)
    if number >> @shift > next {
      prove every i in 0..row_size { far[i] == vacant or floor <= far[i] <= number } by {
        shifts_keep_order(far[i], floor, @shift)
        shifts_keep_order(number, far[i], @shift)
      }
    }
  }

  if least == vacant { none } else { least }
}

pub fn Rack.list(self) -> List<Int> {
  @rows.flat_map(row => row.filter(number => number != vacant)).sorted()
}

fn vacant_rows() -> List<Row> { List.filled(1 << row_bits, [vacant; row_size]) }

// Returns a bit for each slot that has this number.
inline fn slots_with(row: Row, number: Int) -> u32 {
  claim result <= 0xff
  claim every i in 0..row_size { has_bit32(result, i) == (row[i] == number) }

  var found: u32 = 0
  for i in 0..row_size {
    found |= if row[i] == number { u32(1) << i } else { 0 }
  }

  found
}

inline fn at_least(number: Int, floor: Int) -> Int {
  if number >= floor { number } else { vacant }
}

proof fn shifts_keep_order(lower: Int, higher: Int, shift: Int) {
  require 0 <= shift < 64
  claim if lower <= higher { lower >> shift <= higher >> shift }
}

proof fn finds_next_bit(word: u64, at: Int) {
  require 0 <= at < 64

  spec next = at + 1 + (word >> at >> 1).trailing_zeros()
  claim every k in 0..64 {
    if k > at and has_bit(word, k) { next <= k and has_bit(word, next) }
  }
}
