// A small ordered set of numbers that are spread over a known range. It has a fixed amount of room,
// and turns a number away if too many others are close to it.
//
// A number's top bits pick its row, so the rows are in order, though the numbers in one aren't. A
// row is compared all at once, with none of the hard-to-guess branches that slow a tree down.

const row_bits = 5
const row_size = 8

// Fills the unused slots, and is greater than any number.
const vacant = Int.max_value()

pub const max_bits = 62

type Row = [Int; row_size]

// Bit n of `occupied` is set if row n has a number. The rows are made when they're first needed.
internal type Rack { shift: Int where 0 <= it < max_bits, occupied: u64 = 0, rows: List<Row> = [] }

// Returns a rack for the numbers that have at most this many bits.
pub fn Rack.new(bits: Size) -> Rack {
  require bits <= max_bits

  Rack { shift: max(bits - row_bits, 0) }
}

// Returns false if there's no room for the number, and panics if it's here already.
pub inline fn Rack.add(edit self, number: Int) -> Bool {
  if @rows.is_empty() { @make_rows() }
  at = number >> @shift
  edit row = @rows[at]
  if slots_with(row, number) != 0 { panic("a number is in a rack only once") }
  slot = slots_with(row, vacant).trailing_zeros()
  if slot >= row_size { return false }
  row[slot] = number
  @occupied |= u64(1) << at
  true
}

// Returns false if the number isn't here.
pub inline fn Rack.remove(edit self, number: Int) -> Bool {
  if @occupied == 0 { return false }
  at = number >> @shift
  edit row = @rows[at]
  found = slots_with(row, number)
  slot = found.trailing_zeros()
  if slot >= row_size { return false }
  @occupied ^= u64(Int((slots_with(row, vacant) | found) == 0xff)) << at
  row[slot] = vacant
  true
}

// Returns the least number here that's at least `floor`.
pub inline fn Rack.first_from(self, floor: Int) -> Int? {
  at = floor >> @shift
  rows_left = @occupied >> at
  if rows_left == 0 { return none }

  // It's in this row or the next that's occupied. If there's no such row, the last one does no
  // harm.
  next = min(at + 1 + (rows_left >> 1).trailing_zeros(), @rows.size - 1)
  near = @rows[at]
  far = @rows[next]
  var least = vacant
  for i in 0..row_size {
    least = min(least, min(at_least(near[i], floor), at_least(far[i], floor)))
  }

  if least == vacant { none } else { least }
}

pub fn Rack.list(self) -> List<Int> {
  @rows.flat_map(row => row.filter(number => number != vacant)).sorted()
}

fn Rack.make_rows(edit self) { @rows = List.filled(1 << row_bits, [vacant; row_size]) }

// Returns a bit for each slot that has this number.
inline fn slots_with(row: Row, number: Int) -> u32 {
  var found: u32 = 0
  for i in 0..row_size {
    found |= if row[i] == number { u32(1) << i } else { 0 }
  }

  found
}

inline fn at_least(number: Int, floor: Int) -> Int {
  if number >= floor { number } else { vacant }
}
