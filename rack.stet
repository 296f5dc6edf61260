// A small ordered set of numbers that are spread over a known range. It has a fixed amount of room,
// and turns a number away if too many others are close to it.
//
// A number's top bits pick its row, and each row is kept sorted. So no operation searches or
// branches on what it finds, which is where a tree spends its time.

const row_bits = 5
const row_size = 8

// Fills the end of a row, and is greater than any number.
const vacant = Int.max_value()

pub const max_bits = 62

type Row = [Int; row_size]

// Bit n of `occupied` is set if row n has a number. The rows are made when they're first needed.
internal type Rack { shift: Int where 0 <= it < max_bits, occupied: u64 = 0, rows: List<Row> = [] }

// Returns a rack for the numbers that have at most this many bits.
pub fn Rack.new(bits: Size) -> Rack {
  require bits <= max_bits

  Rack { shift: max(bits - row_bits, 0) }
}

// Returns false if there's no room for the number.
pub inline fn Rack.add(edit self, number: Int) -> Bool {
  if @rows.is_empty() { @rows = List.filled(1 << row_bits, [vacant; row_size]) }
  at = number >> @shift
  edit row = @rows[at]
  if row[row_size - 1] != vacant { return false }
  for i in reverse 1..row_size { row[i] = min(max(row[i - 1], number), row[i]) }
  row[0] = min(number, row[0])
  @occupied |= u64(1) << at
  true
}

// Returns false if the number isn't here.
pub inline fn Rack.remove(edit self, number: Int) -> Bool {
  if @occupied == 0 { return false }
  at = number >> @shift
  edit row = @rows[at]
  if row[count_below(row, number)] != number { return false }
  for i in 0..row_size - 1 { row[i] = row[i + Int(row[i] >= number)] }
  row[row_size - 1] = vacant
  @occupied ^= u64(Int(row[0] == vacant)) << at
  true
}

// Returns the least number here that's at least `floor`.
pub inline fn Rack.first_from(self, floor: Int) -> Int? {
  at = floor >> @shift
  if @occupied >> at == 0 { return none }
  row = @rows[at]
  near = row[count_below(row, floor)]
  later = @occupied >> at >> 1
  far = if later == 0 { vacant } else { @rows[at + 1 + later.trailing_zeros()][0] }
  found = min(far, if near >= floor { near } else { vacant })
  if found == vacant { none } else { found }
}

pub fn Rack.list(self) -> List<Int> {
  @rows.flat_map(row => row.filter(number => number != vacant))
}

// The last slot isn't counted, so that the result is always a slot.
inline fn count_below(row: Row, number: Int) -> Size {
  var count = 0
  for i in 0..row_size - 1 { count += Int(row[i] < number) }
  count
}
