// Packs a hole into one number, so that holes compare as their numbers do: by size, and then by
// start.

import ./layout { Layout }
import ./plans { Span }

type Shift = Int where 0 <= it <= 57

// A number's low `start_bits` have the start, and the rest say how far the size is above
// `smallest`. Every start and size ends with the alignment's `zero_bits`, so those are left out.
internal type Packing { pub readonly smallest: Size, zero_bits: Shift, start_bits: Shift }

// Returns the packing for the holes from `smallest`, which is a power of two, up to twice that.
pub fn Packing.new(layout: Layout, smallest: Size) -> Packing {
  claim result.smallest == smallest
  claim if smallest.is_power_of_two() and layout.alignment < 2 * smallest { result.suits(layout) }

  zero_bits = u64(layout.alignment).trailing_zeros()
  start_bits = u64((layout.capacity - 1) >> zero_bits).bit_width()
  Packing { smallest, zero_bits, start_bits }
}

// Returns how many bits the numbers have.
pub fn Packing.bits(self) -> Size { u64((@smallest - 1) >> @zero_bits).bit_width() + @start_bits }

// Whether a hole of this size and start can be packed without loss.
pub spec fn Packing.covers(self, size: Int, start: Int) -> Bool {
  opaque

  claim if result { size >= @smallest and start >= 0 }
  claim if size == @smallest and start == 0 { result }

  unit = 1 << @zero_bits
  size >= @smallest
    and (size - @smallest) % unit == 0
    and start >= 0
    and start % unit == 0
    and start / unit < 1 << @start_bits
}

// Whether it covers every hole of this layout that's large enough.
pub spec fn Packing.suits(self, layout: Layout) -> Bool {
  every size: Size {
    every start: Size {
      if size >= @smallest
          and layout.is_aligned(size)
          and start < layout.capacity
          and layout.is_aligned(start) {
        @covers(size, start)
      }
    }
  }
}

pub spec fn Packing.number_of(self, size: Int, start: Int) -> Int {
  opaque
  (size - @smallest) / (1 << @zero_bits) * (1 << @start_bits) + start / (1 << @zero_bits)
}

pub spec fn Packing.size_in(self, number: Int) -> Int {
  opaque
  @smallest + number / (1 << @start_bits) * (1 << @zero_bits)
}

pub spec fn Packing.start_in(self, number: Int) -> Int {
  opaque
  number % (1 << @start_bits) * (1 << @zero_bits)
}

// Whether some hole packs into this number.
pub spec fn Packing.is_number(self, number: Int) -> Bool {
  number >= 0
    and @covers(@size_in(number), @start_in(number))
    and @number_of(@size_in(number), @start_in(number)) == number
}

pub inline fn Packing.pack(self, size: Size, start: Size) -> Int {
  claim if @covers(size, start) { result == @number_of(size, start) }

  (((size - @smallest) >> @zero_bits) << @start_bits) | (start >> @zero_bits)
}

pub inline fn Packing.unpack(self, number: Int) -> Span {
  claim if number >= 0 {
    result.start == @start_in(number) and result.size() == @size_in(number)
  }

  start = (number & ((1 << @start_bits) - 1)) << @zero_bits
  Span { start, end: start + @smallest + ((number >> @start_bits) << @zero_bits) }
}

pub proof fn keeps_the_hole(packing: Packing, size: Int, start: Int) {
  require packing.covers(size, start)

  about packing.number_of(size, start)
  spec number = packing.number_of(size, start)
  claim number >= 0 and packing.size_in(number) == size and packing.start_in(number) == start
}

pub proof fn keeps_the_order(
  packing: Packing,
  size: Int,
  start: Int,
  other_size: Int,
  other_start: Int,
) {
  require packing.covers(size, start) and packing.covers(other_size, other_start)

  about packing.number_of(size, start), packing.number_of(other_size, other_start)
  claim (packing.number_of(size, start) <= packing.number_of(other_size, other_start))
    == (size < other_size or (size == other_size and start <= other_start))
}
