// Divides a region into address zones and its holes into size bins, and numbers their locks.
//
// A lock's number is its key. The zones come first, by address, and then the bins, by size. That is
// the one order in which locks are taken.

// The runtime gives each of a port's providers its own lock only if there are at most 128, and the
// largest region has 57 bins. Two more are for taking turns.
pub const max_zones = 64

pub type BadLayout = capacity(Int) | alignment(Int) | zones(Int)

BadLayout is Shown {
  fn text(self) -> Text {
    match self {
      :capacity(n) => "a capacity has to be from 1 to 2^56 bytes, and {n} isn't"
      :alignment(n) => "an alignment has to be a positive divisor of the capacity, and {n} isn't"
      :zones(n) => "a heap has from 1 to {max_zones} zones, and not {n}"
    }
  }
}

// `zone_shift` saves a division where `zone_size` is a power of two.
internal type Layout {
  pub readonly capacity: Size,
  pub readonly alignment: Size,
  pub readonly zones: Size,
  zone_size: Size,
  zone_shift: Int where 0 <= it <= 56,
} where 1 <= alignment <= capacity and 1 <= zones <= max_zones and zone_size >= 1
  claim @capacity % @alignment == 0

Layout is Equal

pub fn Layout.new(capacity: Int, alignment: Int, zones: Int) -> Layout fails BadLayout {
  claim succeeds
    == (1 <= capacity <= 1 << 56
      and alignment >= 1
      and capacity % alignment == 0
      and 1 <= zones <= 64)

  claim if succeeds {
    result.capacity == capacity and result.alignment == alignment and result.zones == zones
  }

  if not 1 <= capacity <= 1 << 56 { fail :capacity(capacity) }
  if not 1 <= alignment <= capacity or capacity % alignment != 0 { fail :alignment(alignment) }
  if not 1 <= zones <= max_zones { fail :zones(zones) }
  zone_size = capacity.ceil_div(zones)
  Layout { capacity, alignment, zones, zone_size, zone_shift: u64(zone_size).trailing_zeros() }
}

pub spec fn Layout.is_aligned(self, bytes: Int) -> Bool { bytes % @alignment == 0 }

// Returns the size of the block that a request for `size` bytes gets.
pub fn Layout.block_size(self, size: Size) -> Size {
  require 1 <= size <= @capacity
  claim size <= result < size + @alignment and result % @alignment == 0
  claim result <= @capacity

  if @alignment.is_power_of_two() {
    (size + @alignment - 1) & ~(@alignment - 1)
  } else {
    size.round_up(@alignment)
  }
}

// Returns the key of the zone that has this address. The last zone has no upper limit, so the
// region's end is in a zone too.
pub fn Layout.zone_of(self, address: Size) -> Size {
  claim result < @zones

  zone = if @zone_size == 1 << @zone_shift { address >> @zone_shift } else { address / @zone_size }
  min(zone, @zones - 1)
}

pub fn Layout.zone_start(self, zone: Size) -> Int { zone * @zone_size }

// Returns the first address that's past this zone.
pub fn Layout.zone_limit(self, zone: Size) -> Int {
  if zone == @zones - 1 { Int.max_value() } else { @zone_start(zone + 1) }
}

// Returns the key of the bin for holes of this size. There's a bin for each power of two, from the
// alignment up.
pub fn Layout.bin_of(self, size: Size) -> Size {
  claim result >= @zones

  @zones + max(u64(size).bit_width() - u64(@alignment).bit_width(), 0)
}

// Returns the power of two at which the sizes of the bin with this key begin.
pub fn Layout.smallest_in(self, bin: Size) -> Size {
  claim if @zones <= bin <= @last_bin() { result.is_power_of_two() and @alignment < 2 * result }
  claim every size: Size {
    if size >= @alignment and @bin_of(size) == bin { result <= size }
  }

  1 << (bin - @zones + u64(@alignment).bit_width() - 1)
}

pub fn Layout.last_bin(self) -> Size {
  claim result < 128

  @bin_of(@capacity)
}

// The last two keys are for taking turns. Each is locked by itself, between calls.
pub fn Layout.turns_key(self) -> Size { @last_bin() + 1 }

pub fn Layout.room_key(self) -> Size { @last_bin() + 2 }

pub proof fn zones_follow_addresses(layout: Layout, lower: Size, higher: Size) {
  require lower <= higher
  claim layout.zone_of(lower) <= layout.zone_of(higher)
}

// A search starts at the request's own bin and goes up, so this is why it passes over no hole that
// fits.
pub proof fn bins_follow_sizes(layout: Layout, smaller: Size, larger: Size) {
  require smaller <= larger
  claim layout.bin_of(smaller) <= layout.bin_of(larger)
}

// A zone goes by its two bounds, and a call goes by `zone_of`, so they have to agree.
pub proof fn zones_know_their_addresses(layout: Layout, zone: Size, address: Size) {
  require zone < layout.zones
  claim (layout.zone_of(address) == zone)
    == (layout.zone_start(zone) <= address < layout.zone_limit(zone))
}
