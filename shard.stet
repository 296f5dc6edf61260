// A heap is a list of shards, each with its own lock: the zones, the bins, and two for taking
// turns. Every operation's first argument is the key that picks the shard. Those that nearly every
// call uses are `simd`, so that they can compare a row of a rack at once.

pub module

import ./bin { Bin }
import ./identity { Caller, Identity }
import ./layout { Layout }
import ./pace { Room }
import ./plans { Merge, Span, Split }
import ./seams { Seam }
import ./turns { Ticket, Turns }
import ./zone { Zone, first_seam }

type Part = zone(Zone) | bin(Bin) | turns(Turns) | room(Room)

pub port type Shard { identity: Identity, part: Part }

// Whether this can be the shard with this key in that heap, whatever blocks it has.
internal spec fn Shard.is_for(self, identity: Identity, key: Size) -> Bool {
  opaque
  layout = identity.layout
  @identity == identity and match @part {
    :zone(zone) => key < layout.zones and zone.is_for(layout, key)
    :bin(bin) => layout.zones <= key <= layout.last_bin() and bin.is_for(layout, key)
    :turns(_) | :room(_) => key > layout.last_bin()
  }
}

internal spec fn Shard.seam_at(self, address: Size) -> Seam? {
  opaque
  if @part is :zone(zone) { zone.seams.get(address) } else { none }
}

internal spec fn Shard.lists(self, hole: Span) -> Bool {
  opaque
  @part is :bin(bin) and bin.has(hole)
}

spec fn Shard.is_bin_for(self, key: Int, hole: Span) -> Bool {
  hole.suits(@identity.layout)
    and key == @identity.layout.bin_of(hole.size())
    and @is_for(@identity, key)
}

// Returns the shards of a heap that's all one hole, in the order of their keys.
internal fn all_free(identity: Identity) -> List<Shard> {
  spec shape = identity.layout
  spec whole = Span { start: 0, end: shape.capacity }
  claim result.size == shape.last_bin() + 3
  claim every key, shard in result { shard.is_for(identity, key) }
  claim every address: Size {
    result[shape.zone_of(address)].seam_at(address) == first_seam(shape.capacity, address)
  }

  claim every key, shard in result {
    every hole: Span {
      shard.lists(hole) == (key == shape.last_bin() and hole == whole)
    }
  }

  layout = identity.layout
  var shards = List.filled_by(layout.last_bin() + 1, key => Shard {
    identity,
    part: if key < layout.zones {
      :zone(Zone(layout, key))
    } else {
      :bin(Bin(layout, layout.smallest_in(key)))
    },
  })

  prove every shard in shards {
    every hole: Span { not shard.lists(hole) }
  }

  shards[layout.last_bin()].bin().add(Span { start: 0, end: layout.capacity })
  prove every hole: Span { shards[layout.last_bin()].lists(hole) == (hole == whole) }
  shards.push(Shard { identity, part: :turns(Turns()) })
  shards.push(Shard { identity, part: :room(Room()) })
  shards
}

internal fn Shard.identity(self, _key: Int) -> Identity { @identity }

internal fn Shard.layout(self, _key: Int) -> Layout { @identity.layout }

// This only reads, since a panic in an operation that edits would end the whole program.
internal fn Shard.check_home(self, _key: Int, home: Identity, caller: Caller) {
  @identity.check(home, caller)
}

// An allocation, a free or a shrink begins with this or `plan_merge`. So those two check the heap
// as well, which saves a Client a lock. A Call has checked it before each step.
internal simd fn Shard.best_fit(self, _key: Int, home: Identity, size: Size) -> Span? {
  @identity.check(home, :client)
  @bin().best_fit(size)
}

internal fn Shard.next_after(self, _key: Int, hole: Span) -> Span? { @bin().next_after(hole) }

internal simd fn Shard.add_hole(edit self, _key: Int, hole: Span) {
  spec was = old self
  spec can_add = was.is_bin_for(_key, hole) and not was.lists(hole)
  claim if can_add { @is_for(was.identity, _key) }
  claim every other: Span {
    if can_add { @lists(other) == (was.lists(other) or other == hole) }
  }

  @bin().add(hole)
}

internal simd fn Shard.remove_hole(edit self, _key: Int, hole: Span) -> Bool {
  spec was = old self
  spec can_tell = was.is_bin_for(_key, hole)
  claim if can_tell { @is_for(was.identity, _key) and result == was.lists(hole) }
  claim every other: Span {
    if can_tell { @lists(other) == (was.lists(other) and other != hole) }
  }

  @bin().remove(hole)
}

// Only tests use this, to see what a bin has. They can reach a shard only through the port.
internal fn Shard.list_holes(self, _key: Int) -> List<Span> { @bin().list() }

internal fn Shard.hole_at(self, _key: Int, start: Size) -> Span? { @zone().hole_at(start) }

internal simd fn Shard.plan_merge(self, _key: Int, home: Identity, start: Size) -> Merge? {
  @identity.check(home, :client)
  @zone().plan_merge(start)
}

internal fn Shard.extend(self, _key: Int, merge: Merge) -> Merge { @zone().extend(merge) }

internal simd fn Shard.check_and_merge(edit self, _key: Int, merge: Merge) -> Bool {
  @zone().check_and_merge(merge)
}

internal fn Shard.merge(edit self, _key: Int, merge: Merge) { @zone().merge(merge) }

internal simd fn Shard.split(edit self, _key: Int, split: Split) { @zone().split(split) }

internal fn Shard.copy_zone(self, _key: Int) -> Zone { @zone() }

internal fn Shard.report(edit self, _key: Int, last: Ticket) -> Ticket { @turns().report(last) }

internal fn Shard.ask_again(edit self, _key: Int, last: Ticket) -> Ticket {
  @turns().ask_again(last)
}

internal fn Shard.nap(edit self, _key: Int, naps_heard_of: Int) -> Int {
  if edit @part is :room(room) { room.nap(naps_heard_of) } else { panic("the key is the room's") }
}

fn Shard.zone(self) -> edit Zone {
  if edit @part is :zone(zone) { zone } else { panic("the key is a zone's") }
}

fn Shard.bin(self) -> edit Bin {
  if edit @part is :bin(bin) { bin } else { panic("the key is a bin's") }
}

fn Shard.turns(self) -> edit Turns {
  if edit @part is :turns(turns) { turns } else { panic("the key is that of the turns") }
}
