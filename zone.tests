import ./helpers { span }

fn seams_of(zone: Zone) -> List<Seam> { zone.seams.list().sorted_by(seam => seam.address) }

// Returns one zone of a region of 64 bytes, whose first three blocks of 16 are in use.
fn with_three_blocks(zones: Int, key: Size) -> Zone {
  var zone = Zone(Layout(64, 1, zones), key)
  for start in 0..48 by 16 { zone.split(Split(span(start, 64), 16)) }
  zone
}

test "a block's size is recorded at both of its ends" {
  var zone = Zone(Layout(64, 1, 1), 0)
  zone.split(Split(span(0, 64), 24))
  used = Tag.used(24)
  free = Tag.free(40)
  expect seams_of(zone) == [
    Seam { address: 0, above: used },
    Seam { address: 24, below: used, above: free },
    Seam { address: 64, below: free },
  ]
}

test "a free finds the holes on both sides, and merging leaves no tags between them" {
  var zone = with_three_blocks(1, 0)
  for (start, hole) in [(0, span(0, 16)), (32, span(32, 64)), (16, span(0, 64))] {
    merge = zone.plan_merge(start) else panic("the block is in use")
    expect merge == Merge { block: span(start, start + 16), hole }
    zone.merge(merge)
  }

  expect seams_of(zone) == seams_of(Zone(Layout(64, 1, 1), 0))
}

test "there's no plan for a hole, the middle of a block or the end of the region" {
  expect with_three_blocks(1, 0).plan_merge(each(48, 17, 64)) is none
}

test "a hole is found only by its start" {
  zone = with_three_blocks(1, 0)
  expect zone.hole_at(48) == span(48, 64) and zone.hole_at(each(32, 49, 64)) is none
}

test "a block that ends in another zone takes that zone to finish its plan" {
  partial = with_three_blocks(4, 2).plan_merge(32) else panic("the block is in use")
  expect partial.hole == span(32, 48)
  expect with_three_blocks(4, 3).extend(partial).hole == span(32, 64)
}

test "a merge is made only if the tags still call for it" {
  var zone = with_three_blocks(1, 0)
  stale = zone.plan_merge(16) else panic("the block is in use")
  neighbor = zone.plan_merge(each(0, 16, 32)) else panic("the block is in use")
  expect zone.check_and_merge(neighbor)
  before = seams_of(zone)
  expect not zone.check_and_merge(stale) and not zone.check_and_merge(neighbor)
  expect seams_of(zone) == before
}
