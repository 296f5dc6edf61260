fn seam_at(address: Size) -> Seam { Seam { address, above: Tag.used(address) } }

// Adds each address that's missing, and removes each that's there.
fn toggle_and_compare(addresses: [Size]) {
  var seams = Seams(), plain = Set<Size>()
  for address in addresses {
    if seams.find(address) is some(slot) {
      expect seams.at(slot) == seam_at(address) and plain.has(address)
      seams.remove(slot)
      plain.swap_remove(address)
    } else {
      expect plain.add(address)
      seams.add(seam_at(address))
    }
  }

  expect seams.list().sorted_by(seam => seam.address) == plain.keys().sorted().map(seam_at)
  for address in plain { seams.remove(seams.find(address) else panic("it was added")) }
  expect seams.groups.all(group => group == Group {})
}

test "a table agrees with a plain set" (addresses: List<Size>, picks: List<u8>) {
  toggle_and_compare(addresses + picks.map(pick => addresses.get(pick) else Size(pick)))
}

// These all start at the last group of a small table, and all have the same mark.
fn colliding_addresses() -> List<Size> {
  var found = List<Size>(), address: Size = 0
  while found.size < 40 {
    hash = hash_of(address)
    if hash & 7 == 7 and mark_of(hash) == 0x80 { found.push(address) }
    address += 1
  }

  found
}

const colliding = colliding_addresses()

test "seams that collide are still found, as others are removed" (picks: List<u8>) {
  toggle_and_compare(colliding + picks.map(pick => colliding[pick % 40]))
}

test "evenly spaced addresses don't bunch up" {
  stride = each(1, 12, 256, 10_946, 832_040, 1 << 20, 1 << 32, 1 << 39, 16_206_790_656)
  var seams = Seams()
  for i in 0..4000 { seams.add(seam_at(i * stride)) }
  expect seams.groups.sum(group => group.passed) < 4000
}

type Crowd = Int where 1 <= it <= 100

test "a table's size follows the most seams that it has had at once" (crowd: Crowd) {
  var seams = Seams()
  for address in 0..1000 {
    if address >= crowd {
      seams.remove(seams.find(address - crowd) else panic("it was added"))
    }

    seams.add(seam_at(address))
  }

  expect seams.slots.size <= max(3 * crowd, group_size)
}
