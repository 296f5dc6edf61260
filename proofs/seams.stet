// The words and the lemmas that the proofs in seams.stet use.

part of seams

spec fn byte_of(marks: u64, lane: Int) -> u64 {
  opaque

  require 0 <= lane < group_size

  (marks >> (8 * lane)) & 0xff
}

spec fn mark_at(groups: [Group], slot: Int) -> u64 {
  if 0 <= slot < groups.size * group_size { byte_of(groups[slot >> 3].marks, slot & 7) } else { 0 }
}

spec fn mark_for(address: Size) -> u64 {
  claim 0x80 <= result <= 0xff

  mark_of(hash_of(address))
}

spec fn is_full(group: Group) -> Bool { group.marks & top_bits == top_bits }

spec fn has_no_duplicates(seams: [Seam]) -> Bool {
  every j in 0..seams.size {
    every i in 0..j { seams[i].address != seams[j].address }
  }
}

// Whether going round the groups from `home` leaves `at` behind before it gets to `end`.
spec fn is_between(home: Int, at: Int, end: Int) -> Bool {
  if home <= end { home <= at < end } else { at >= home or at < end }
}

// Whether the seam in this slot found group `at` full.
spec fn has_passed(groups: [Group], slots: [Seam], slot: Int, at: Int) -> Bool {
  0 <= slot < slots.size
    and 1 <= groups.size <= 1 << 48
    and mark_at(groups, slot) != 0
    and is_between(Int(hash_of(slots[slot].address) & u64(groups.size - 1)), at, slot >> 3)
}

spec fn passers(groups: [Group], slots: [Seam], at: Int) -> Int {
  opaque
  range_list(0, slots.size).count(slot => has_passed(groups, slots, slot, at))
}

// Whether the only change is to `passed`, in the groups from `home` up to `end`.
spec fn has_counted(was: [Group], now: [Group], home: Int, end: Int, change: Int) -> Bool {
  now.size == was.size and every at in 0..now.size {
    now[at].marks == was[at].marks
      and now[at].passed == was[at].passed + if is_between(home, at, end) { change } else { 0 }
  }
}

// Whether `matches` has only the top bits of bytes that are in use.
spec fn are_in_use(marks: u64, matches: u64) -> Bool { matches & ~(marks & top_bits) == 0 }

proof fn is_counted(groups: [Group], slots: [Seam], slot: Int, at: Int) {
  claim if has_passed(groups, slots, slot, at) { passers(groups, slots, at) > 0 }

  if 0 <= slot < slots.size { prove range_list(0, slots.size)[slot] == slot }
}

proof fn none_pass(groups: [Group], slots: [Seam]) {
  require every group in groups { group.marks == 0 }
  claim every slot in 0..slots.size { mark_at(groups, slot) == 0 }
  claim every at in 0..groups.size { passers(groups, slots, at) == 0 }
}

proof fn one_slot_differs(
  old_groups: [Group],
  old_slots: [Seam],
  groups: [Group],
  slots: [Seam],
  slot: Int,
) {
  require groups.size == old_groups.size and slots.size == old_slots.size and 0 <= slot < slots.size
  require every other in 0..slots.size {
    other == slot
      or (mark_at(groups, other) == mark_at(old_groups, other) and slots[other] == old_slots[other])
  }

  claim every at in 0..groups.size {
    passers(groups, slots, at) - Int(has_passed(groups, slots, slot, at))
      == passers(old_groups, old_slots, at) - Int(has_passed(old_groups, old_slots, slot, at))
  } by {
    count_differs_at(
      range_list(0, slots.size),
      slot,
      other => has_passed(groups, slots, other, at),
      other => has_passed(old_groups, old_slots, other, at),
    )
  }
}

proof fn lowest_match(marks: u64, matches: u64) {
  require are_in_use(marks, matches)

  spec lane = matches.trailing_zeros() >> 3
  claim if matches != 0 {
    lane < group_size and byte_of(marks, lane) != 0 and are_in_use(marks, matches & (matches - 1))
  }

  claim every other in 0..group_size {
    if has_bit(matches, 8 * other + 7) {
      matches != 0 and (other == lane or has_bit(matches & (matches - 1), 8 * other + 7))
    }
  }
}

proof fn clears_one_byte(marks: u64, lane: Int) {
  require 0 <= lane < group_size
  claim every other in 0..group_size {
    byte_of(marks & ~(u64(0xff) <<% (8 * lane)), other)
      == if other == lane { 0 } else { byte_of(marks, other) }
  }
}

proof fn fills_one_byte(marks: u64, mark: u64) {
  require marks & top_bits != top_bits and mark <= 0xff

  spec lane = (~marks & top_bits).trailing_zeros() >> 3
  claim lane < group_size and byte_of(marks, lane) < 0x80
  claim every other in 0..group_size {
    if byte_of(marks, lane) == 0 {
      byte_of(marks | (mark <<% (8 * lane)), other)
        == if other == lane { mark } else { byte_of(marks, other) }
    }
  }
}
