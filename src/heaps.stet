// Binary heaps, from which any member can be removed. They share their index of positions, as a
// member is in at most one of them.
//
// Each member has a key, and the lowest comes first. The queues keep the members that come back in
// heaps, with their places as keys, and the deadlines keep processes in one, with times as keys.

import ./shrinking { Shrinking }

// For the proofs, which heap a member is in and with what key.
pub data Membership { heap: u32, key: Int }

data Entry { key: Int, member: u32 }

pub type Heaps {
  heaps: List<Shrinking<List<Entry>>> = [],
  positions: List<Size> = [],
  memberships: ProofOnly<SpecMap<u32, Membership>> = proof_only(SpecMap<u32, Membership>()),
}
  claim every entries in @heaps { is_ordered(entries.items) }
  // Each entry has the position, the heap and the key that are recorded for its member.
  claim every heap in 0..@heaps.size {
    every at in 0..@heaps[heap].items.size {
      @positions.get(@heaps[heap].items[at].member) == at
        and @membership(@heaps[heap].items[at].member) is some(found)
        and found.heap == heap
        and found.key == @heaps[heap].items[at].key
    }
  }
  // Each member has an entry.
  claim every member: u32 {
    if @membership(member) is some(found) {
      @heaps.get(found.heap)?.items is some(entries)
        and key_in(entries, @positions, member) == found.key
    }
  }

pub fn Heaps.new() -> Heaps {
  claim every member: u32 { result.membership(member) is none }

  Heaps {}
}

// Returns the member with the lowest key.
pub fn Heaps.first(self, heap: u32) -> u32? {
  claim if result is some(first) { @membership(first)?.heap == heap }
  claim every member: u32 {
    if @membership(member) is some(found) and found.heap == heap {
      result is some(first) and @membership(first) is some(lowest) and lowest.key <= found.key
    }
  }

  entries = try @heaps.get(heap)?.items
  prove every at in 0..entries.size { entries[0].key <= entries[at].key }

  entries.first()?.member
}

pub fn Heaps.members(self, heap: u32) -> List<u32> {
  claim every member: u32 { result.has(member) == (@membership(member)?.heap == heap) }

  entries = @heaps.get(heap)?.items else return []
  entries.map(entry => entry.member)
}

pub fn Heaps.push(edit self, heap: u32, member: u32, key: Int) {
  proved require @membership(member) is none
  claim sets_only_membership(member, Membership { heap, key }, old self, self)

  @memberships = proof_only(@memberships.with_entry(member, Membership { heap, key }))
  if heap >= @heaps.size { @heaps.grow_to(Int(heap) + 1, Shrinking.new([])) }
  if member >= @positions.size { @positions.grow_to(Int(member) + 1, 0) }
  @heaps[heap].change(entries => add(edit entries, edit @positions, Entry { key, member }))
}

pub fn Heaps.remove(edit self, heap: u32, member: u32) {
  proved require @membership(member)?.heap == heap
  claim sets_only_membership(member, none, old self, self)

  @memberships = proof_only(@memberships.without(member))
  @heaps[heap].change(entries => take_out(edit entries, edit @positions, member))
}

fn add(edit entries: List<Entry>, edit positions: List<Size>, entry: Entry) {
  proved require is_ordered(entries) and is_indexed(entries, positions)
  proved require entry.member < positions.size and key_in(entries, positions, entry.member) is none
  claim is_ordered(entries) and is_indexed(entries, positions)
  claim key_in(entries, positions, entry.member) == entry.key
  claim every other: u32 {
    other == entry.member or keeps(other, old entries, old positions, entries, positions)
  }

  positions[entry.member] = entries.size
  entries.push(entry)
  settle(edit entries, edit positions, entries.size - 1)
}

fn take_out(edit entries: List<Entry>, edit positions: List<Size>, member: u32) {
  proved require is_ordered(entries) and is_indexed(entries, positions)
  proved require key_in(entries, positions, member) is not none
  claim is_ordered(entries) and is_indexed(entries, positions)
  claim key_in(entries, positions, member) is none
  claim every other: u32 {
    other == member or keeps(other, old entries, old positions, entries, positions)
  }

  at = positions[member]
  exchange(edit entries, edit positions, at, entries.size - 1)
  _ = entries.pop()
  if at < entries.size { settle(edit entries, edit positions, at) }
}

// Moves the one entry that may be out of order up or down, to where it belongs.
fn settle(edit entries: List<Entry>, edit positions: List<Size>, start: Size) {
  proved require start < entries.size and is_indexed(entries, positions)
  proved require is_ordered_around(entries, start)
  claim is_ordered(entries) and is_indexed(entries, positions)
  claim every member: u32 {
    keeps(member, old entries, old positions, entries, positions)
  }

  var at = start
  while at > 0 and entries[at].key < entries[parent(at)].key {
    invariant is_ordered_around(entries, at)

    decreases at

    exchange(edit entries, edit positions, at, parent(at))
    at = parent(at)
  }

  while 2 * at + 1 < entries.size {
    invariant is_ordered_around(entries, at)
    invariant at == 0 or entries[parent(at)].key <= entries[at].key
    invariant every member: u32 {
      keeps(member, old entries, old positions, entries, positions)
    }

    decreases entries.size - at

    var child = 2 * at + 1
    if child + 1 < entries.size and entries[child + 1].key < entries[child].key { child += 1 }
    if entries[at].key <= entries[child].key { return }
    exchange(edit entries, edit positions, at, child)
    at = child
  }
}

fn exchange(edit entries: List<Entry>, edit positions: List<Size>, a: Size, b: Size) {
  proved require a < entries.size and b < entries.size and is_indexed(entries, positions)
  claim is_indexed(entries, positions)
  claim every member: u32 {
    keeps(member, old entries, old positions, entries, positions)
  }

  entries.swap(a, b)
  positions[entries[a].member] = a
  positions[entries[b].member] = b
}

fn parent(at: Size) -> Size { (at - 1) / 2 }

// The claims are written in terms of these definitions, which are never compiled.

pub spec fn Heaps.membership(self, member: u32) -> Membership? { @memberships.get(member) }

spec fn sets_only_membership(member: u32, to: Membership?, before: Heaps, after: Heaps) -> Bool {
  after.membership(member) == to and every other: u32 {
    other == member or after.membership(other) == before.membership(other)
  }
}

spec fn is_ordered(entries: [Entry]) -> Bool {
  every at in 1..entries.size { entries[(at - 1) / 2].key <= entries[at].key }
}

// The heap would be in order if the entry at `gap` had the right key.
spec fn is_ordered_around(entries: [Entry], gap: Int) -> Bool {
  every at in 1..entries.size {
    if (at - 1) / 2 == gap {
      gap == 0 or entries[(gap - 1) / 2].key <= entries[at].key
    } else {
      at == gap or entries[(at - 1) / 2].key <= entries[at].key
    }
  }
}

spec fn is_indexed(entries: [Entry], positions: [Size]) -> Bool {
  every at in 0..entries.size { positions.get(entries[at].member) == at }
}

spec fn key_in(entries: [Entry], positions: [Size], member: u32) -> Int? {
  entry = try entries.get(try positions.get(member))
  if entry.member == member { entry.key } else { none }
}

// A member of this heap is still in it, and any other has the position that it had.
spec fn keeps(
  member: u32,
  entries: [Entry],
  positions: [Size],
  new_entries: [Entry],
  new_positions: [Size],
) -> Bool {
  key_in(new_entries, new_positions, member) == key_in(entries, positions, member)
    and (key_in(entries, positions, member) is not none
      or new_positions.get(member) == positions.get(member))
}
