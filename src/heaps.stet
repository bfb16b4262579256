// Binary heaps, from which any member can be removed. They share their index of positions, as a
// member is in at most one of them.
//
// They do the job of Rings for members that come in any order, and take logarithmic time for it.

import ./peaks { Peak }
import ./rings { Place }

data Entry { since: Int, member: u32 }

pub type Heaps {
  heaps: List<List<Entry>> = [],
  peaks: List<Peak> = [],  // One for each heap.
  positions: List<Size> = [],
  places: ProofOnly<SpecMap<u32, Place>> = proof_only(SpecMap<u32, Place>()),
}
  claim @peaks.size == @heaps.size
  claim every entries in @heaps { is_ordered(entries) }
  // Each entry has the position and the place that are recorded for its member.
  claim every heap in 0..@heaps.size {
    every at in 0..@heaps[heap].size {
      @positions.get(@heaps[heap][at].member) == at
        and @place(@heaps[heap][at].member) is some(place)
        and place.ring == heap
        and place.since == @heaps[heap][at].since
    }
  }
  // Each member with a place has an entry.
  claim every member: u32 {
    if @place(member) is some(place) {
      @heaps.get(place.ring) is some(entries)
        and since_in(entries, @positions, member) == place.since
    }
  }

pub fn Heaps.new() -> Heaps {
  claim every member: u32 { result.place(member) is none }

  Heaps {}
}

// Returns the member with the lowest `since`.
pub fn Heaps.first(self, heap: u32) -> u32? {
  claim if result is some(first) { @place(first)?.ring == heap }
  claim every member: u32 {
    if @place(member) is some(place) and place.ring == heap {
      result is some(first) and @place(first) is some(earliest) and earliest.since <= place.since
    }
  }

  entries = try @heaps.get(heap)
  prove every at in 0..entries.size { entries[0].since <= entries[at].since }

  entries.first()?.member
}

pub fn Heaps.members(self, heap: u32) -> List<u32> {
  claim every member: u32 { result.has(member) == (@place(member)?.ring == heap) }

  entries = @heaps.get(heap) else return []
  entries.map(entry => entry.member)
}

pub fn Heaps.push(edit self, heap: u32, member: u32, since: Int) {
  proved require @place(member) is none
  claim sets_only_place(member, Place { ring: heap, since }, old self, self)

  @places = proof_only(@places.with_entry(member, Place { ring: heap, since }))
  if heap >= @heaps.size {
    @heaps.grow_to(Int(heap) + 1, [])
    @peaks.grow_to(Int(heap) + 1, Peak.new())
  }

  if member >= @positions.size { @positions.grow_to(Int(member) + 1, 0) }
  add(edit @heaps[heap], edit @positions, Entry { since, member })
  @peaks[heap].raise_to(@heaps[heap].size)
}

pub fn Heaps.remove(edit self, heap: u32, member: u32) {
  proved require @place(member)?.ring == heap
  claim sets_only_place(member, none, old self, self)

  @places = proof_only(@places.without(member))
  take_out(edit @heaps[heap], edit @positions, member)
  if @peaks[heap].needs_shrinking(@heaps[heap].size) { @heaps[heap].shrink_to_fit() }
}

fn add(edit entries: List<Entry>, edit positions: List<Size>, entry: Entry) {
  proved require is_ordered(entries) and is_indexed(entries, positions)
  proved require entry.member < positions.size
    and since_in(entries, positions, entry.member) is none
  claim is_ordered(entries) and is_indexed(entries, positions)
  claim since_in(entries, positions, entry.member) == entry.since
  claim every other: u32 {
    other == entry.member or keeps(other, old entries, old positions, entries, positions)
  }

  positions[entry.member] = entries.size
  entries.push(entry)
  settle(edit entries, edit positions, entries.size - 1)
}

fn take_out(edit entries: List<Entry>, edit positions: List<Size>, member: u32) {
  proved require is_ordered(entries) and is_indexed(entries, positions)
  proved require since_in(entries, positions, member) is not none
  claim is_ordered(entries) and is_indexed(entries, positions)
  claim since_in(entries, positions, member) is none
  claim every other: u32 {
    other == member or keeps(other, old entries, old positions, entries, positions)
  }

  at = positions[member]
  exchange(edit entries, edit positions, at, entries.size - 1)
  _ = entries.pop()
  if at < entries.size { settle(edit entries, edit positions, at) }

  // Each client has a heap, so even the room for a few entries adds up.
  if entries.is_empty() { entries = [] }
}

// Moves the one entry that may be out of order up or down, to where it belongs.
fn settle(edit entries: List<Entry>, edit positions: List<Size>, start: Size) {
  proved require start < entries.size and is_indexed(entries, positions)
  proved require is_ordered_around(entries, start)
  claim is_ordered(entries) and is_indexed(entries, positions)
  claim every member: u32 {
    keeps(member, old entries, old positions, entries, positions)
  }

  var at = start
  while at > 0 and entries[at].since < entries[parent(at)].since {
    invariant is_ordered_around(entries, at)

    decreases at

    exchange(edit entries, edit positions, at, parent(at))
    at = parent(at)
  }

  while 2 * at + 1 < entries.size {
    invariant is_ordered_around(entries, at)
    invariant at == 0 or entries[parent(at)].since <= entries[at].since
    invariant every member: u32 {
      keeps(member, old entries, old positions, entries, positions)
    }

    decreases entries.size - at

    var child = 2 * at + 1
    if child + 1 < entries.size and entries[child + 1].since < entries[child].since { child += 1 }
    if entries[at].since <= entries[child].since { return }
    exchange(edit entries, edit positions, at, child)
    at = child
  }
}

fn exchange(edit entries: List<Entry>, edit positions: List<Size>, a: Size, b: Size) {
  proved require a < entries.size and b < entries.size and is_indexed(entries, positions)
  claim is_indexed(entries, positions)
  claim every member: u32 {
    keeps(member, old entries, old positions, entries, positions)
  }

  entries.swap(a, b)
  positions[entries[a].member] = a
  positions[entries[b].member] = b
}

fn parent(at: Size) -> Size { (at - 1) / 2 }

// The claims are written in terms of these definitions, which are never compiled.

pub spec fn Heaps.place(self, member: u32) -> Place? { @places.get(member) }

spec fn sets_only_place(member: u32, to: Place?, before: Heaps, after: Heaps) -> Bool {
  after.place(member) == to
    and every other: u32 { other == member or after.place(other) == before.place(other) }
}

spec fn is_ordered(entries: [Entry]) -> Bool {
  every at in 1..entries.size { entries[(at - 1) / 2].since <= entries[at].since }
}

// The heap would be in order if the entry at `gap` had the right `since`.
spec fn is_ordered_around(entries: [Entry], gap: Int) -> Bool {
  every at in 1..entries.size {
    if (at - 1) / 2 == gap {
      gap == 0 or entries[(gap - 1) / 2].since <= entries[at].since
    } else {
      at == gap or entries[(at - 1) / 2].since <= entries[at].since
    }
  }
}

spec fn is_indexed(entries: [Entry], positions: [Size]) -> Bool {
  every at in 0..entries.size { positions.get(entries[at].member) == at }
}

spec fn since_in(entries: [Entry], positions: [Size], member: u32) -> Int? {
  entry = try entries.get(try positions.get(member))
  if entry.member == member { entry.since } else { none }
}

// A member of this heap is still in it, and any other has the position that it had.
spec fn keeps(
  member: u32,
  entries: [Entry],
  positions: [Size],
  new_entries: [Entry],
  new_positions: [Size],
) -> Bool {
  since_in(new_entries, new_positions, member) == since_in(entries, positions, member)
    and (since_in(entries, positions, member) is not none
      or new_positions.get(member) == positions.get(member))
}
