// Circular, doubly linked lists. They share their links, as a member is in at most one of them.
//
// For the proofs, each member has a place, which says which ring it's in and when it went to the
// back. The claims say that the links visit a ring's members in that order.

pub data Place { ring: u32, since: Int }

type Link { previous: u32, next: u32 }

pub type Rings {
  firsts: List<u32?> = [],
  links: List<Link> = [],
  places: ProofOnly<SpecMap<u32, Place>> = proof_only(SpecMap<u32, Place>()),
}
  claim every first in @firsts {
    if first is some(member) { member < @links.size }
  }
  claim every link in @links { link.previous < @links.size and link.next < @links.size }
  claim every ring: u32 {
    if @first(ring) is some(first) { @place(first)?.ring == ring }
  }
  // A ring's first member has been there longest.
  claim every member: u32 {
    if @place(member) is some(place) {
      @first(place.ring) is some(first) and (first == member or @is_ahead(first, member))
    }
  }
  // A member's neighbors link back to it, and the next is a later one, unless the ring ends there.
  claim every member: u32 {
    if @place(member) is some(place) {
      @links.get(member) is some(link)
        and @place(link.previous)?.ring == place.ring
        and @links.get(link.previous)?.next == member
        and @links.get(link.next)?.previous == member
        and (@first(place.ring) == link.next or @is_ahead(member, link.next))
    }
  }
  // The links skip nobody.
  claim every member: u32 {
    every later: u32 {
      if @is_ahead(member, later) {
        @links.get(member) is some(link)
          and @is_ahead(member, link.next)
          and (link.next == later or @is_ahead(link.next, later))
      }
    }
  }
  // There are no ties.
  claim every member: u32 {
    every other: u32 {
      if @place(member) is some(place) and @place(other) == place { member == other }
    }
  }

pub fn Rings.new() -> Rings {
  claim every member: u32 { result.place(member) is none }

  Rings {}
}

pub fn Rings.first(self, ring: u32) -> u32? { try @firsts.get(ring) }

pub fn Rings.members(self, ring: u32) -> List<u32> {
  claim terminates
  claim every member: u32 { result.has(member) == (@place(member)?.ring == ring) }

  first = @first(ring) else return []
  var members: List<u32> = [first], last = first
  while @links[last].next != first {
    invariant @place(last)?.ring == ring and members.all_distinct(member => member)
    invariant every member: u32 {
      members.has(member) == (member == last or @is_ahead(member, last))
    }

    decreases (1 << 32) - members.size

    last = @links[last].next
    members.push(last)
    proof pigeonhole_in_range(members, member => Int(member), 0, 1 << 32)
  }

  members
}

pub fn Rings.push(edit self, ring: u32, member: u32, now: ProofOnly<Int>) {
  proved require @place(member) is none and @is_all_before(now)
  claim sets_only_place(member, Place { ring, since: now }, old self, self)

  @places = proof_only(@places.with_entry(member, Place { ring, since: now }))
  if ring >= @firsts.size { @firsts.grow_to(Int(ring) + 1, none) }
  if member >= @links.size {
    @links.grow_to(Int(member) + 1, Link { previous: 0, next: 0 })
  }

  first = @firsts[ring] else {
    @firsts[ring] = member
    @links[member] = Link { previous: member, next: member }
    return
  }

  last = @links[first].previous
  @links[member] = Link { previous: last, next: first }
  @links[last].next = member
  @links[first].previous = member
}

pub fn Rings.remove(edit self, ring: u32, member: u32) {
  proved require @place(member)?.ring == ring
  claim sets_only_place(member, none, old self, self)

  if ring >= @firsts.size or member >= @links.size { panic("only a member is removed") }
  @places = proof_only(@places.without(member))
  Link { previous, next } = @links[member]
  @links[previous].next = next
  @links[next].previous = previous
  if @firsts[ring] == member {
    @firsts[ring] = if next == member { none } else { next }
  }
}

// The claims are written in terms of these definitions, which are never compiled.

pub spec fn Rings.place(self, member: u32) -> Place? { @places.get(member) }

// Both are in the same ring, and `member` has been there longer.
pub spec fn Rings.is_ahead(self, member: u32, other: u32) -> Bool {
  @place(member) is some(earlier)
    and @place(other) is some(later)
    and earlier.ring == later.ring
    and earlier.since < later.since
}

pub spec fn Rings.is_all_before(self, now: Int) -> Bool {
  every member: u32 {
    if @place(member) is some(place) { place.since < now }
  }
}

// The member has this place, and every other has the one that it had.
pub spec fn sets_only_place(member: u32, to: Place?, before: Rings, after: Rings) -> Bool {
  after.place(member) == to
    and every other: u32 { other == member or after.place(other) == before.place(other) }
}
