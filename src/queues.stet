// Queues whose members can step away, and come back to the places that they had.
//
// A place is the time when it was given. A member that gets a new one goes to the back of a ring,
// in constant time. One that comes back goes in a heap, in logarithmic time. One that's away is in
// neither, so it costs nothing to pass it over.

import ./heaps { Heaps }
import ./rings { Rings }

type Spot = ring | heap | away

type Ticket { since: Int, spot: Spot }

pub type Queues { tickets: List<Ticket?> = [], rings: Rings, heaps: Heaps }
  // A member's ticket says where it is.
  claim every member: u32 {
    @rings.place(member)?.since == @since_in(:ring, member)
      and @heaps.membership(member)?.key == @since_in(:heap, member)
  }
  // Whoever is in a queue has a place.
  claim every member: u32 { @queue(member) is none or @place(member) is not none }
  // There are no ties.
  claim every member: u32 {
    every other: u32 {
      if @place(member) is some(since) and @place(other) == since { member == other }
    }
  }

pub fn Queues.new() -> Queues {
  claim every member: u32 {
    result.place(member) is none and result.queue(member) is none
  }

  Queues { rings: Rings.new(), heaps: Heaps.new() }
}

// Returns the earliest-placed member that isn't away.
pub inline fn Queues.first(self, queue: u32) -> u32? {
  claim if result is some(first) { @queue(first) == queue }
  claim every member: u32 {
    if @queue(member) == queue {
      result is some(first) and (first == member or @is_ahead(first, member))
    }
  }

  returned = @heaps.first(queue) else return @rings.first(queue)
  stayed = @rings.first(queue) else return returned
  if @since(returned) < @since(stayed) { returned } else { stayed }
}

// Lists the members that aren't away, in no particular order.
pub fn Queues.members(self, queue: u32) -> List<u32> {
  claim every member: u32 { result.has(member) == (@queue(member) == queue) }

  @rings.members(queue) + @heaps.members(queue)
}

// Puts a member back in its place, or gives it the last one if it has none.
pub inline fn Queues.enter(edit self, queue: u32, member: u32, now: Int) {
  proved require @queue(member) is none and @is_all_before(now)
  claim @queue(member) == queue and @place(member) == ((old self).place(member) else now)
  claim keeps_other_members(member, old self, self)

  if member >= @tickets.size { @tickets.grow_to(Int(member) + 1, none) }
  if @tickets[member] is not none {
    @come_back(queue, member)
  } else {
    @tickets[member] = Ticket { since: now, spot: :ring }
    @rings.push(queue, member, proof_only(now))
  }
}

// Puts a member that's away back in its place.
pub inline fn Queues.come_back(edit self, queue: u32, member: u32) {
  proved require @queue(member) is none and @place(member) is not none
  claim @queue(member) == queue and @place(member) == (old self).place(member)
  claim keeps_other_members(member, old self, self)

  edit ticket = @tickets[member] else panic("a member that comes back has a place")
  ticket.spot = :heap
  @heaps.push(queue, member, ticket.since)
}

// Takes a member out of its queue, and keeps its place.
pub inline fn Queues.step_away(edit self, queue: u32, member: u32) {
  proved require @queue(member) == queue
  claim @queue(member) is none and @place(member) == (old self).place(member)
  claim keeps_other_members(member, old self, self)

  edit ticket = @tickets[member] else panic("a member of a queue has a place")
  if ticket.spot is :ring { @rings.remove(queue, member) } else { @heaps.remove(queue, member) }
  ticket.spot = :away
}

// Gives up the place of a member that's away, if it has one.
pub fn Queues.forget(edit self, member: u32) {
  proved require @queue(member) is none
  claim @queue(member) is none and @place(member) is none
  claim keeps_other_members(member, old self, self)

  if member < @tickets.size { @tickets[member] = none }
}

fn Queues.since(self, member: u32) -> Int {
  proved require @place(member) is not none

  @tickets[member]?.since else panic("a member of a queue has a place")
}

// The claims are written in terms of these definitions, which are never compiled.

// A member's place, whether or not it's away.
pub spec fn Queues.place(self, member: u32) -> Int? { (try @tickets.get(member))?.since }

// The queue that a member is in, or none if it's away or has no place.
pub spec fn Queues.queue(self, member: u32) -> u32? {
  @rings.place(member)?.ring else @heaps.membership(member)?.heap
}

pub spec fn Queues.is_ahead(self, member: u32, other: u32) -> Bool {
  @place(member) is some(earlier) and @place(other) is some(later) and earlier < later
}

pub spec fn Queues.is_all_before(self, now: Int) -> Bool {
  every member: u32 {
    if @place(member) is some(since) { since < now }
  }
}

// Every other member has the same place, and is in the same queue or still away.
pub spec fn keeps_other_members(member: u32, before: Queues, after: Queues) -> Bool {
  every other: u32 {
    other == member
      or (after.place(other) == before.place(other) and after.queue(other) == before.queue(other))
  }
}

spec fn Queues.since_in(self, spot: Spot, member: u32) -> Int? {
  ticket = try (try @tickets.get(member))
  if ticket.spot == spot { ticket.since } else { none }
}
