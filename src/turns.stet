// Decides whose request each supervisor gets next. Clients take turns, and each client's processes
// go in the order that they were added. Every operation takes constant time, amortized.
//
// Supervisors, clients and processes are all known here by small numbers that index lists.

// A client is in its supervisor's ring exactly when the client's own ring isn't empty.
pub type Turns { clients_by_supervisor: Rings = Rings {}, processes_by_client: Rings = Rings {} }

pub fn Turns.new() -> Turns { Turns {} }

// Queues a process, which mustn't be queued already.
pub fn Turns.add(edit self, supervisor: u32, client: u32, process: u32) {
  if @processes_by_client.first(client) is none { @clients_by_supervisor.push(supervisor, client) }
  @processes_by_client.push(client, process)
}

// Takes a queued process out, wherever it is in the queue.
pub fn Turns.remove(edit self, supervisor: u32, client: u32, process: u32) {
  @processes_by_client.remove(client, process)
  if @processes_by_client.first(client) is none {
    @clients_by_supervisor.remove(supervisor, client)
  }
}

// Takes out the process whose turn it is, and sends its client to the back.
pub fn Turns.next(edit self, supervisor: u32) -> u32? {
  client = try @clients_by_supervisor.first(supervisor)
  process = @processes_by_client.first(client) else panic("a client in a ring has a queued process")
  @clients_by_supervisor.rotate(supervisor)
  @remove(supervisor, client, process)
  process
}

type Link { previous: u32, next: u32 }

// Circular, doubly linked lists. They share their links, as a member is in at most one of them.
type Rings { firsts: List<u32?> = [], links: List<Link> = [] }
  claim every first in @firsts {
    if first is some(member) { member < @links.size }
  }
  claim every link in @links { link.previous < @links.size and link.next < @links.size }

fn Rings.first(self, ring: u32) -> u32? { try @firsts.get(ring) }

fn Rings.push(edit self, ring: u32, member: u32) {
  if ring >= @firsts.size { @firsts.grow_to(Int(ring) + 1, none) }
  if member >= @links.size {
    @links.grow_to(Int(member) + 1, Link { previous: 0, next: 0 })
  }

  first = @firsts[ring] else {
    @firsts[ring] = member
    @links[member] = Link { previous: member, next: member }
    return
  }

  last = @links[first].previous
  @links[member] = Link { previous: last, next: first }
  @links[last].next = member
  @links[first].previous = member
}

fn Rings.remove(edit self, ring: u32, member: u32) {
  if ring >= @firsts.size or member >= @links.size { panic("only a member is removed") }
  Link { previous, next } = @links[member]
  @links[previous].next = next
  @links[next].previous = previous
  if @firsts[ring] == member {
    @firsts[ring] = if next == member { none } else { next }
  }
}

// Makes the first member the last.
fn Rings.rotate(edit self, ring: u32) {
  if @first(ring) is some(first) { @firsts[ring] = @links[first].next }
}
