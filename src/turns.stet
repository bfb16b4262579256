// Decides whose request each supervisor gets next. Clients take turns, and so do each client's
// processes. Each keeps its place until it's served or forgotten, even with nothing queued.
// A client that's marked as full is passed over, but it still gets and keeps places.
//
// Supervisors, clients and processes are all known here by small numbers that index lists.

import ./queues { Queues, keeps_other_members }

pub type Turns {
  pub readonly clients: Queues,    // A queue for each supervisor.
  pub readonly processes: Queues,  // A queue for each client.
  full: List<Bool> = [],
  pub readonly latest: ProofOnly<Int> = proof_only(0),
}
  // A client is in its supervisor's queue unless it's full, or its own queue is empty.
  claim every client: u32 {
    (@clients.queue(client) is none) == (@is_full(client) or @processes.first(client) is none)
  }
  // A client with a process queued has a place, even while it's full.
  claim every client: u32 {
    @processes.first(client) is none or @clients.place(client) is not none
  }
  claim @clients.is_all_before(@latest + 1) and @processes.is_all_before(@latest + 1)

pub fn Turns.new() -> Turns {
  claim result.latest == 0 and every member: u32 {
    result.clients.place(member) is none
      and result.processes.place(member) is none
      and not result.is_full(member)
  }

  Turns { clients: Queues.new(), processes: Queues.new() }
}

pub fn Turns.is_full(self, client: u32) -> Bool { @full.get(client) == true }

// Queues a process. It and its client each get the last place, unless they have one already.
pub fn Turns.add(edit self, supervisor: u32, client: u32, process: u32, now: Int) {
  proved require @latest < now and @processes.queue(process) is none
  proved require (@clients.queue(client) else supervisor) == supervisor
  claim @latest == now and keeps_others(client, process, old self, self)
  claim @is_under(supervisor, client) and @processes.queue(process) == client
  claim @clients.place(client) == ((old @clients).place(client) else now)
  claim @processes.place(process) == ((old @processes).place(process) else now)

  is_full = @is_full(client)
  if @processes.first(client) is none {
    @clients.enter(supervisor, client, now)
    if is_full { @clients.step_away(supervisor, client) }
  }

  @processes.enter(client, process, now)
  @latest = proof_only(now)
}

// Takes a queued process out, wherever it is in the queue. Nobody loses a place.
pub fn Turns.withdraw(edit self, supervisor: u32, client: u32, process: u32) {
  proved require @processes.queue(process) == client and @is_under(supervisor, client)
  claim @latest == old @latest and keeps_others(client, process, old self, self)
  claim @processes.queue(process) is none and (@clients.queue(client) else supervisor) == supervisor
  claim has_same_places(old self, self)

  is_full = @is_full(client)
  @processes.step_away(client, process)
  if @processes.first(client) is none and not is_full { @clients.step_away(supervisor, client) }
}

// Takes out the process whose turn it is. It and its client give up their places, and the client
// gets the last one if it has another process queued.
pub fn Turns.next(edit self, supervisor: u32, now: Int) -> u32? {
  proved require @latest < now
  claim if result is some(process) {
    (old @clients).first(supervisor) is some(client)
      and (old @processes).first(client) == process
      and @latest == now
      and keeps_others(client, process, old self, self)
      and @processes.place(process) is none
      and if @processes.first(client) is none {
        @clients.place(client) is none
      } else {
        @clients.place(client) == now and @clients.queue(client) == supervisor
      }
  } else {
    identical(self, old self) and @clients.first(supervisor) is none
  }

  client = try @clients.first(supervisor)
  process = @processes.first(client) else panic("a client in a queue has a queued process")
  @processes.step_away(client, process)
  @processes.forget(process)
  @clients.step_away(supervisor, client)
  @clients.forget(client)
  if @processes.first(client) is not none { @clients.enter(supervisor, client, now) }
  @latest = proof_only(now)
  process
}

// Has `next` pass a client over from now on. Nobody loses a place.
pub fn Turns.mark_full(edit self, supervisor: u32, client: u32) {
  proved require not @is_full(client) and (@clients.queue(client) else supervisor) == supervisor
  claim @is_full(client) and changes_full_only(client, old self, self)

  if @processes.first(client) is not none { @clients.step_away(supervisor, client) }
  if client >= @full.size { @full.grow_to(Int(client) + 1, false) }
  @full[client] = true
}

// Lets a client be served again, from the place that it has.
pub fn Turns.clear_full(edit self, supervisor: u32, client: u32) {
  proved require @is_full(client)
  claim not @is_full(client) and changes_full_only(client, old self, self)
  claim (@clients.queue(client) else supervisor) == supervisor

  if @processes.first(client) is not none { @clients.come_back(supervisor, client) }
  @full[client] = false
}

// Has a client give up its place under one supervisor. It gets the last one under another if it has
// a process queued, and is no longer full. Its processes keep their places.
pub fn Turns.move_client(edit self, from: u32, to: u32, client: u32, now: Int) {
  proved require @latest < now and (@clients.queue(client) else from) == from
  claim @latest == now and identical(@processes, old @processes)
  claim keeps_other_members(client, old @clients, @clients)
    and clears_full_only(client, old self, self)
  claim if @processes.first(client) is none {
    @clients.place(client) is none
  } else {
    @clients.place(client) == now and @clients.queue(client) == to
  }

  is_full = @is_full(client)
  has_queued = @processes.first(client) is not none
  if has_queued and not is_full { @clients.step_away(from, client) }
  @clients.forget(client)
  if has_queued { @clients.enter(to, client, now) }
  if is_full { @full[client] = false }
  @latest = proof_only(now)
}

// Gives up the place of a process that isn't queued, so that its number can be reused.
pub fn Turns.forget_process(edit self, process: u32) {
  proved require @processes.queue(process) is none
  claim @processes.place(process) is none
    and keeps_other_members(process, old @processes, @processes)
  claim @latest == old @latest and identical(@clients, old @clients)
  claim has_same_full_clients(old self, self)

  @processes.forget(process)
}

// Gives up the place of a client that has nothing queued, so that its number can be reused.
pub fn Turns.forget_client(edit self, client: u32) {
  proved require @processes.first(client) is none
  claim @clients.place(client) is none and keeps_other_members(client, old @clients, @clients)
  claim @latest == old @latest and identical(@processes, old @processes)
  claim clears_full_only(client, old self, self)

  @clients.forget(client)
  if @is_full(client) { @full[client] = false }
}

// The claims are written in terms of these definitions, which are never compiled.

pub spec fn has_same_places(before: Turns, after: Turns) -> Bool {
  every member: u32 {
    after.clients.place(member) == before.clients.place(member)
      and after.processes.place(member) == before.processes.place(member)
  }
}

pub spec fn has_same_full_clients(before: Turns, after: Turns) -> Bool {
  every client: u32 { after.is_full(client) == before.is_full(client) }
}

// The client is in this supervisor's queue, unless it's full.
pub spec fn Turns.is_under(self, supervisor: u32, client: u32) -> Bool {
  @is_full(client) or @clients.queue(client) == supervisor
}

// Nothing has changed but whether this client is full.
spec fn changes_full_only(client: u32, before: Turns, after: Turns) -> Bool {
  after.latest == before.latest
    and has_same_places(before, after)
    and identical(after.processes, before.processes)
    and keeps_other_members(client, before.clients, after.clients)
    and every other: u32 {
      other == client or after.is_full(other) == before.is_full(other)
    }
}

// This client isn't full, and every other is full exactly if it was.
spec fn clears_full_only(client: u32, before: Turns, after: Turns) -> Bool {
  every other: u32 {
    after.is_full(other) == (other != client and before.is_full(other))
  }
}

// Every other client and process has the same place and queue, and the same clients are full.
spec fn keeps_others(client: u32, process: u32, before: Turns, after: Turns) -> Bool {
  keeps_other_members(client, before.clients, after.clients)
    and keeps_other_members(process, before.processes, after.processes)
    and has_same_full_clients(before, after)
}
