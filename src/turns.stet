// Decides whose request each supervisor gets next. Clients take turns, and each client's processes
// go in the order that they were added. Every operation takes constant time, amortized.
//
// Supervisors, clients and processes are all known here by small numbers that index lists. Each
// `now` is only for the proofs, which say who goes first by how long they've waited.

import ./rings { Place, Rings, moves_only }

pub type Turns {
  clients_by_supervisor: Rings,
  processes_by_client: Rings,
  pub readonly latest: ProofOnly<Int> = proof_only(0),
}
  // A client is in its supervisor's ring exactly when the client's own ring isn't empty.
  claim every client: u32 { (@client(client) is none) == (@oldest(client) is none) }
  claim @clients_by_supervisor.is_all_before(@latest + 1)
  claim @processes_by_client.is_all_before(@latest + 1)

pub fn Turns.new() -> Turns {
  claim result.latest == 0 and every process: u32 { result.process(process) is none }

  Turns { clients_by_supervisor: Rings.new(), processes_by_client: Rings.new() }
}

// Queues a process. A client that was already waiting keeps its place.
pub fn Turns.add(edit self, supervisor: u32, client: u32, process: u32, now: ProofOnly<Int>) {
  proved require @latest < now and @process(process) is none
  proved require if @client(client) is some(place) { place.ring == supervisor }
  spec place = (old self).client(client) else Place { ring: supervisor, since: now }
  claim @latest == now
  claim moves_process(process, Place { ring: client, since: now }, old self, self)
  claim moves_client(client, place, old self, self)

  if @processes_by_client.first(client) is none {
    @clients_by_supervisor.push(supervisor, client, now)
  }

  @processes_by_client.push(client, process, now)
  @latest = now
}

// Takes a queued process out, wherever it is in the queue.
pub fn Turns.remove(edit self, supervisor: u32, client: u32, process: u32) {
  proved require @process(process)?.ring == client and @client(client)?.ring == supervisor
  claim @latest == old @latest and moves_process(process, none, old self, self)
  claim moves_client(client, none, old self, self)
    or moves_client(client, (old self).client(client), old self, self)

  @processes_by_client.remove(client, process)
  if @processes_by_client.first(client) is none {
    @clients_by_supervisor.remove(supervisor, client)
  }
}

// Takes out the process whose turn it is, and sends its client to the back.
pub fn Turns.next(edit self, supervisor: u32, now: ProofOnly<Int>) -> u32? {
  proved require @latest < now
  claim if result is some(process) {
    @latest == now
      and (old self).process(process) is some(Place { ring: client, .. })
      and (old self).oldest(client) == process
      and (old self).next_client(supervisor) == client
      and moves_process(process, none, old self, self)
      and (moves_client(client, none, old self, self)
        or moves_client(client, Place { ring: supervisor, since: now }, old self, self))
  } else {
    identical(self, old self) and @next_client(supervisor) is none
  }

  client = try @clients_by_supervisor.first(supervisor)
  process = @processes_by_client.first(client) else panic("a client in a ring has a queued process")
  @clients_by_supervisor.rotate(supervisor, now)
  @latest = now
  @remove(supervisor, client, process)
  process
}

// The claims are written in terms of these definitions, which are never compiled.

// A queued process's client, and when it was added.
pub spec fn Turns.process(self, process: u32) -> Place? { @processes_by_client.place(process) }

// A waiting client's supervisor, and when it began to wait or was last served.
pub spec fn Turns.client(self, client: u32) -> Place? { @clients_by_supervisor.place(client) }

pub spec fn Turns.oldest(self, client: u32) -> u32? { @processes_by_client.first(client) }

pub spec fn Turns.next_client(self, supervisor: u32) -> u32? {
  @clients_by_supervisor.first(supervisor)
}

spec fn moves_process(process: u32, to: Place?, before: Turns, after: Turns) -> Bool {
  moves_only(process, to, before.processes_by_client, after.processes_by_client)
}

spec fn moves_client(client: u32, to: Place?, before: Turns, after: Turns) -> Bool {
  moves_only(client, to, before.clients_by_supervisor, after.clients_by_supervisor)
}
