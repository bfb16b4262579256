// Decides whose request each supervisor gets next. Clients take turns, and so do each client's
// processes. Each keeps its place until it's served or forgotten, even with nothing queued.
//
// Supervisors, clients and processes are all known here by small numbers that index lists.

import ./queues { Queues, moves_only }

pub type Turns {
  pub readonly clients: Queues,    // A queue for each supervisor.
  pub readonly processes: Queues,  // A queue for each client.
  pub readonly latest: ProofOnly<Int> = proof_only(0),
}
  // A client is in its supervisor's queue exactly when the client's own queue isn't empty.
  claim every client: u32 {
    (@clients.queue(client) is none) == (@processes.first(client) is none)
  }
  claim @clients.is_all_before(@latest + 1) and @processes.is_all_before(@latest + 1)

pub fn Turns.new() -> Turns {
  claim result.latest == 0 and every member: u32 {
    result.clients.place(member) is none and result.processes.place(member) is none
  }

  Turns { clients: Queues.new(), processes: Queues.new() }
}

// Queues a process. It and its client each get the last place, unless they have one already.
pub fn Turns.add(edit self, supervisor: u32, client: u32, process: u32, now: Int) {
  proved require @latest < now and @processes.queue(process) is none
  proved require (@clients.queue(client) else supervisor) == supervisor
  claim @latest == now and moves(client, process, old self, self)
  claim @clients.queue(client) == supervisor and @processes.queue(process) == client
  claim @clients.place(client) == ((old @clients).place(client) else now)
  claim @processes.place(process) == ((old @processes).place(process) else now)

  if @processes.first(client) is none { @clients.enter(supervisor, client, now) }
  @processes.enter(client, process, now)
  @latest = proof_only(now)
}

// Takes a queued process out, wherever it is in the queue. Nobody loses a place.
pub fn Turns.withdraw(edit self, supervisor: u32, client: u32, process: u32) {
  proved require @processes.queue(process) == client and @clients.queue(client) == supervisor
  claim @latest == old @latest and moves(client, process, old self, self)
  claim @processes.queue(process) is none and (@clients.queue(client) else supervisor) == supervisor
  claim has_same_places(old self, self)

  @processes.step_away(client, process)
  if @processes.first(client) is none { @clients.step_away(supervisor, client) }
}

// Takes out the process whose turn it is. It and its client give up their places, and the client
// gets the last one if it has another process queued.
pub fn Turns.next(edit self, supervisor: u32, now: Int) -> u32? {
  proved require @latest < now
  claim if result is some(process) {
    (old @clients).first(supervisor) is some(client)
      and (old @processes).first(client) == process
      and @latest == now
      and moves(client, process, old self, self)
      and @processes.place(process) is none
      and if @processes.first(client) is none {
        @clients.place(client) is none
      } else {
        @clients.place(client) == now and @clients.queue(client) == supervisor
      }
  } else {
    identical(self, old self) and @clients.first(supervisor) is none
  }

  client = try @clients.first(supervisor)
  process = @processes.first(client) else panic("a client in a queue has a queued process")
  @processes.step_away(client, process)
  @processes.forget(process)
  @clients.step_away(supervisor, client)
  @clients.forget(client)
  if @processes.first(client) is not none { @clients.enter(supervisor, client, now) }
  @latest = proof_only(now)
  process
}

// Gives up the place of a process that isn't queued, so that its number can be reused.
pub fn Turns.forget_process(edit self, process: u32) {
  proved require @processes.queue(process) is none
  claim @processes.place(process) is none and moves_only(process, old @processes, @processes)
  claim @latest == old @latest and identical(@clients, old @clients)

  @processes.forget(process)
}

// Gives up the place of a client that has nothing queued, so that its number can be reused.
pub fn Turns.forget_client(edit self, client: u32) {
  proved require @processes.first(client) is none
  claim @clients.place(client) is none and moves_only(client, old @clients, @clients)
  claim @latest == old @latest and identical(@processes, old @processes)

  @clients.forget(client)
}

// The claims are written in terms of these definitions, which are never compiled.

pub spec fn has_same_places(before: Turns, after: Turns) -> Bool {
  every member: u32 {
    after.clients.place(member) == before.clients.place(member)
      and after.processes.place(member) == before.processes.place(member)
  }
}

// No other client or process has moved.
spec fn moves(client: u32, process: u32, before: Turns, after: Turns) -> Bool {
  moves_only(client, before.clients, after.clients)
    and moves_only(process, before.processes, after.processes)
}
