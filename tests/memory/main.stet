// Passes a large load through supervisors that all stay alive, 199 times, and checks that the peak
// memory is at most twice what it was after once. A peak never falls, so each load needs a run of
// its own.
import syscall_proxy { ClientId, Filter, Kernel, Pid, RequestId, SupervisorId }
import unix { Process }

const open = 2
const load_size = 20_000

data Host { kernel: Kernel, supervisor: SupervisorId, filter: Filter }

fn Host.new() -> Host {
  var kernel = Kernel.new(), filter = Filter.new()
  filter.select(open, [:string])
  supervisor = kernel.add_supervisor()
  Host { kernel, supervisor, filter }
}

fn Host.park(edit self, pid: Pid) {
  :parked(_) = @kernel.call(pid, open, [0; 6], "/a\0") else panic("a call is parked")
}

fn Host.interrupt(edit self, pid: Pid) {
  _ = @kernel.signal(pid)
  _ = @kernel.resume(pid)
}

// A call that takes its place back is kept in another table than a new one is.
fn Host.restart(edit self, pid: Pid) {
  @interrupt(pid)
  @park(pid)
}

// Gives the supervisor a client that stays, so that its tables are never quite empty.
fn Host.add_resident(edit self) {
  pid = @kernel.spawn(@kernel.add_client(@supervisor, @filter))
  @park(pid)
  @restart(pid)
}

fn Host.receive(edit self) -> RequestId {
  (@kernel.receive(@supervisor) else panic("a request is queued")).id
}

fn Host.move_to_new_supervisor(edit self, clients: [ClientId]) {
  @supervisor = @kernel.add_supervisor()
  for client in clients { @kernel.move_client(client, @supervisor) }
}

fn peak_memory() -> Int {
  :ok(_, _, bytes) = Process.resource_usage() else panic("the peak memory can be read")
  bytes
}

fn check_rounds<E>(round: fn() fails E) fails E {
  round()
  early = peak_memory()
  for _ in 1..199 { round() }
  late = peak_memory()
  Console.print("{early / 1_000_000} MB after the first round, and {late / 1_000_000} MB after all")
  if late > 2 * early {
    panic("broken: memory follows what the supervisors have now")
  }
}

fn one_queue() {
  var host = Host.new()
  client = host.kernel.add_client(host.supervisor, host.filter)
  pids = List.filled_by(100_000, _ => host.kernel.spawn(client))
  for pid in pids { host.park(pid) }
  check_rounds(() => host.move_to_new_supervisor([client]))
  for pid in pids {
    if host.receive().pid != pid { panic("broken: requests are received in order") }
  }
}

// What becomes of the load's calls under each supervisor, before its clients move on.
type Fate = queued | restarted | served | exited

fn passing_load(fate: Fate, client_count: Int) {
  var host = Host.new()
  clients: List<ClientId> = List.filled_by(
    client_count,
    _ => host.kernel.add_client(host.supervisor, host.filter, limit: load_size),
  )

  pids = List.filled_by(load_size, at => host.kernel.spawn(clients[at % client_count]))
  if fate is :queued | :restarted {
    for pid in pids { host.park(pid) }
  }

  check_rounds(() => {
    host.move_to_new_supervisor(clients)
    match fate {
      :queued => host.add_resident()
      :restarted => {
        for pid in pids { host.restart(pid) }
        host.add_resident()
      }
      :served => {
        for pid in pids { host.park(pid) }
        for id in List.filled_by(load_size, _ => host.receive()) {
          host.kernel.reply(host.supervisor, id, :proceed)
          _ = host.kernel.resume(id.pid)
        }

        host.add_resident()
      }
      :exited => {
        host.add_resident()
        visitors = List.filled_by(load_size, at => host.kernel.spawn(clients[at % client_count]))
        for pid in visitors { host.park(pid) }
        for pid in visitors { _ = host.kernel.exit(pid) }
      }
    }
  })
}

// In each round, a new client leaves a request in the hands of many supervisors. All but one reply.
fn passing_hands() {
  var host = Host.new()
  supervisors = List.filled_by(load_size, _ => host.kernel.add_supervisor())
  check_rounds(() => {
    client = host.kernel.add_client(host.supervisor, host.filter, limit: 1)
    pid = host.kernel.spawn(client)
    var held = List<RequestId>()
    for supervisor in supervisors {
      host.kernel.move_client(client, supervisor)
      host.supervisor = supervisor
      host.park(pid)
      held.push(host.receive())
      host.interrupt(pid)
    }

    for at in 1..held.size {
      host.kernel.reply(supervisors[at], held[at], :proceed) catch :too_late { continue }
    }
  })
}

fn main() {
  match Env.args() {
    ["one_queue"] => one_queue()
    ["hands"] => passing_hands()
    [name, count] => passing_load(
      Fate.from_name(name) else panic("that's no fate"),
      count.to_int() else panic("that's no count of clients"),
    )
    else => panic("test/memory.sh lists the loads")
  }
}
