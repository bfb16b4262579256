// Passes a large load through 200 supervisors that all stay alive, and checks that the peak memory
// is at most twice what it was after two. A peak never falls, so each load needs a run of its own.
import syscall_proxy { ClientId, Filter, Kernel, Pid, RequestId, SupervisorId }
import unix { Process }

const open = 2

data Host { kernel: Kernel, supervisor: SupervisorId, filter: Filter }

fn Host.new() -> Host {
  var kernel = Kernel.new(), filter = Filter.new()
  filter.select(open, [:string])
  supervisor = kernel.add_supervisor()
  Host { kernel, supervisor, filter }
}

fn Host.park(edit self, pid: Pid) {
  :parked(_) = @kernel.call(pid, open, [0; 6], "/a\0") else panic("a call is parked")
}

fn Host.receive(edit self) -> RequestId {
  (@kernel.receive(@supervisor) else panic("a request is queued")).id
}

fn Host.move_to_new_supervisor(edit self, clients: [ClientId]) {
  @supervisor = @kernel.add_supervisor()
  for client in clients { @kernel.move_client(client, @supervisor) }
}

fn peak_memory() -> Int {
  :ok(_, _, bytes) = Process.resource_usage() else panic("the peak memory can be read")
  bytes
}

// Each round gives the load to one more supervisor, after the one that it starts with.
fn check_rounds<E>(round: fn() fails E) fails E {
  round()
  early = peak_memory()
  for _ in 1..199 { round() }
  late = peak_memory()
  Console.print("{early / 1_000_000} MB after the first round, and {late / 1_000_000} MB after all")
  if late > 2 * early {
    panic("broken: memory follows what the supervisors have now")
  }
}

fn one_queue() {
  var host = Host.new()
  client = host.kernel.add_client(host.supervisor, host.filter)
  pids = List.filled_by(100_000, _ => host.kernel.spawn(client))
  for pid in pids { host.park(pid) }
  check_rounds(() => host.move_to_new_supervisor([client]))
  for pid in pids {
    if host.receive().pid != pid { panic("broken: requests are received in order") }
  }
}

fn main() { one_queue() }
