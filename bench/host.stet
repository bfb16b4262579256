// A host that puts a kernel under a large load, and checks its answers. The benchmark and the
// memory check in tests/memory/ both drive it.
import syscall_proxy {
  Answer, ClientId, Filter, Kernel, Pid, RequestId, SupervisorId, Time, WorkLimit,
}

const open = 2

// `clients` and `pids` have only those that the host started with.
pub data Host {
  kernel: Kernel,
  filter: Filter,
  supervisor: SupervisorId,
  clients: List<ClientId>,
  pids: List<Pid>,
}

// Deals the processes out to the clients, so that taking turns visits them in order.
pub fn Host.new(client_count: Int, process_count: Int, limit: WorkLimit? = none) -> Host {
  var kernel = Kernel.new(), filter = Filter.new()
  filter.select(open, [:string, :value, :value])
  supervisor = kernel.add_supervisor()
  clients: List<ClientId> =
    List.filled_by(client_count, _ => kernel.add_client(supervisor, filter, limit: limit))
  pids = List.filled_by(process_count, at => kernel.spawn(clients[at % client_count]))
  Host { kernel, filter, supervisor, clients, pids }
}

pub fn Host.park(edit self, pid: Pid, memory: [u8], deadline: Time? = none) {
  verify(@kernel.call(pid, open, [0; 6], memory, deadline) is :parked(_), "a call is parked")
}

pub fn Host.park_all(edit self, memory: [u8]) {
  for at in 0..@pids.size { @park(@pids[at], memory) }
}

// Receives the next request, which has to be this process's.
pub fn Host.receive(edit self, pid: Pid) -> RequestId {
  request = @kernel.receive(@supervisor) else panic("a request is queued")
  verify(request.id.pid == pid, "clients take turns")
  request.id
}

pub fn Host.serve(edit self, pid: Pid, answer: Answer) {
  id = @receive(pid)
  @kernel.reply(@supervisor, id, answer)
  verify(@kernel.resume(pid) is not none, "an answered caller resumes")
}

pub fn Host.interrupt(edit self, pid: Pid) {
  verify(@kernel.signal(pid), "a pending call is interrupted")
  _ = @kernel.resume(pid)
}

// Receives a request and lets a signal end it, so that only a late reply can free it.
pub fn Host.abandon(edit self, pid: Pid) -> RequestId {
  id = @receive(pid)
  @interrupt(pid)
  id
}

pub fn Host.reply_late(edit self, id: RequestId) {
  @kernel.reply(@supervisor, id, :proceed) catch :too_late { return }
  panic("broken: a late reply is rejected")
}

// Moves every client to a new supervisor, and returns the old one.
pub fn Host.move_all(edit self) -> SupervisorId {
  left = replace(edit @supervisor, @kernel.add_supervisor())
  for client in @clients { @kernel.move_client(client, @supervisor) }
  left
}

pub fn verify(holds: Bool, rule: Str) {
  if not holds { panic("broken: {rule}") }
}
