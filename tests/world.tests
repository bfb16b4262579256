// A kernel with one supervisor, one client and one process, for the other tests to start from.

import syscall_proxy {
  ClientId, Event, File, Filter, History, Kernel, Limits, Outcome, Pid, RequestId, SupervisorId,
  Time, WorkLimit,
}

pub const open = 2

pub data World { kernel: Kernel, supervisor: SupervisorId, client: ClientId, pid: Pid }

pub fn filter() -> Filter {
  var selected = Filter.new()
  selected.select(open, [:string, :value])
  selected
}

pub fn World.new(limits: Limits = Limits {}) -> World {
  var kernel = Kernel.new(limits)
  supervisor = kernel.add_supervisor()
  client = kernel.add_client(supervisor, filter())
  pid = kernel.spawn(client)
  World { kernel, supervisor, client, pid }
}

// Parks a process in a call of open.
pub fn World.park(edit self, pid: Pid, path: Str = "/a", deadline: Time? = none) -> RequestId {
  admission = @kernel.call(pid, open, [0; 6], "{path}\0", deadline)
  :parked(id) = admission else panic("the call should be parked")
  id
}

// Parks each process in turn.
pub fn World.park_all(edit self, pids: [Pid], deadline: Time? = none) -> ignorable List<RequestId> {
  pids.map(pid => @park(pid, deadline: deadline))
}

// Signals a process whose call is pending, and resumes it.
pub fn World.interrupt(edit self, pid: Pid) {
  expect @kernel.signal(pid)
  expect @kernel.resume(pid)?.outcome == :interrupted
}

// Has a supervisor receive its next request. By default, that's the world's own supervisor.
pub fn World.receive(edit self, by: SupervisorId? = none) -> RequestId? {
  @kernel.receive(by else @supervisor)?.id
}

// Receives several times, and lists whose requests were received.
pub fn World.receive_pids(edit self, count: Int, by: SupervisorId? = none) -> List<Pid?> {
  List.filled_by(count, _ => @receive(by)?.pid)
}

// Parks a process, and expects its request to be the next that the supervisor receives.
pub fn World.park_and_receive(
  edit self,
  pid: Pid,
  path: Str = "/a",
  deadline: Time? = none,
) -> RequestId {
  id = @park(pid, path, deadline)
  expect @receive() == id
  id
}

// Takes a call all the way through, and has the supervisor give a file.
pub fn World.open_file(edit self, pid: Pid, file: File) -> Outcome? {
  id = @park_and_receive(pid)
  @kernel.reply(@supervisor, id, :give(file))
  @kernel.resume(pid)?.outcome
}

// Adds a client, and starts some processes of it.
pub fn World.add_plug_in(
  edit self,
  count: Int,
  is_patient: Bool = false,
  limit: WorkLimit? = none,
) -> List<Pid> {
  client = @kernel.add_client(@supervisor, filter(), is_patient, limit)
  List.filled_by(count, _ => @kernel.spawn(client))
}

pub fn events(history: History) -> List<Event> { history.entries().map(entry => entry.event) }
