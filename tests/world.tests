// A kernel with one supervisor, one client and one process, for the other tests to start from.

import syscall_proxy {
  ClientId, Event, Filter, History, Kernel, Limits, Pid, RequestId, SupervisorId, Time, WorkLimit,
}

pub const open = 2

pub data World { kernel: Kernel, supervisor: SupervisorId, client: ClientId, pid: Pid }

pub fn filter() -> Filter {
  var selected = Filter.new()
  selected.select(open, [:string, :value])
  selected
}

pub fn World.new(limits: Limits = Limits {}) -> World {
  var kernel = Kernel.new(limits)
  supervisor = kernel.add_supervisor()
  client = kernel.add_client(supervisor, filter())
  pid = kernel.spawn(client)
  World { kernel, supervisor, client, pid }
}

// Parks a process in a call of open.
pub fn World.park(edit self, pid: Pid, path: Str = "/a", deadline: Time? = none) -> RequestId {
  admission = @kernel.call(pid, open, [0; 6], "{path}\0", deadline)
  :parked(id) = admission else panic("the call should be parked")
  id
}

// Has the supervisor receive its next request.
pub fn World.receive(edit self) -> RequestId? { @kernel.receive(@supervisor)?.id }

// Has the supervisor receive several times, and lists whose requests it got.
pub fn World.receive_pids(edit self, count: Int) -> List<Pid?> { @receives(@supervisor, count) }

// The same, for any supervisor.
pub fn World.receives(edit self, supervisor: SupervisorId, count: Int) -> List<Pid?> {
  List.filled_by(count, _ => @kernel.receive(supervisor)?.id.pid)
}

// Adds a client, and starts some processes of it.
pub fn World.add_plug_in(
  edit self,
  count: Int,
  is_patient: Bool = false,
  limit: WorkLimit? = none,
) -> List<Pid> {
  client = @kernel.add_client(@supervisor, filter(), is_patient, limit)
  List.filled_by(count, _ => @kernel.spawn(client))
}

pub fn events(history: History) -> List<Event> { history.entries().map(entry => entry.event) }
