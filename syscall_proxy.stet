// Suspends selected system calls, and lets a supervisor answer them.
//
// A Kernel is a plain value that never waits. The program that owns it, called the host, keeps the
// processes' memory and schedules them. It tells the kernel what each side does, in any order.

pub module

must only panic explicitly

part src/history, src/rules

import ./src/arguments
import ./src/deadlines as timing { Deadlines }
import ./src/descriptors
import ./src/hands as work { Hands }
import ./src/peaks { Peak }
import ./src/slots { Slots, out_of_slots }
import ./src/turns { Turns, has_same_pauses, has_same_places }

pub type Arguments = arguments.Arguments
pub type CopyError = arguments.CopyError
pub type Descriptor = descriptors.Descriptor
pub type File = descriptors.File
pub type Kind = arguments.Kind
pub type Pointer = arguments.Pointer
pub type Position = arguments.Position
pub type Registers = arguments.Registers
pub type Signature = arguments.Signature
pub type Time = timing.Time
pub type WorkLimit = work.WorkLimit

pub type CallNumber = u32

// The calls that go to a supervisor. Copies share their memory, so many clients can use one
// cheaply.
pub type Filter { signatures: Frozen<Map<CallNumber, Signature>> }

pub fn Filter.new() -> Filter {
  claim every number: CallNumber { result.signatures.get(number) is none }

  Filter { signatures: Frozen.of(Map()) }
}

// Selects a call, and says what its arguments are. This replaces any earlier signature for it.
pub fn Filter.select(edit self, number: CallNumber, signature: Signature) {
  claim @signatures.get(number) == signature
  claim every other: CallNumber {
    other == number or @signatures.get(other) == (old @signatures).get(other)
  }

  @signatures.edit_value(signatures => { signatures[number] = signature })
}

// A process number. It's given to another process once its own has exited.
pub type Pid = distinct u32

// These ids are never reused. Use one only with the kernel that it came from.
pub type SupervisorId { slot: u32, added_at: Tick }
pub type ClientId { slot: u32, added_at: Tick }

pub SupervisorId is Equal
pub ClientId is Equal

pub data Limits {
  // The most that's copied for one request. The default has room for two of Linux's longest paths.
  max_request_bytes: u32 = 8192,

  // Lower descriptors are left to the host, for the standard streams and whatever else it opens.
  first_descriptor: u32 = 3,

  // Every descriptor is below this, as with RLIMIT_NOFILE. The default allows all that fit a C int.
  descriptor_limit: u32 = 1 << 31,
}

// What became of a call when it was made. Only `parked` makes a request.
pub type Admission =
  | not_selected  // The host runs the call as usual.
  | parked(RequestId)
  | bad_arguments(CopyError)
  | no_supervisor  // The call is selected, and fails because its supervisor has been lost.

pub type Answer =
  | refuse(Errno)
  | give(File)  // The caller gets a new descriptor for the file.
  | proceed     // The call continues, on the copied arguments.

pub data Resumed { outcome: Outcome, history: History }

// What a process leaves behind: the file of each open descriptor, and the call that it was parked
// in. A file that was given more than once may still be in use.
pub data Exited { files: List<File>, history: History? }

// Why an answer was rejected. It says only that this reply gave nothing, and a repeat of an
// accepted reply is `too_late` too. So close a file that was offered only if no accepted reply has
// given it. After `no_free_descriptor`, the request still needs an answer.
pub type ReplyError = too_late | not_received | no_free_descriptor

ReplyError is Shown {
  fn text(self) -> Text {
    match self {
      :too_late => "the request is no longer waiting for an answer"
      :not_received => "this supervisor hasn't received the request"
      :no_free_descriptor => "the caller has no free descriptor below descriptor_limit"
    }
  }
}

// The host asked for something that doesn't fit the kernel's state. Nothing has changed.
pub type HostError =
  | no_such_supervisor
  | no_such_client
  | no_such_process
  | has_processes
  | parked
  | not_parked

HostError is Shown {
  fn text(self) -> Text {
    match self {
      :no_such_supervisor => "there's no such supervisor"
      :no_such_client => "there's no such client"
      :no_such_process => "there's no such process"
      :has_processes => "the client still has processes"
      :parked => "the process is parked in a call"
      :not_parked => "the process isn't parked in a call"
    }
  }
}

// `processes` has all those that name this supervisor, and not only the parked ones, so that a call
// doesn't usually have to touch it.
type Supervisor { added_at: Tick, processes: Set<Pid> = Set(), peak: Peak = Peak.new() }

fn Supervisor.add(edit self, pid: Pid) {
  @processes.add(pid)
  @peak.raise_to(@processes.size)
}

fn Supervisor.remove(edit self, pid: Pid) {
  @processes.swap_remove(pid)
  if @peak.needs_shrinking(@processes.size) { @processes.shrink_to_fit() }
}

fn find_supervisor(supervisors: Slots<Supervisor>, id: SupervisorId) -> edit Supervisor? {
  edit supervisor = try supervisors.get(id.slot)
  if supervisor.added_at == id.added_at { supervisor } else { none }
}

type Client {
  added_at: Tick,
  supervisor: SupervisorId,
  filter: Filter,
  is_patient: Bool,
  process_count: Size = 0,

  // Only a client with a limit has these, so no other's ended requests are remembered.
  hands: Box<Hands<SupervisorId, RequestId>>?,

  // The processes that process_count counts.
  counted: ProofOnly<SpecSet<u32>> = proof_only(SpecSet<u32>()),
}

fn Client.is_full(self) -> Bool { @hands is some(hands) and hands.is_full() }

// Notes that the supervisor has received a request, which may fill the client.
inline fn Client.take_in_hand(edit self, edit turns: Turns, id: RequestId) {
  edit hands = @hands else return
  hands.add(id)
  if hands.is_full() { turns.pause(@supervisor.slot, id.client_slot) }
}

// Frees a request that a supervisor is done with, if it had it in hand.
inline fn Client.free(
  edit self,
  edit turns: Turns,
  supervisor: SupervisorId,
  id: RequestId,
  now: Tick,
) {
  edit hands = @hands else return
  was_full = hands.is_full()
  hands.remove(supervisor, id)
  if was_full and not hands.is_full() { turns.unpause(@supervisor.slot, id.client_slot, now + 1) }
}

// A request is kept in its process, so that it can't outlive it.
type Process {
  client: ClientId,

  // The one that has its call. When its client moves, a process with a request queued goes with it.
  // Any other follows at its next call, so a request that has been received stays where it is.
  supervisor: SupervisorId,
  table: descriptors.Table,
  call: History? = none,
}

fn Process.move_to(edit self, edit supervisors: Slots<Supervisor>, pid: Pid, to: SupervisorId) {
  claim has_same_ids(old supervisors, supervisors)

  if edit find_supervisor(edit supervisors, @supervisor) is some(left) { left.remove(pid) }
  if edit find_supervisor(edit supervisors, to) is some(joined) { joined.add(pid) }
  @supervisor = to
}

fn Process.is_waiting(self) -> Bool { @call is some(call) and call.decision is none }

fn Process.is_queued(self) -> Bool { @call is some(call) and call.is_queued() }

// The deadline of the call that the process is waiting in.
fn Process.deadline(self) -> Time? {
  if @call is some(call) and call.decision is none { call.request.deadline } else { none }
}

// Takes the process's call out of the turns and the deadlines, if it's in them.
fn Process.stop_waiting(self, edit turns: Turns, edit deadlines: Deadlines) {
  proved require @is_in(turns) and @is_timed_by(deadlines)

  call = @call else return
  slot = u32(call.request.id.pid)
  if call.is_queued() { turns.withdraw(@supervisor.slot, @client.slot, slot) }
  if @deadline() is not none { deadlines.remove(slot) }
}

// Gives a waiting call an outcome that didn't come from its supervisor.
fn Process.abort(edit self, edit turns: Turns, edit deadlines: Deadlines, decision: Decision) {
  proved require @is_in(turns) and @is_timed_by(deadlines)

  @stop_waiting(edit turns, edit deadlines)
  edit call = @call else panic("a waiting process is parked")
  call.decision = decision
}

pub type Kernel {
  limits: Limits,
  now: Tick = 0,
  supervisors: Slots<Supervisor> = Slots.new(),
  clients: Slots<Client> = Slots.new(),
  processes: Slots<Process> = Slots.new(),
  turns: Turns = Turns.new(),
  deadlines: Deadlines = Deadlines.new(),
}
  // A request names its own process and client, and its history is in order and hasn't ended.
  claim every slot: u32 {
    if @processes.get(slot) is some(process) and process.call is some(call) {
      u32(call.request.id.pid) == slot
        and call.request.id.client_slot == process.client.slot
        and call.request.client == process.client
        and call.is_in_order()
        and call.last_tick() <= @now
        and call.ending is none
    }
  }
  // Every table has the kernel's range of descriptors.
  claim every slot: u32 {
    if @processes.get(slot) is some(process) {
      process.table.first == @limits.first_descriptor
        and process.table.end == @limits.descriptor_limit
    }
  }
  // A descriptor that an outcome names is open, for that file, until the caller has heard of it.
  claim every slot: u32 {
    if @processes.get(slot) is some(process)
        and process.call?.outcome() is some(:opened(new, file)) {
      process.table.get(new) == file
    }
  }
  // Nobody waits for a supervisor that has been lost.
  claim every slot: u32 {
    if @processes.get(slot) is some(process) and process.is_waiting() {
      @has_supervisor(process.supervisor)
    }
  }
  // Exactly the queued requests are in the turns, each under its own client and supervisor.
  claim turns_agree(@processes, @turns)
  claim @turns.latest <= @now
  // Exactly the full clients are passed over.
  claim every slot: u32 {
    @turns.is_paused(slot) == (@clients.get(slot) is some(client) and client.is_full())
  }
  // A client is full by what its own supervisor has in hand, and a request that's in hand names its
  // client's slot.
  claim every slot: u32 {
    if @clients.get(slot) is some(client) and client.hands is some(hands) {
      hands.holder == client.supervisor and every holder: SupervisorId {
        every id: RequestId {
          if hands.has(holder, id) { id.client_slot == slot }
        }
      }
    }
  }
  // Exactly the pending requests' deadlines are kept.
  claim deadlines_agree(@processes, @deadlines)
  // A free number has no place for its next owner to inherit.
  claim every slot: u32 {
    (if @clients.get(slot) is none { @turns.clients.place(slot) is none })
      and (if @processes.get(slot) is none { @turns.processes.place(slot) is none })
  }
  // A supervisor lists exactly its own processes.
  claim lists_agree(@processes, @supervisors)
  // A client outlives its processes, counts exactly those, and shares its supervisor with those
  // that have a request queued.
  claim every slot: u32 {
    if @processes.get(slot) is some(process) {
      @client(process.client) is some(client)
        and client.counted.has(slot)
        and if process.is_queued() { client.supervisor == process.supervisor }
    }
  }
  claim every slot: u32 {
    if @clients.get(slot) is some(client) {
      client.process_count == client.counted.size() and every counted: u32 {
        if client.counted.has(counted) { @processes.get(counted)?.client.slot == slot }
      }
    }
  }
  // No id is from the future, so a new supervisor can't be taken for a lost one.
  claim every slot: u32 {
    (if @supervisors.get(slot) is some(found) { found.added_at <= @now })
      and (if @clients.get(slot) is some(client) {
        client.added_at <= @now and client.supervisor.added_at <= @now
      })
      and (if @processes.get(slot) is some(process) { process.supervisor.added_at <= @now })
  }
  // Each kind of change is left to the methods that are named. A new method is held to all of
  // these.
  claim every pub method { @limits == old @limits }
  claim every pub method { keeps_the_past(old self, self) }
  claim every pub method { stamps_new_events(old self, self) }
  claim every pub method { changes_no_client(old self, self) }
  claim every pub method except [move_client] { moves_nothing(old self, self) }
  claim every pub method except [exit] { keeps_processes(old self, self) }
  claim every pub method except [spawn] { keeps_processes(self, old self) }
  claim every pub method except [remove_client] { keeps_clients(old self, self) }
  claim every pub method except [lose_supervisor] { keeps_supervisors(old self, self) }
  claim every pub method except [add_supervisor] { keeps_supervisors(self, old self) }
  claim every pub method except [call] { makes_no_request(old self, self) }
  claim every pub method except [resume, exit] { ends_no_request(old self, self) }
  claim every pub method except [receive] { delivers_nothing(old self, self) }
  claim every pub method except [receive, move_client] { keeps_places(old self, self) }
  claim every pub method except [signal] { never_decides(:interrupted, old self, self) }
  claim every pub method except [lose_supervisor] {
    never_decides(:supervisor_lost, old self, self)
  }
  claim every pub method except [tell_time] { never_decides(:timed_out, old self, self) }
  claim every pub method except [call, receive, move_client] { gives_no_place(old self, self) }
  claim every pub method except [reply] {
    answers_nothing(old self, self) and opens_nothing(old self, self)
  }
  claim every pub method except [receive, reply, move_client] { keeps_hands(old self, self) }
  claim every pub method except [close, exit] { closes_nothing(old self, self) }

pub fn Kernel.new(limits: Limits = Limits {}) -> Kernel {
  claim result.limits == limits
  claim every pid: Pid { not result.has_process(pid) }

  Kernel { limits }
}

// Setting up

pub fn Kernel.add_supervisor(edit self) -> SupervisorId {
  claim never panics except [count_is_full, out_of_slots]
  claim @has_supervisor(result) and result.added_at > old @now
  claim every other: SupervisorId {
    other == result or @has_supervisor(other) == (old self).has_supervisor(other)
  }

  @now = one_more(@now)
  SupervisorId { slot: @supervisors.insert(Supervisor { added_at: @now }), added_at: @now }
}

// Adds a client, such as one plug-in. All of its processes share one place in the supervisor's
// turns. If it's patient, no signal interrupts a request that the supervisor has received. If it
// has a limit, it's passed over while the supervisor has that many of its requests in hand.
pub fn Kernel.add_client(
  edit self,
  supervisor: SupervisorId,
  take filter: Filter,
  is_patient: Bool = false,
  limit: WorkLimit? = none,
) -> ClientId fails HostError {
  claim never panics except [count_is_full, out_of_slots]
  claim if (old self).has_supervisor(supervisor) { succeeds } else { fails :no_such_supervisor }
  claim if succeeds {
    result.added_at > old @now
      and @client(result) is some(added)
      and added.supervisor == supervisor
      and identical(added.filter, old filter)
      and added.is_patient == is_patient
      and @limit(result) == limit
  } else {
    identical(self, old self)
  }

  if not @has_supervisor(supervisor) { fail :no_such_supervisor }
  @now = one_more(@now)
  hands = limit.map(most => Box.of(Hands<SupervisorId, RequestId>.new(supervisor, most)))
  client = Client { added_at: @now, supervisor, filter, is_patient, hands }
  ClientId { slot: @clients.insert(client), added_at: @now }
}

// Sends a client's queued requests and later calls to another supervisor, whether or not its own
// has been lost. A request that has been received stays with the supervisor that received it, and
// counts toward the client's limit only there.
pub fn Kernel.move_client(edit self, client: ClientId, supervisor: SupervisorId) fails HostError {
  claim never panics except [count_is_full]
  claim if (old self).client(client) is none {
    fails :no_such_client
  } else if (old self).has_supervisor(supervisor) {
    succeeds and @supervisor_of_client(client) == supervisor
  } else {
    fails :no_such_supervisor
  }

  claim if succeeds and (old self).supervisor_of_client(client) != supervisor {
    takes_last_place(client, old self, self)
  } else {
    identical(self, old self)
  }

  claim moves_only_client(client, old self, self) and keeps_live_hands(old self, self)

  // No request ends, and no history, outcome or descriptor changes.
  claim every id: RequestId { identical(@history(id), (old self).history(id)) }
  claim opens_nothing(old self, self) and closes_nothing(old self, self)

  is_alive = @has_supervisor(supervisor)
  edit moved = @client(client) else fail :no_such_client
  if not is_alive { fail :no_such_supervisor }
  if moved.supervisor == supervisor { return }

  @now = one_more(@now)
  queued = @turns.processes.members(client.slot)
  move_processes(edit @processes, edit @supervisors, queued, supervisor)
  @turns.move_client(moved.supervisor.slot, supervisor.slot, client.slot, @now)
  moved.supervisor = supervisor

  edit hands = moved.hands else return
  hands.move_to(supervisor, holder => find_supervisor(@supervisors, holder) is not none)

  // It's only full if it has come back to a supervisor that's still busy with its requests.
  if hands.is_full() { @turns.pause(supervisor.slot, client.slot) }
}

fn move_processes(
  edit processes: Slots<Process>,
  edit supervisors: Slots<Supervisor>,
  slots: [u32],
  to: SupervisorId,
) {
  proved require lists_agree(processes, supervisors)
  proved require every slot in slots { processes.get(slot) is not none }
  claim never panics
  claim lists_agree(processes, supervisors) and has_same_ids(old supervisors, supervisors)
  claim has_moved(slots, to, old processes, processes)

  for at, slot in slots {
    invariant lists_agree(processes, supervisors) and has_same_ids(old supervisors, supervisors)
    invariant has_moved(slots[..at], to, old processes, processes)

    edit process = processes.get(slot) else panic("a queued process is alive")
    process.move_to(edit supervisors, Pid(slot), to)
  }
}

// Forgets a client whose processes have all exited, and any of its requests that are in hand.
pub fn Kernel.remove_client(edit self, client: ClientId) fails HostError {
  claim never panics
  claim if (old self).client(client)?.process_count == 0 {
    succeeds and @client(client) is none
  } else {
    identical(self, old self)
      and if (old self).client(client) is none {
        fails :no_such_client
      } else {
        fails :has_processes
      }
  }

  claim every other: ClientId {
    other == client or identical(@client(other), (old self).client(other))
  }

  found = @client(client) else fail :no_such_client
  if found.process_count > 0 { fail :has_processes }

  // It has no processes. This project's proof passes without steps here, but a host's doesn't.
  prove every slot: u32 { not found.counted.has(slot) }

  // So it has nothing queued.
  prove every slot: u32 { @turns.processes.queue(slot) != client.slot }

  _ = @clients.remove(client.slot)
  @turns.forget_client(client.slot)
}

// Starts a process with no descriptors. It gets the number that was freed last, if there is one.
pub fn Kernel.spawn(edit self, client: ClientId) -> Pid fails HostError {
  claim never panics except [count_is_full, out_of_slots]
  claim if (old self).client(client) is none { fails :no_such_client } else { succeeds }
  claim if succeeds {
    not (old self).has_process(result)
      and @client_of(result) == client
      and not @is_parked(result)
      and changes_only(result, old self, self)
      and every descriptor: Descriptor { @file(result, descriptor) is none }
  } else {
    identical(self, old self)
  }

  edit owner = @client(client) else fail :no_such_client
  supervisor = owner.supervisor
  table = descriptors.Table.new(@limits.first_descriptor, @limits.descriptor_limit)
  pid = Pid(@processes.insert(Process { client, supervisor, table }))
  owner.process_count = one_more(owner.process_count)
  owner.counted = proof_only(owner.counted.with_key(u32(pid)))
  if edit @supervisor(supervisor) is some(found) { found.add(pid) }
  pid
}

// The caller's side

// Makes a system call. If the client's filter selects it, this copies its arguments and parks the
// process. Addresses are positions in `memory`, which is never read again. A deadline belongs to
// this request alone, and only `tell_time` acts on it.
pub fn Kernel.call(
  edit self,
  pid: Pid,
  number: CallNumber,
  registers: Registers,
  memory: [u8],
  deadline: Time? = none,
) -> Admission fails HostError {
  claim never panics except [count_is_full]
  claim if succeeds and result is :parked(id) {
    id.pid == pid
      and id.queued_at > old @now
      and @client_of(pid) is some(client)
      and @supervisor_of_client(client) is some(supervisor)
      and @is_queued_for(supervisor, id)
      and takes_places(pid, old self, self)
      and @history(id) is some(history)
      and history.request.number == number
      and history.request.deadline == deadline
      and history.request.arguments.size() <= @limits.max_request_bytes
      and (old self).signature(pid, number) is some(signature)
      and history.request.arguments.is_copy_of(signature, registers, memory)
  } else {
    identical(self, old self)
  }

  claim if succeeds {
    (result is :not_selected) == ((old self).signature(pid, number) is none)
  }

  // A selected call is parked, unless the reason that's given is true.
  claim if succeeds and (old self).signature(pid, number) is some(signature) {
    (result is :no_supervisor) == not (old self).is_supervised(pid) and match result {
      :bad_arguments(:bad_address) => not arguments.are_in_reach(signature, registers, memory)
      :bad_arguments(:too_large) =>
        arguments.total_size(signature, registers, memory) > @limits.max_request_bytes
      else => true
    }
  }

  claim if (old self).has_process(pid) {
    if (old self).is_parked(pid) { fails :parked } else { succeeds }
  } else {
    fails :no_such_process
  }

  claim changes_only(pid, old self, self)

  edit process = @processes.get(u32(pid)) else fail :no_such_process
  if process.call is not none { fail :parked }
  client = @clients.get(process.client.slot) else panic("a client outlives its processes")
  signature = client.filter.signatures.get(number) else return :not_selected
  supervisor = client.supervisor
  if find_supervisor(@supervisors, supervisor) is none { return :no_supervisor }

  copied = arguments.copy_in(signature, registers, memory, @limits.max_request_bytes) catch error {
    return :bad_arguments(error)
  }

  if process.supervisor != supervisor { process.move_to(edit @supervisors, pid, supervisor) }
  @now = one_more(@now)
  id = RequestId { pid, client_slot: process.client.slot, queued_at: @now }
  request = Request { id, client: process.client, number, arguments: copied, deadline }
  process.call = History { request: Frozen.of(request) }
  @turns.add(supervisor.slot, process.client.slot, u32(pid), @now)
  if deadline is some(time) { @deadlines.add(u32(pid), time) }
  :parked(id)
}

// Ends a parked call that has its outcome, or returns none if the process has to go on waiting.
pub fn Kernel.resume(edit self, pid: Pid) -> Resumed? fails HostError {
  claim never panics except [count_is_full]
  claim if succeeds and result is some(resumed) {
    is_handed_over(resumed.history, :resumed, old self, self)
      and resumed.history.request.id.pid == pid
      and resumed.history.outcome() == resumed.outcome
      and if resumed.outcome is :opened(new, file) { @file(pid, new) == file }
  } else {
    identical(self, old self)
  }

  // A caller can't take a refusal for success. Linux's callers see an error only in this range.
  // Errno's own range makes this true, and the claim keeps that range from being widened.
  claim if succeeds and result?.outcome is some(:refused(errno)) { 1 <= errno <= 4095 }

  claim every id: RequestId {
    if id.pid == pid and (old self).outcome(id) is not none { succeeds and result is not none }
  }

  claim if (old self).has_process(pid) {
    if (old self).is_parked(pid) { succeeds } else { fails :not_parked }
  } else {
    fails :no_such_process
  }

  claim changes_only(pid, old self, self)

  edit process = @processes.get(u32(pid)) else fail :no_such_process
  call = process.call else fail :not_parked
  outcome = try call.outcome()
  var history = try process.call.take()
  @now = one_more(@now)
  history.ending = Entry { at: @now, event: :resumed }
  Resumed { outcome, history }
}

// Tells the kernel of a signal that the process handles, and returns whether it interrupted a call.
// A call that already has its outcome keeps it. If the call was queued, the next one that the
// process parks takes its place. A patient client's call goes on once it's received, and the host
// delivers the signal after the caller resumes. For a fatal signal, use `exit`.
pub fn Kernel.signal(edit self, pid: Pid) -> Bool fails HostError {
  claim never panics except [count_is_full]
  claim every id: RequestId {
    if id.pid == pid and (old self).is_pending(id) {
      succeeds
        and if (old self).waits_patiently(id) {
          not result
        } else {
          result and @outcome(id) == :interrupted
        }
    }
  }

  claim if succeeds and result {
    is_waiting(old @processes, pid)
  } else {
    identical(self, old self)
  }

  claim if (old self).has_process(pid) { succeeds } else { fails :no_such_process }
  claim changes_only(pid, old self, self)

  edit process = @processes.get(u32(pid)) else fail :no_such_process
  if not process.is_waiting() { return false }
  if process.call?.received_at is not none {
    client = @clients.get(process.client.slot) else panic("a client outlives its processes")
    if client.is_patient { return false }
  }

  @now = one_more(@now)
  process.abort(edit @turns, edit @deadlines, Decision { at: @now, outcome: :interrupted })
  true
}

// Closes a descriptor and returns its file, or none if it wasn't open. The host can release the
// file, unless it was given more than once and is still in use.
pub fn Kernel.close(edit self, pid: Pid, descriptor: Descriptor) -> File? fails HostError {
  claim never panics
  claim if (old self).has_process(pid) {
    if (old self).is_parked(pid) { fails :parked } else { succeeds }
  } else {
    fails :no_such_process
  }

  claim if succeeds {
    result == (old self).file(pid, descriptor) and @file(pid, descriptor) is none
  } else {
    identical(self, old self)
  }

  claim every other: Descriptor {
    other == descriptor or @file(pid, other) == (old self).file(pid, other)
  }

  claim changes_only(pid, old self, self)

  edit process = @processes.get(u32(pid)) else fail :no_such_process

  // Otherwise a caller could resume with a descriptor that had already been closed.
  if process.call is not none { fail :parked }
  process.table.close(descriptor)
}

// Ends a process, at any stage of a call, and frees its number.
pub fn Kernel.exit(edit self, pid: Pid) -> Exited fails HostError {
  claim never panics except [count_is_full]
  claim every id: RequestId {
    if id.pid == pid and (old self).history(id) is not none {
      @has_ended(id) and succeeds and result.history?.request.id == id
    }
  }

  claim if succeeds and result.history is some(history) {
    is_handed_over(history, :exited, old self, self) and history.request.id.pid == pid
  }

  claim if succeeds {
    (old @processes).get(u32(pid)) is some(process)
      and result.files == process.table.files_below(1 << 32)
  }

  claim if (old self).has_process(pid) { succeeds } else { fails :no_such_process }
  claim if fails { identical(self, old self) }
  claim not @has_process(pid) and changes_only(pid, old self, self)

  var process = @processes.remove(u32(pid)) else fail :no_such_process
  process.stop_waiting(edit @turns, edit @deadlines)
  @turns.forget_process(u32(pid))
  edit client = @clients.get(process.client.slot) else panic("a client outlives its processes")
  client.process_count = Size.of(client.process_count - 1) else panic("this process was counted")
  client.counted = proof_only(client.counted.without(u32(pid)))
  if edit @supervisor(process.supervisor) is some(found) { found.remove(pid) }

  @now = one_more(@now)
  if edit process.call is some(call) { call.ending = Entry { at: @now, event: :exited } }
  Exited { files: process.table.open_files(), history: process.call }
}

// The supervisor's side

// Hands over a request from the earliest-placed client that has one queued and isn't full, and
// within it from the earliest-placed process. Returns none if there's no such client. The
// supervisor has to reply to all that it receives, as nothing else frees a request that's in hand.
pub fn Kernel.receive(edit self, supervisor: SupervisorId) -> Frozen<Request>? fails HostError {
  claim never panics except [count_is_full]
  claim if succeeds and result is some(request) {
    @is_held_by(supervisor, request.id)
      and (old self).is_ready_for(supervisor, request.id)
      and (old self).supervisor_of_client(request.client) == supervisor
      and @history(request.id) is some(history)
      and identical(history.request, request)
      and changes_only(request.id.pid, old self, self)
  } else {
    identical(self, old self)
  }

  claim if succeeds and result is some(request) { takes_turn(request, supervisor, old self, self) }

  claim if succeeds and result is some(request) {
    takes_in_hand(request, supervisor, old self, self)
  }

  // A queued request is never overlooked, unless its client is full.
  claim if (old self).has_supervisor(supervisor) { succeeds } else { fails :no_such_supervisor }
  claim every id: RequestId {
    if (old self).is_ready_for(supervisor, id) { succeeds and result is not none }
  }

  if not @has_supervisor(supervisor) { fail :no_such_supervisor }
  slot = try @turns.next(supervisor.slot, @now + 1)
  edit process = @processes.get(slot) else panic("a queued process is alive")
  edit call = process.call else panic("a queued process is parked")
  if process.supervisor != supervisor or not call.is_queued() {
    panic("a supervisor's turns have only its own queued requests")
  }

  @now = one_more(@now)
  call.received_at = @now
  edit client = @clients.get(process.client.slot) else panic("a client outlives its processes")
  client.take_in_hand(edit @turns, call.request.id)
  call.request
}

// Answers a request that this supervisor has received. The host can then resume `id.pid`. If the
// request is in hand, a reply frees it, whether it's accepted or too late. After either, the
// supervisor is done with the request, and mustn't send another.
pub fn Kernel.reply(edit self, supervisor: SupervisorId, id: RequestId, answer: Answer)
    fails ReplyError {
  claim never panics except [count_is_full]
  claim if succeeds {
    (old self).is_held_by(supervisor, id) and is_answered(id, answer, old self, self)
  }

  // Freeing a request is the only change that a rejected reply can make.
  claim if fails { @now == old @now and identical(@processes, old @processes) }
  claim if fails {
    ((fails :too_late) and (old self).is_in_hand_of(supervisor, id)) or identical(self, old self)
  }

  claim if succeeds or fails :too_late { frees(supervisor, id, old self, self) }

  claim if (old self).is_held_by(supervisor, id) {
    succeeds or (answer is :give(_) and fails :no_free_descriptor)
  }

  claim (fails :too_late) == not (old self).is_pending(id)
  claim if fails :no_free_descriptor { (old self).is_held_by(supervisor, id) }

  // A file gets the lowest free descriptor, if there is one.
  claim if (old self).is_held_by(supervisor, id) and answer is :give(_) {
    every free: Descriptor {
      if (old self).is_free(id.pid, free) {
        succeeds and @outcome(id) is some(:opened(new, _)) and Int(new) <= Int(free)
      }
    }
  }

  claim changes_only(id.pid, old self, self)

  // A client that has been removed has nothing pending, and nothing in hand.
  is_pending = @is_pending(id)
  edit client = @clients.get(id.client_slot) else fail :too_late
  if not is_pending {
    client.free(edit @turns, supervisor, id, @now)
    fail :too_late
  }

  edit process = @processes.get(u32(id.pid)) else panic("a pending request's process is alive")
  edit call = process.call else panic("a pending request's process is parked")
  if process.supervisor != supervisor or call.received_at is none { fail :not_received }

  // Nothing can fail once the descriptor is installed.
  outcome: Outcome = match answer {
    :refuse(errno) => :refused(errno)
    :give(file) => :opened(process.table.install(file) else fail :no_free_descriptor, file)
    :proceed => :continued
  }

  @now = one_more(@now)
  call.decision = Decision { at: @now, outcome }
  if call.request.deadline is not none { @deadlines.remove(u32(id.pid)) }
  client.free(edit @turns, supervisor, id, @now)
}

// Records that a supervisor has exited or been killed, and fails all of its pending calls,
// including those that it received from clients that have since moved. Returns the processes that
// the host can now resume, lowest number first.
pub fn Kernel.lose_supervisor(edit self, supervisor: SupervisorId) -> List<Pid> fails HostError {
  claim never panics except [count_is_full]
  claim if (old self).has_supervisor(supervisor) { succeeds } else { fails :no_such_supervisor }
  claim not @has_supervisor(supervisor)
  claim every other: SupervisorId {
    other == supervisor or @has_supervisor(other) == (old self).has_supervisor(other)
  }

  claim if fails { identical(self, old self) }
  claim if succeeds {
    every id: RequestId {
      if (old self).is_pending(id) and (old self).supervisor_of(id.pid) == supervisor {
        @outcome(id) == :supervisor_lost and result.has(id.pid)
      } else {
        identical(@history(id), (old self).history(id))
      }
    }
  }

  // Nobody else is woken, and nobody is woken twice.
  claim if succeeds {
    result.is_sorted() and result.all_distinct(pid => pid) and every pid in result {
      is_waiting(old @processes, pid) and (old self).supervisor_of(pid) == supervisor
    }
  }

  if not @has_supervisor(supervisor) { fail :no_such_supervisor }
  lost = @supervisors.remove(supervisor.slot) else panic("it was just found")

  @now = one_more(@now)
  var woken =
    fail_waiting_calls(edit @processes, edit @turns, edit @deadlines, lost.processes, @now)
  woken.sort()
  woken
}

// Fails the calls that these processes are waiting in, and returns the processes that had one.
fn fail_waiting_calls(
  edit processes: Slots<Process>,
  edit turns: Turns,
  edit deadlines: Deadlines,
  pids: Set<Pid>,
  now: Tick,
) -> List<Pid> {
  proved require turns_agree(processes, turns) and deadlines_agree(processes, deadlines)
  proved require every pid in pids { processes.get(u32(pid)) is not none }
  claim never panics
  claim turns_agree(processes, turns) and turns.latest == old turns.latest
  claim has_same_places(old turns, turns) and has_same_pauses(old turns, turns)
  claim deadlines_agree(processes, deadlines)
  claim has_failed(result, :supervisor_lost, old processes, processes, now)
  claim result.all_distinct(pid => pid)
  claim every pid: Pid {
    result.has(pid) == (pids.has(pid) and is_waiting(old processes, pid))
  }

  var woken = List<Pid>()
  for pid in pids {
    invariant turns_agree(processes, turns) and turns.latest == old turns.latest
    invariant deadlines_agree(processes, deadlines) and woken.all_distinct(pid => pid)
    invariant has_failed(woken, :supervisor_lost, old processes, processes, now)
    invariant every other: Pid {
      woken.has(other)
        == (pids.has(other) and not _rest.has(other) and is_waiting(old processes, other))
    }

    edit process = processes.get(u32(pid)) else panic("a supervisor lists only live processes")
    if not process.is_waiting() { continue }
    process.abort(edit turns, edit deadlines, Decision { at: now, outcome: :supervisor_lost })
    woken.push(pid)
  }

  woken
}

// Time

// Times out every pending request whose deadline is at or before `time`, which isn't remembered.
// Returns the processes that the host can now resume, lowest number first.
pub fn Kernel.tell_time(edit self, time: Time) -> List<Pid> {
  claim never panics except [count_is_full]
  claim every id: RequestId {
    if (old self).is_due(id, time) {
      @outcome(id) == :timed_out and result.has(id.pid)
    } else {
      identical(@history(id), (old self).history(id))
    }
  }

  // Nobody else is woken, and nobody is woken twice.
  claim result.is_sorted()
    and result.all_distinct(pid => pid)
    and every pid in result { is_due(old @processes, pid, time) }

  claim if result.is_empty() { identical(self, old self) }

  if not has_come(@earliest_deadline(), time) { return [] }
  @now = one_more(@now)
  var woken = time_out_calls(edit @processes, edit @turns, edit @deadlines, time, @now)
  woken.sort()
  woken
}

// Times out the calls whose deadlines have come, and returns their processes.
fn time_out_calls(
  edit processes: Slots<Process>,
  edit turns: Turns,
  edit deadlines: Deadlines,
  time: Time,
  now: Tick,
) -> List<Pid> {
  proved require turns_agree(processes, turns) and deadlines_agree(processes, deadlines)
  claim never panics
  claim turns_agree(processes, turns) and turns.latest == old turns.latest
  claim has_same_places(old turns, turns) and has_same_pauses(old turns, turns)
  claim deadlines_agree(processes, deadlines)
  claim terminates
  claim has_failed(result, :timed_out, old processes, processes, now)
  claim result.all_distinct(pid => pid)
  claim every pid: Pid { result.has(pid) == is_due(old processes, pid, time) }

  var woken = List<Pid>()
  while deadlines.first() is some(slot) {
    invariant turns_agree(processes, turns) and turns.latest == old turns.latest
    invariant deadlines_agree(processes, deadlines) and woken.all_distinct(pid => pid)
    invariant has_failed(woken, :timed_out, old processes, processes, now)
    invariant every pid in woken { is_due(old processes, pid, time) }

    decreases (1 << 32) - woken.size

    edit process = processes.get(slot) else panic("only a live process has a deadline")
    if not has_come(process.deadline(), time) { break }
    process.abort(edit turns, edit deadlines, Decision { at: now, outcome: :timed_out })
    woken.push(Pid(slot))
    proof pigeonhole_in_range(woken, pid => Int(pid), 0, 1 << 32)
  }

  woken
}

fn has_come(deadline: Time?, time: Time) -> Bool { deadline is some(due) and due <= time }

// Returns the earliest deadline of any pending request, so that the host can sleep until then.
pub fn Kernel.earliest_deadline(self) -> Time? {
  claim never panics
  claim every id: RequestId {
    if @is_pending(id) and @history(id)?.request.deadline is some(deadline) {
      result is some(earliest) and earliest <= deadline
    }
  }

  // It's never earlier than it has to be.
  claim if result is some(earliest) {
    any slot: u32 { is_due(@processes, Pid(slot), earliest) }
  }

  process = @processes.get(try @deadlines.first()) else panic("only a live process has a deadline")
  process.deadline()
}

// Looking

// Returns a request's history so far, or none once it has ended and its history was handed back.
pub fn Kernel.history(self, id: RequestId) -> read History? {
  call = try @processes.get(u32(id.pid))?.call
  if call.request.id == id { call } else { none }
}

// Whether a request is still waiting for an answer. A supervisor can ask before it starts slow
// work, but has to reply either way.
pub fn Kernel.is_pending(self, id: RequestId) -> Bool {
  @history(id) is some(call) and call.decision is none
}

// Returns the file that a process has open under a descriptor.
pub fn Kernel.file(self, pid: Pid, descriptor: Descriptor) -> File? {
  (try @processes.get(u32(pid))).table.get(descriptor)
}

internal fn Kernel.is_full(self, client: ClientId) -> Bool {
  @client(client) is some(found) and found.is_full()
}

fn Kernel.has_supervisor(self, id: SupervisorId) -> Bool { @supervisor(id) is not none }

fn Kernel.supervisor(self, id: SupervisorId) -> edit Supervisor? {
  find_supervisor(edit @supervisors, id)
}

fn Kernel.client(self, id: ClientId) -> edit Client? {
  edit client = try @clients.get(id.slot)
  if client.added_at == id.added_at { client } else { none }
}

fn one_more(count: Size) -> Size {
  claim result == count + 1

  Size.of(count + 1) else count_is_full(count)
}

// A claim that allows this panic allows it at no smaller count.
fn count_is_full(count: Size) -> never {
  proved require count == 1 << 56

  panic("a count has passed 2^56")
}
