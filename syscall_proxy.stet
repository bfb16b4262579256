// Suspends selected system calls, and lets a supervisor answer them.
//
// A Kernel is a plain value that never waits. The program that owns it, called the host, keeps the
// processes' memory and schedules them. It tells the kernel what each side does, in any order.
//
// This file has the types that a host passes to a kernel and gets back. `Kernel.new(limits)` makes
// one, and its methods are in src/operations/, each with its claims:
//
//   setup        add_supervisor, add_client, move_client, remove_client, spawn
//   callers      call, resume, signal, close, exit
//   supervisors  receive, reply, lose_supervisor
//   time         tell_time, earliest_deadline
//   queries      history, is_pending, file
//
// `stet doc syscall_proxy.stet -v` prints the whole interface, with its comments.

pub module

must only panic explicitly

part src/kernel/aborts, src/kernel/records, src/kernel/state
part src/operations/callers, src/operations/queries, src/operations/setup
part src/operations/supervisors, src/operations/time

// The terms that the claims are written in, by subject. None of them is compiled.
part src/rules/deadlines, src/rules/lifetimes, src/rules/limits, src/rules/moves
part src/rules/outcomes, src/rules/requests, src/rules/turns

import ./src/arguments
import ./src/deadlines as timing { Deadlines }
import ./src/descriptors
import ./src/hands as work { Hands }
import ./src/shrinking { Shrinking }
import ./src/slots { Slots, out_of_slots }
import ./src/turns { Turns, has_same_full_clients, has_same_places }

pub type Arguments = arguments.Arguments
pub type CopyError = arguments.CopyError
pub type Descriptor = descriptors.Descriptor
pub type File = descriptors.File
pub type Kind = arguments.Kind
pub type Pointer = arguments.Pointer
pub type Position = arguments.Position
pub type Registers = arguments.Registers
pub type Signature = arguments.Signature
pub type Time = timing.Time
pub type WorkLimit = work.WorkLimit

// Setting up

pub type CallNumber = u32

// The calls that go to a supervisor. Copies share their memory, so many clients can use one
// cheaply.
pub type Filter { signatures: Frozen<Map<CallNumber, Signature>> }

pub fn Filter.new() -> Filter {
  claim every number: CallNumber { result.signatures.get(number) is none }

  Filter { signatures: Frozen.of(Map()) }
}

// Selects a call, and says what its arguments are. This replaces any earlier signature for it.
pub fn Filter.select(edit self, number: CallNumber, signature: Signature) {
  claim @signatures.get(number) == signature
  claim every other: CallNumber {
    other == number or @signatures.get(other) == (old @signatures).get(other)
  }

  @signatures.edit_value(signatures => { signatures[number] = signature })
}

// A process number. It's given to another process once its own has exited.
pub type Pid = distinct u32

// These ids are never reused. Use one only with the kernel that it came from.
pub type SupervisorId { slot: u32, added_at: Tick }
pub type ClientId { slot: u32, added_at: Tick }

pub SupervisorId is Equal
pub ClientId is Equal

pub data Limits {
  // The most that's copied for one request. The default has room for two of Linux's longest paths.
  max_request_bytes: u32 = 8192,

  // Lower descriptors are left to the host, for the standard streams and whatever else it opens.
  first_descriptor: u32 = 3,

  // Every descriptor is below this, as with RLIMIT_NOFILE. The default allows all that fit a C int.
  descriptor_limit: u32 = 1 << 31,
}

// Calls and answers

// What became of a call when it was made. Only `parked` makes a request.
pub type Admission =
  | not_selected  // The host runs the call as usual.
  | parked(RequestId)
  | bad_arguments(CopyError)
  | no_supervisor  // The call is selected, and fails because its supervisor has been lost.

// Names one request for good. A process number may be reused, but a tick never is. The client's
// slot lets a late reply find the request in hand, even after its process has gone.
pub type RequestId { pub readonly pid: Pid, client_slot: u32, queued_at: Tick }

pub RequestId is Equal

RequestId is Shown {
  fn text(self) -> Text { "request {@queued_at} of process {@pid}" }
}

// What a supervisor is asked to decide.
pub data Request {
  id: RequestId,
  client: ClientId,
  number: CallNumber,
  arguments: Arguments,
  deadline: Time? = none,
}

// An error number, in Linux's range. A caller could take any other for success.
pub type Errno = Int where 1 <= it <= 4095

pub type Answer =
  | refuse(Errno)
  | give(File)  // The caller gets a new descriptor for the file.
  | proceed     // The call continues, on the copied arguments.

// What a caller finds when it resumes.
pub type Outcome =
  | refused(Errno)
  | opened(Descriptor, File)
  | continued    // The host now runs the call, on the request's arguments.
  | interrupted  // A signal came first. To restart the call, the host makes it again.
  | supervisor_lost
  | timed_out  // The host told a time that was at or after the request's deadline.

pub data Resumed { outcome: Outcome, history: History }

// What a process leaves behind: the file of each open descriptor, and the call that it was parked
// in. A file that was given more than once may still be in use.
pub data Exited { files: List<File>, history: History? }

// Histories

// A count of the kernel's steps. It puts the events of different requests in order.
pub type Tick = Size

pub type Event = queued | received | decided(Outcome) | resumed | exited

pub data Entry { at: Tick, event: Event }

// A request passes each stage at most once, so its history has a fixed size. The request is never
// changed, and the supervisor and the resumed caller both get this one copy of it.
pub type History {
  pub readonly request: Frozen<Request>,
  received_at: Tick? = none,
  decision: Decision? = none,
  ending: Entry? = none,
}

// Returns none if nothing has been decided.
pub fn History.outcome(self) -> Outcome? { @decision?.outcome }

// Lists what has happened so far, oldest first.
pub fn History.entries(self) -> List<Entry> {
  claim every entry: Entry { result.has(entry) == @records(entry) }
  claim if @is_in_order() {
    every at in 1..result.size { result[at - 1].at < result[at].at }
  }

  var entries: List<Entry> = [Entry { at: @request.id.queued_at, event: :queued }]
  if @received_at is some(at) { entries.push(Entry { at, event: :received }) }
  if @decision is some(decision) {
    entries.push(Entry { at: decision.at, event: :decided(decision.outcome) })
  }

  if @ending is some(entry) { entries.push(entry) }
  entries
}

// Errors

// Why an answer was rejected. It says only that this reply gave nothing, and a repeat of an
// accepted reply is `too_late` too. So close a file that was offered only if no accepted reply has
// given it. After `no_free_descriptor`, the request still needs an answer.
pub type ReplyError = too_late | not_received | no_free_descriptor

ReplyError is Shown {
  fn text(self) -> Text {
    match self {
      :too_late => "the request is no longer waiting for an answer"
      :not_received => "this supervisor hasn't received the request"
      :no_free_descriptor => "the caller has no free descriptor below descriptor_limit"
    }
  }
}

// The host asked for something that doesn't fit the kernel's state. Nothing has changed.
pub type HostError =
  | no_such_supervisor
  | no_such_client
  | no_such_process
  | has_processes
  | parked
  | not_parked

HostError is Shown {
  fn text(self) -> Text {
    match self {
      :no_such_supervisor => "there's no such supervisor"
      :no_such_client => "there's no such client"
      :no_such_process => "there's no such process"
      :has_processes => "the client still has processes"
      :parked => "the process is parked in a call"
      :not_parked => "the process isn't parked in a call"
    }
  }
}
