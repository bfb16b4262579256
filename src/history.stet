// A request, and the record of what has happened to it.

part of syscall_proxy

// A count of the kernel's steps. It puts the events of different requests in order.
pub type Tick = Size

// Names one request for good. A process number may be reused, but a tick never is. The client's
// slot lets a late reply find the request in hand, even after its process has gone.
pub type RequestId { pub readonly pid: Pid, client_slot: u32, queued_at: Tick }

pub RequestId is Equal

RequestId is Shown {
  fn text(self) -> Text { "request {@queued_at} of process {@pid}" }
}

// What a supervisor is asked to decide.
pub data Request {
  id: RequestId,
  client: ClientId,
  number: CallNumber,
  arguments: Arguments,
  deadline: Time? = none,
}

// An error number, in Linux's range. A caller could take any other for success.
pub type Errno = Int where 1 <= it <= 4095

// What a caller finds when it resumes.
pub type Outcome =
  | refused(Errno)
  | opened(Descriptor, File)
  | continued    // The host now runs the call, on the request's arguments.
  | interrupted  // A signal came first. To restart the call, the host makes it again.
  | supervisor_lost
  | timed_out  // The host told a time that was at or after the request's deadline.

pub type Event = queued | received | decided(Outcome) | resumed | exited

pub data Entry { at: Tick, event: Event }

type Decision { at: Tick, outcome: Outcome }

// A request passes each stage at most once, so its history has a fixed size. The request is never
// changed, and the supervisor and the resumed caller both get this one copy of it.
pub type History {
  pub readonly request: Frozen<Request>,
  received_at: Tick? = none,
  decision: Decision? = none,
  ending: Entry? = none,
}

// Returns none if nothing has been decided.
pub fn History.outcome(self) -> Outcome? { @decision?.outcome }

// Lists what has happened so far, oldest first.
pub fn History.entries(self) -> List<Entry> {
  claim every entry: Entry { result.has(entry) == @records(entry) }
  claim if @is_in_order() {
    every at in 1..result.size { result[at - 1].at < result[at].at }
  }

  var entries: List<Entry> = [Entry { at: @request.id.queued_at, event: :queued }]
  if @received_at is some(at) { entries.push(Entry { at, event: :received }) }
  if @decision is some(decision) {
    entries.push(Entry { at: decision.at, event: :decided(decision.outcome) })
  }

  if @ending is some(entry) { entries.push(entry) }
  entries
}

fn History.is_queued(self) -> Bool { @received_at is none and @decision is none }
