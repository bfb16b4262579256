// A small host. A plug-in may read the files in /fonts, through its supervisor, and may use /tmp
// directly. It tries to get at /etc/keys as well.
import syscall_proxy { Answer, File, Filter, History, Kernel, Pid, Request, SupervisorId }

const open = 2
const access_denied = 13
const font_file = File(700)

fn path_of(request: Request) -> Text {
  (request.arguments.bytes(0) else panic("the filter says that it's a string")).utf8_lossy()
}

// The supervisor's policy. It compares whole paths, since /tmp/../etc/keys also starts with /tmp.
fn decide(request: Request) -> Answer {
  match path_of(request) {
    "/fonts/serif" => :give(font_file)
    "/tmp/scratch" => :proceed
    else => :refuse(access_denied)
  }
}

// The plug-in's side: its path is at address 0 of its memory.
fn call_open(edit kernel: Kernel, pid: Pid, memory: [u8]) {
  admission = kernel.call(pid, open, [0, 0, 0, 0, 0, 0], memory)
  if admission is not :parked(_) { panic("every call in this demo is parked") }
}

fn receive(edit kernel: Kernel, supervisor: SupervisorId) -> Frozen<Request> {
  kernel.receive(supervisor) else panic("a call was just made")
}

fn answer(edit kernel: Kernel, supervisor: SupervisorId, request: Request) {
  kernel.reply(supervisor, request.id, decide(request)) catch error {
    // This reply gave nothing, but font_file stays open, since other replies have given it.
    Console.print("  the answer for {path_of(request)} is rejected: {error}")
  }
}

fn resume(edit kernel: Kernel, pid: Pid) {
  resumed = kernel.resume(pid) else panic("the call has its outcome")
  print_history(resumed.history)
  if resumed.outcome is :continued {
    // The host acts on the request, and never on the plug-in's memory.
    Console.print("  the host opens {path_of(resumed.history.request)}")
  }
}

fn print_history(history: History) {
  events = history.entries().map(entry => "{entry.event}").join(", ")
  Console.print("  process {history.request.id.pid}, {path_of(history.request)}: {events}")
}

fn main() {
  var filter = Filter.new(), kernel = Kernel.new()
  filter.select(open, [:string, :value])
  supervisor = kernel.add_supervisor()
  plug_in = kernel.add_client(supervisor, filter)
  pid = kernel.spawn(plug_in)

  Console.print("The supervisor gives one file, and refuses another")
  for memory in ["/fonts/serif\0", "/etc/keys\0"] {
    call_open(edit kernel, pid, memory)
    request = receive(edit kernel, supervisor)
    answer(edit kernel, supervisor, request)
    resume(edit kernel, pid)
  }

  Console.print("The plug-in swaps its path after the supervisor has seen it")
  var memory = copy "/tmp/scratch\0".bytes
  call_open(edit kernel, pid, memory)
  checked = receive(edit kernel, supervisor)
  memory[..10].copy_from("/etc/keys\0")
  Console.print("  its memory now says {memory.cut(0).0.utf8_lossy()}")
  answer(edit kernel, supervisor, checked)
  resume(edit kernel, pid)

  Console.print("It exits in mid-call, and a new process with its number waits for the answer")
  call_open(edit kernel, pid, "/tmp/scratch\0")
  stale = receive(edit kernel, supervisor)
  if kernel.exit(pid).history is some(history) { print_history(history) }
  heir = kernel.spawn(plug_in)
  call_open(edit kernel, heir, "/etc/keys\0")
  _ = receive(edit kernel, supervisor)
  answer(edit kernel, supervisor, stale)

  Console.print("A signal interrupts that call")
  if kernel.signal(heir) { resume(edit kernel, heir) }

  Console.print("The call is made again, and the supervisor dies")
  call_open(edit kernel, heir, "/etc/keys\0")
  for woken in kernel.lose_supervisor(supervisor) { resume(edit kernel, woken) }

  Console.print("The plug-in is moved to a new supervisor, and calls again")
  successor = kernel.add_supervisor()
  kernel.move_client(plug_in, successor)
  call_open(edit kernel, heir, "/fonts/serif\0")
  retried = receive(edit kernel, successor)
  answer(edit kernel, successor, retried)
  resume(edit kernel, heir)
}
