// Runs the kernel at sizes where a scan or a leak would show. It checks the answers, and prints the
// time that each operation took.
import syscall_proxy { Answer, ClientId, Descriptor, File, Filter, Kernel, Pid, SupervisorId }

const open = 2
const million = 1_000_000
const short_path = "/usr/share/fonts/serif/bold.ttf\0"

data Host { kernel: Kernel, supervisor: SupervisorId, pids: List<Pid> }

// Deals the processes out to the clients, so that taking turns visits them in order.
fn Host.new(client_count: Int, process_count: Int) -> Host {
  var kernel = Kernel.new(), filter = Filter.new()
  filter.select(open, [:string, :value, :value])
  supervisor = kernel.add_supervisor()
  clients: List<ClientId> = List.filled_by(client_count, _ => kernel.add_client(supervisor, filter))
  pids = List.filled_by(process_count, at => kernel.spawn(clients[at % client_count]))
  Host { kernel, supervisor, pids }
}

fn Host.park(edit self, pid: Pid, memory: [u8]) {
  verify(@kernel.call(pid, open, [0; 6], memory) is :parked(_), "a call is parked")
}

fn Host.park_all(edit self) {
  for at in 0..@pids.size { @park(@pids[at], short_path) }
}

fn Host.serve(edit self, pid: Pid, answer: Answer) {
  request = @kernel.receive(@supervisor) else panic("a request is queued")
  verify(request.id.pid == pid, "clients take turns")
  @kernel.reply(@supervisor, request.id, answer)
  verify(@kernel.resume(pid) is not none, "an answered caller resumes")
}

fn Host.interrupt(edit self, pid: Pid) {
  verify(@kernel.signal(pid), "a queued call is interrupted")
  _ = @kernel.resume(pid)
}

fn verify(holds: Bool, rule: Str) {
  if not holds { panic("broken: {rule}") }
}

fn measure<E>(name: Str, count: Int, work: fn() fails E) fails E {
  start = Clock.monotonic()
  work()
  nanoseconds = (Clock.monotonic() - start).float_seconds() * 1e9 / F64(count)
  Console.print("{nanoseconds.to_fixed(0).pad_start(6)} ns  {name}")
}

fn one_caller() {
  var host = Host.new(1, 1)
  pid = host.pids[0]
  measure("a call that isn't selected", million, () => {
    for number in 0..million {
      admission = host.kernel.call(pid, u32(3 + number % 400), [0; 6], short_path)
      verify(admission is :not_selected, "only open is selected")
    }
  })

  for memory in [Text(short_path), "/".repeat(8192) + "\0"] {
    measure("call, receive, reply and resume, with {memory.size - 1} bytes", million, () => {
      for _ in 0..million {
        host.park(pid, memory)
        host.serve(pid, :proceed)
      }
    })
  }

  // Refilling the lowest and the highest descriptor is the worst case for a table that's scanned.
  measure("the same with a new descriptor, up to a million open", million, () => {
    for file in 0..million {
      host.park(pid, short_path)
      host.serve(pid, :give(File(file)))
    }
  })

  measure("closing and reopening one of those", million, () => {
    for round in 0..million {
      descriptor = Descriptor(if round % 2 == 0 { 3 } else { million + 2 })
      file = host.kernel.close(pid, descriptor) else panic("it was reopened")
      host.park(pid, short_path)
      host.serve(pid, :give(file))
    }
  })

  verify(host.kernel.exit(pid).files.size == million, "an exit hands back every file")
}

fn many_callers(client_count: Int) {
  var host = Host.new(client_count, million)
  Console.print("A million parked processes, in {client_count.with_noun("client", "clients")}")
  measure("call, receive, reply and resume", million, () => {
    host.park_all()
    for at in 0..million { host.serve(host.pids[at], :refuse(13)) }
  })

  host.park_all()
  measure("a signal and a resume, all over the queue", million, () => {
    for step in 0..million { host.interrupt(host.pids[step * 7919 % million]) }
  })

  // The last caller is served here, so it's still the last when they all come back.
  last = host.pids[million - 1]
  measure("call, receive, reply and resume, with all the others away", million, () => {
    for _ in 0..million {
      host.park(last, short_path)
      host.serve(last, :proceed)
    }
  })

  measure("a restart, all over the queue", million, () => {
    for step in 0..million { host.park(host.pids[step * 7907 % million], short_path) }
  })

  measure("interrupting and restarting one of those", million, () => {
    for step in 0..million {
      pid = host.pids[step * 7919 % million]
      host.interrupt(pid)
      host.park(pid, short_path)
    }
  })

  measure("receive, reply and resume, each in the place that it first had", million, () => {
    for at in 0..million { host.serve(host.pids[at], :refuse(13)) }
  })

  host.park_all()
  measure("losing the supervisor, for each call", million, () => {
    verify(host.kernel.lose_supervisor(host.supervisor) == host.pids, "every call fails")
  })

  measure("an exit", million, () => {
    for pid in host.pids {
      verify(host.kernel.exit(pid).history is not none, "it was parked")
    }
  })
}

fn main() {
  Console.print("One process")
  one_caller()
  for client_count in [1, 1000, million] { many_callers(client_count) }
}
