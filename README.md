# syscall_proxy
This package lets a program run plug-ins that it doesn't trust, and have trusted code approve their
risky system calls, such as opening a file. It suspends the caller, copies the call's arguments, and
asks for a decision on that copy, so a plug-in can't swap its path once it has been checked. It's a
simulation, in the manner of Linux's seccomp user notification, and makes no real system calls.

- The **host** is your program. It keeps the plug-ins' memory, schedules them, and runs the calls that
  are let through. It owns one `Kernel`, which is a plain value that never waits and does no input or
  output, and it tells that kernel everything that happens.
- A **client** is one plug-in. It has any number of processes, and no threads, so a process makes one
  call at a time. The client's *filter* selects the calls that need approval.
- A **supervisor** is the trusted code that decides. A selected call *parks* its process and becomes a
  *request*, which the supervisor receives. It can refuse the call, answer with an open file, or let the
  call continue. There may be many supervisors, and each client has one.

## A first host
In an empty folder, create a program and add this package to it. Adding it can take a minute.

```sh
stet new . tool empty
stet add path/to/syscall_proxy vendor/syscall_proxy
```
Replace src/main.stet with this. A plug-in asks to open a font, and its supervisor answers with a file.

```stet
import vendor/syscall_proxy { File, Filter, Kernel }

const open = 2

fn main() {
  var filter = Filter.new(), kernel = Kernel.new()
  filter.select(open, [:string, :value])
  supervisor = kernel.add_supervisor()
  pid = kernel.spawn(kernel.add_client(supervisor, filter))

  // A plug-in calls open. Its first register points to the path, at address 4 of its memory.
  admission = kernel.call(pid, open, [4, 0, 0, 0, 0, 0], "..../fonts/serif\0")
  if admission is not :parked(_) { return }

  while kernel.receive(supervisor) is some(request) {
    is_allowed = request.arguments.bytes(0) == "/fonts/serif".bytes
    kernel.reply(supervisor, request.id, if is_allowed { :give(File(700)) } else { :refuse(13) })
      catch error {
        // This reply gave nothing. If you opened a file just for it, close that here.
        Log.line("{request.id}: {error}")
        if error is :no_free_descriptor { kernel.reply(supervisor, request.id, :refuse(24)) }
      }
  }

  if kernel.resume(pid) is some(resumed) {
    Console.print("{resumed.outcome}")  // opened(3, 700)
  }
}
```
Run it.

```sh
stet run
```
It prints this, which says that the plug-in now has descriptor 3 for the file that the host calls 700.

```text
opened(3, 700)
```
[demo/main.stet](demo/main.stet) goes on to a swapped path, a reused process number, a signal, a lost
supervisor and a move. Run it in this package's folder with `stet run demo/main.stet`.

## What's proved
Stet's prover has checked these for any filters, limits and order of calls.

- A request holds exactly the values and bytes that the filter picks out of the caller's registers and
  memory. It never changes, so the caller resumes with what the supervisor saw.
- A late answer never reaches another call, even if a new process has the old one's number. A request
  that has ended never comes back, and an outcome never changes.
- Only an accepted reply gives a process a descriptor, and the caller's outcome names it.
- Losing a supervisor fails all of its calls that have no outcome yet, and changes no other request.
  No call is left parked for a lost supervisor to answer.
- Clients take turns. While one has a request queued and isn't at its limit, its supervisor serves no
  other client twice.
- An operation on one process or request changes no other process's call or descriptors.
- An operation fails with a `HostError` only when that error is true, and then changes nothing.
- No operation that changes a kernel panics, unless the clock or a count passes 2^56, or there are 2^32
  processes, clients or supervisors at once. No index is out of range anywhere.

What the kernel does under [The operations](#the-operations) and [The rules](#the-rules) is proved too,
apart from what the next section lists. The proofs say nothing of your host, so read
[Where the proofs stop](#where-the-proofs-stop).

## What's only tested
- Slow models check which process number is reused, and which error wins when arguments are both out of
  reach and too large. They check the proved rules too, over generated and long random runs.
- Other tests cover the default limits, how many ticks a step takes, and this page's two examples. Some
  race callers, workers, signals, a clock, moves and crashes as concurrent tasks.
- Speed and memory are only measured. That a host can be released is tested for all the operations
  together, and for each alone.
- Some mistakes are only caught as the host runs. A signature with more than six arguments, a position
  outside 0 to 5, an errno outside 1 to 4095, or a limit below 1 panics where it's made. For a number
  from outside, `Errno.of(number)` and `WorkLimit.of(number)` return none instead.

## The operations
These are the methods of a `Kernel`. [syscall_proxy.stet](syscall_proxy.stet) has their types.

| Operation | What it does |
|-|-|
| `add_supervisor()` | Adds a supervisor. |
| `add_client(supervisor, filter)`, `remove_client(client)` | Add a client, or remove one whose processes have all exited. |
| `move_client(client, supervisor)` | Sends a client's queued requests and later calls to another supervisor. |
| `spawn(client)` | Starts a process, and returns its number. |
| `call(pid, number, registers, memory)` | Makes a system call, and parks the process if the filter selects it. |
| `receive(supervisor)` | Returns the request whose turn it is, if there is one. |
| `reply(supervisor, id, answer)` | Answers with `refuse(errno)`, `give(file)` or `proceed`. |
| `resume(pid)` | Returns the outcome and the history, or none if there's no outcome yet. After `continued`, run the call on `history.request.arguments`. |
| `signal(pid)` | Interrupts a call. To restart it, resume the process and call again. |
| `exit(pid)` | Ends a process, and returns its open files and the history of any call that it was in. |
| `lose_supervisor(supervisor)` | Reports that a supervisor has gone, and returns the processes to resume. |
| `file(pid, descriptor)`, `close(pid, descriptor)` | Look up or close a descriptor that a reply installed. |
| `tell_time(time)` | Times out the calls whose deadlines have come, and returns the processes to resume. |
| `earliest_deadline()` | Returns the earliest deadline of any request that has no outcome yet. |
| `history(id)`, `is_pending(id)` | Look at a request that hasn't ended. |

## The rules
### Calls and their arguments
A client keeps the filter that it was given. A call is `not_selected` exactly when it isn't in that
filter, and the host then runs it as usual. Any other is `parked`, unless it fails with `no_supervisor`
because the client's supervisor is lost, or with `bad_arguments` because an argument is out of reach or
too many bytes would be copied. `Limits` sets the most bytes in a request, which is 8,192 by default.

A filter gives each of a call's arguments, up to six, a kind: `value`, `string`, `record(size)`, or
`buffer(position)`, whose size is in another register. An address is a position in `memory`.

Address 0 is ordinary, unless you mark a string, buffer or record as *nullable*, as in
`filter.select(utimensat, [:value, :nullable(:string), :nullable(:record(32)), :value])`. Such an
argument is null exactly when its register is 0. It then counts no bytes, and is never out of reach or
too large, whatever its size. A request's `arguments` tell them all apart:

| The argument at position `n` is | `value(n)` | `bytes(n)` | `is_null(n)` |
|-|-|-|-|
| a value | the value | none | false |
| a string, buffer or record | none | its bytes, which may be empty | false |
| null | none | none | true |
| left out by the filter | none | none | false |

### Stages
A request is *queued* until its supervisor receives it, and *pending* until it has an outcome. It's
received at most once, and only by the supervisor that its client has at that moment. It ends when its
caller resumes or exits. Apart from a reply, only these four things can cut it short:

| If the request is | A signal | The caller's exit | Losing the supervisor | Telling a time at or after its deadline |
|-|-|-|-|-|
| queued | withdraws it, as `interrupted` | withdraws it | fails it, as `supervisor_lost` | withdraws it, as `timed_out` |
| received | interrupts it, and the answer is `too_late`, unless its client is patient | ends it, and the answer is `too_late` | fails it | times it out, and the answer is `too_late` |
| answered | changes nothing | hands any new file back to the host | changes nothing | changes nothing |

`lose_supervisor` and `tell_time` return just the processes whose calls they failed, once each and
lowest first.

### Replies and files
Only the supervisor that received a request can answer it, and only while it's pending. Such a reply is
always accepted, except that a `give` fails with `no_free_descriptor` if the caller has none. The caller
gets the outcome that the reply asked for, and a refusal's errno is always from 1 to 4095. A rejected
reply changes nothing, except that a late one frees a request that's [in hand](#limits).

**A supervisor is done with a request once a reply is accepted or `too_late`, and mustn't send
another.** The kernel forgets ended requests, so a repeat can't be told from a late reply. Both are
`too_late`, though after a repeated `give` the caller may be using the file. After `no_free_descriptor`
the supervisor isn't done, and has to reply again. It learns of a signal or a timeout when its reply is
rejected, so it has to be ready to undo its work.

A rejection says only that *this* reply gave nothing. So close the file that it offered only if no
accepted reply has given that file, to this caller or another, and you won't offer it again. A file that
was given comes back to the host from `close`, or from `exit` in the order of the descriptors, once for
each descriptor. If you give one file several times, count them, and keep it open until the last has
come back.

A `give` installs the lowest free descriptor in the range that `Limits` sets, and it's still open when
the caller resumes. The kernel knows only of those that a reply installed. If your host opens any itself,
as for a continued `open`, raise `first_descriptor` from 3 and number them below it.

### Turns
Clients have places in their supervisor's turns, and processes have places in their client's queue.
- When a process parks, it and its client each get the last place, unless they have one. A new process
  or client never inherits a place.
- `receive` serves the earliest-placed client that has a request queued and isn't [full](#limits), and
  within it the earliest-placed process that has one. Those that are passed over keep their places.
- A process gives up its place only when its request is received, or it exits. So after a signal or a
  timeout withdraws a queued request, the next call that it parks stands where that one stood, whatever
  it is.
- A client gives up its place only when it's served, moved or removed. Once served or moved, it goes to
  the back of its supervisor's turns if it has a request queued, and otherwise has no place.

### Histories
A history lists `queued`, `received`, `decided(outcome)`, and `resumed` or `exited`, as far as they
happened, oldest first. Each has the tick of the kernel's clock at which it happened, and never changes.
`resume` or `exit` hands the whole history over once, and the kernel then forgets it.

### Patience
After `add_client(supervisor, filter, is_patient: true)`, a signal doesn't interrupt a request of that
client once it's received. `signal` returns false and records nothing, so the host has to keep the
signal, and deliver it after the caller resumes.

### Deadlines
`call(pid, number, registers, memory, deadline: time)` takes a time on the host's own clock, from 0 to
2^64 − 1, which the supervisor sees as `request.deadline`. Give it again on a restart. The kernel doesn't
remember the time, and telling one that wakes nobody changes nothing. So sleep no later than
`earliest_deadline()`, tell the time, and resume the processes that it returns.

### Limits
After `add_client(supervisor, filter, limit: 2)`, the client is *full* while its supervisor has two of
its requests *in hand*, and no supervisor ever has more. A full client's calls still park. A request is
in hand from when it's received until that supervisor replies to it, and the reply is accepted or
`too_late`. While that supervisor lives, its worker is still busy, so a signal, a timeout, an exit or a
move frees nothing, and nor does another supervisor's reply.

**A supervisor has to reply to every request that it receives,** even one that it knows is no longer
pending, until it's [done with it](#replies-and-files). Each that it drops uses up part of the client's
limit for good.

### Moves
Only `move_client` changes a client's supervisor.
- The client keeps its id, filter, patience and limit. Its processes keep their numbers, their
  descriptors and their places within it. No request ends, and no history or outcome changes.
- Its queued requests go with it. One that has been received stays with the supervisor that received
  it, and fails if that one is lost.
- The client starts with nothing in hand, so one that was left full is served at once. The exception is
  a move back to a supervisor that still has its requests in hand. Those count again, as that supervisor
  would otherwise pass the limit.
- A move fails with `no_such_client`, or else with `no_such_supervisor` if the new one has been lost.
  Otherwise, a move to the supervisor that the client already has changes nothing.

## Crashes and upgrades
To recover from a crash, report the loss, add another supervisor, and move each plug-in to it. The
kernel doesn't list a supervisor's clients, so keep that list in the host.

```stet
fn recover(edit kernel: Kernel, crashed: SupervisorId, plug_ins: [ClientId]) -> SupervisorId {
  woken = kernel.lose_supervisor(crashed)
  successor = kernel.add_supervisor()
  for plug_in in plug_ins {
    // Pass over a plug-in that has been removed.
    kernel.move_client(plug_in, successor) catch :no_such_client { continue }
  }

  // These calls have failed as `supervisor_lost`. Return an error to each caller, or call again.
  for pid in woken { _ = kernel.resume(pid) }
  successor
}
```
Before you make a call again, see whether its history has `received`. If so, the crashed supervisor
may have done some of the work. To spare the calls that are only queued, move the plug-ins first, and
then report the loss.

To upgrade a supervisor, move its clients while it runs, let it answer what it has received, and then
call `lose_supervisor`.

## Where the proofs stop
- They're about the kernel's operations, and not the host. It's up to the host to report each signal and
  death, and to run a continued call on the request's copy.
- They're about one kernel, so use one for all your supervisors, and never go back to a saved copy. A
  kernel can take another's ids, or those given out since it was saved, for its own, and answer the
  wrong call.
- Only what the signature picks out is copied. If a record or a value holds an address, the caller
  can still change what that points to, so don't let such a call `proceed` on the strength of it.
- A place is only of use with a request queued. It's up to the host to resume an interrupted process
  and let it call again.
- A call that's interrupted after it was received has had its turn. A process that's always signaled
  before its supervisor replies gets its turns, but never an answer, unless its client is patient.
- They don't say that a supervisor ever calls `receive` or `reply`, or that the host tells the time.
  Turns count the requests that are received, and not the time spent on them.
- A limit belongs to one client. If the host removes a plug-in's client and adds another, the new one
  starts with nothing in hand, though workers may still be busy with the old one's requests. It also
  counts each supervisor apart, so after a move the old and the new one may each have that many.
- A client that's moved goes to the back, so a host that keeps moving one can keep it from being served.
- They don't cover how long a step takes, or running out of memory.

## Speed and memory
A call's steps take constant time, apart from copying its bytes, however many clients are passed over.
Taking a place back, a deadline, a limit and a descriptor each add logarithmic time. `tell_time` visits
only the calls that it times out, an exit visits the process's descriptors, and a move visits its
client's queued requests. Losing a supervisor visits its own processes, and those that were moved away
and haven't called since. These are averages, since a step sometimes resizes or sweeps a table, which
takes about 10 ms for a client with a million requests in hand.

All the figures here are from one core of one shared Xeon server. The table has the medians of seven
runs of [bench/load.stet](bench/load.stet), whose fastest were up to about twice as fast.

| Work | Time |
|-|-:|
| Call, receive, reply and resume, with a path of 31 bytes | 100 ns |
| The same, with 8,192 bytes | 370 ns |
| The same, with a million processes parked in one client | 210 ns |
| The same, with a million parked in as many clients | 340 ns |
| The same, with a million in one client restarted in a scattered order | 1,600 ns |
| The same, with a million other clients full | 120 ns |
| Timing out a call and making it again, with a million deadlines pending | 1,600 ns |
| Moving a client with a million requests queued, for each request | 140 ns |
| Moving a client with one request queued, beside a million others | 50 ns |

Memory doesn't grow with the number of calls. Of a request that has ended, only the id of one that's in
hand under a limit is kept, until it's freed or its client is removed. Losing the supervisor doesn't drop
those ids. Later moves may, and they don't pile up over many crashes.

A supervisor's memory follows what it has now, since each of its tables shrinks once three quarters of
its entries have gone. Moving 100,000 queued requests through 200 live supervisors peaks at 45 MB,
against 42 MB through two. The kernel does keep room for the most processes, clients and supervisors
that it has had at once, and a process for the most descriptors.

## Working on the package
[AGENTS.md](AGENTS.md) says what each folder holds and which checks to run, and [NOTES.md](NOTES.md)
has the rules that must always hold, and a few finer ones.
