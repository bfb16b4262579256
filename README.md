# syscall_proxy
A simulated kernel facility, in the manner of Linux's seccomp user notification. It parks a process
that makes a selected system call, copies the arguments once, and queues them for a supervisor. The
supervisor refuses the call, answers with a new descriptor, or lets it continue on the copy. Either
side may die, and the caller may get a signal, at any stage. For slow calls, there are
[patience, deadlines and limits](#slow-calls). After a crash, or for an upgrade, a plug-in can
[move to another supervisor](#crashes-and-upgrades).

A `Kernel` is a plain value that never waits and does no input or output. Your program, the *host*,
keeps the processes' memory, schedules them, and runs the calls that are let through. It has one
kernel for all of its supervisors, and never goes back to a saved copy. A client is a plug-in with
any number of processes, and no threads. A process makes one call at a time.

## Using it
Add the package with `stet add path/to/this/folder vendor/syscall_proxy`.

```stet
import vendor/syscall_proxy { File, Filter, Kernel }

const open = 2

fn main() {
  var filter = Filter.new(), kernel = Kernel.new()
  filter.select(open, [:string, :value])
  supervisor = kernel.add_supervisor()
  pid = kernel.spawn(kernel.add_client(supervisor, filter))

  // A plug-in calls open. Its first register points to the path, at address 4 of its memory.
  admission = kernel.call(pid, open, [4, 0, 0, 0, 0, 0], "..../fonts/serif\0")
  if admission is not :parked(_) { return }

  while kernel.receive(supervisor) is some(request) {
    is_allowed = request.arguments.bytes(0) == "/fonts/serif".bytes
    kernel.reply(supervisor, request.id, if is_allowed { :give(File(700)) } else { :refuse(13) })
      catch error {
        // This reply gave nothing. If you opened a file just for it, close that here.
        Log.line("{request.id}: {error}")
        if error is :no_free_descriptor { kernel.reply(supervisor, request.id, :refuse(24)) }
      }
  }

  if kernel.resume(pid) is some(resumed) {
    Console.print("{resumed.outcome}")  // opened(3, 700)
  }
}
```
[demo/main.stet](demo/main.stet) goes on to a swapped path, a reused process number, a signal, a
lost supervisor and a move. Build it with `stet build demo/main.stet -o tmp/demo`.

| Call | What it does |
|-|-|
| `add_supervisor()` | Adds a supervisor. There may be many. |
| `add_client(supervisor, filter)`, `remove_client(client)` | A client is one plug-in. Its processes share one place in the supervisor's turns. |
| `move_client(client, supervisor)` | Sends a client's queued requests and later calls to another supervisor. |
| `spawn(client)` | Starts a process, and returns its number. |
| `call(pid, number, registers, memory)` | Returns `parked`, `not_selected` (run it as usual), or one of two failures for the caller: `bad_arguments` and `no_supervisor`. |
| `receive(supervisor)` | Returns the request whose turn it is, if any is queued. |
| `reply(supervisor, id, answer)` | Answers with `refuse(errno)`, `give(file)` or `proceed`. If it fails, nothing has changed, except that a late one frees a request that's in hand. [Don't repeat one](#replies-and-files). |
| `resume(pid)` | Returns the outcome and the history, or none if the caller has to go on waiting. After `continued`, run the call on `history.request.arguments`. |
| `signal(pid)` | Interrupts a call that has no outcome yet. To restart it, call again. |
| `exit(pid)` | Ends a process, and returns its open files and the history of any call that it was in. |
| `lose_supervisor(supervisor)` | Fails its pending calls, and returns the processes to resume. |
| `file(pid, descriptor)`, `close(pid, descriptor)` | Look up or close a descriptor that a reply installed. |
| `tell_time(time)` | Times out the pending requests whose deadlines have come, and returns the processes to resume. |
| `earliest_deadline()` | Returns the earliest deadline of any pending request, if there is one. |
| `history(id)`, `is_pending(id)` | Look at a request that hasn't ended. |

A filter gives each of a call's arguments, up to six, a kind: `value`, `string`, `record(size)`, or
`buffer(position)`, whose size is in another register. An address is a position in `memory`.
`Limits` sets the most bytes in a request, 8,192 by default, and the range of descriptors. The kernel
knows only of those that a reply installed. If your host opens any itself, as for a continued `open`,
raise `first_descriptor` from 3 and number them below it.

Address 0 is ordinary, unless you mark a string, buffer or record as *nullable*, as in
`filter.select(utimensat, [:value, :nullable(:string), :nullable(:record(32)), :value])`. Such an
argument is null if its register is 0. Nothing is copied for it, so it counts no bytes, and is never out
of reach or too large, whatever its size. At any other address, it's copied as usual. A request's
`arguments` tell them all apart:

| The argument at position `n` is | `value(n)` | `bytes(n)` | `is_null(n)` |
|-|-|-|-|
| a value | the value | none | false |
| a string, buffer or record | none | its bytes, which may be empty | false |
| null | none | none | true |
| left out by the filter | none | none | false |

| If the request is | A signal | The caller's exit | Losing the supervisor | Telling a time at or after its deadline |
|-|-|-|-|-|
| queued | withdraws it, as `interrupted` | withdraws it | fails it | withdraws it, as `timed_out` |
| received | interrupts it, and the answer is `too_late`, unless its client is patient | ends it, and the answer is `too_late` | fails it | times it out, and the answer is `too_late` |
| answered | changes nothing | hands any new file back to the host | changes nothing | changes nothing |

Clients have places in their supervisor's turns, and processes in their client's queue.
- When a process parks, it and its client each get the last place, unless they have one.
- `receive` serves the earliest-placed client that has a request queued and isn't full, and within it
  the earliest-placed process that has one. Those that are passed over keep their places.
- A process gives up its place only when its request is received, or it exits. So after a signal or a
  timeout withdraws a queued request, the next call that it parks stands where that one stood, whatever
  it is.
- A client gives up its place only when it's served, moved or removed. Once served or moved, it goes to
  the back of its supervisor's turns if it has a request queued, and otherwise has no place.
- A new process or client never inherits a place.

A history lists `queued`, `received`, `decided(outcome)`, and `resumed` or `exited`, as far as they
happened, each with a tick of the kernel's clock. `resume` or `exit` hands it over once, and the
kernel then forgets it, so memory doesn't grow with the number of calls. Only the id of a request
that's in hand under a limit is kept longer, until it's freed or its client is removed. Losing the
supervisor doesn't drop those ids. Later moves may, and they don't pile up over many crashes.

## Replies and files
**A supervisor is done with a request once a reply is accepted or `too_late`, and mustn't send
another.** The kernel forgets ended requests, so a repeat can't be told from a late reply. Both are
`too_late`, though after a repeated `give` the caller may be using the file. After `no_free_descriptor`
the supervisor isn't done, and has to reply again. It learns of a signal or a timeout when its reply
is rejected, so it has to be ready to undo its work.

A rejection says only that *this* reply gave nothing. So close the file that it offered only if no
accepted reply has given that file, to this caller or another, and you won't offer it again. A file
that was given comes back to the host from `close` or `exit`, once for each descriptor. If you give one
file several times, count them, and keep it open until the last has come back.

## Slow calls
Each of these is optional.

**Patience.** After `add_client(supervisor, filter, is_patient: true)`, a signal doesn't interrupt a
request of that client once it's received. `signal` returns false and records nothing, so the host has
to keep the signal, and deliver it after the caller resumes.

**Deadlines.** `call(pid, number, registers, memory, deadline: time)` takes a time on the host's own
clock, from 0 to 2^64 − 1, which the supervisor sees as `request.deadline`. Give it again on a restart.
Only `tell_time` times a call out, and the kernel doesn't remember the time. So sleep no later than
`earliest_deadline()`, tell the time, and resume the processes that it returns.

**A limit on work in hand.** After `add_client(supervisor, filter, limit: 2)`, the client is *full*
while the supervisor has two of its requests *in hand*. Its calls still park, but `receive` passes it
over. A request is in hand from when it's received until that supervisor replies to it, and the reply
is accepted or `too_late`. A signal, a timeout or an exit frees nothing, since the worker is still busy.

**A supervisor has to reply to every request that it receives,** even one that it knows is no longer
pending, until it's [done with it](#replies-and-files). Each that it drops uses up part of the
client's limit for good.

## Crashes and upgrades
To recover from a crash, report the loss, add another supervisor, and move each plug-in to it. The
kernel doesn't list a supervisor's clients, so keep that list in the host.

```stet
fn recover(edit kernel: Kernel, crashed: SupervisorId, plug_ins: [ClientId]) -> SupervisorId {
  woken = kernel.lose_supervisor(crashed)
  successor = kernel.add_supervisor()
  for plug_in in plug_ins {
    // Pass over a plug-in that has been removed.
    kernel.move_client(plug_in, successor) catch :no_such_client { continue }
  }

  // These calls have failed as `supervisor_lost`. Return an error to each caller, or call again.
  for pid in woken { _ = kernel.resume(pid) }
  successor
}
```
Before you make a call again, see whether its history has `received`. If so, the crashed supervisor
may have done some of the work. To spare the calls that are only queued, move the plug-ins first, and
then report the loss.

To upgrade a supervisor, move its clients while it runs, let it answer what it has received, and then
call `lose_supervisor`.

- A moved client keeps its id, filter, patience and limit. Its processes keep their numbers, their
  descriptors and their places within it.
- Its queued requests go with it, unchanged. One that has been received stays with the supervisor that
  received it. Only that one can answer it, and it fails if that one is lost.
- The client starts with nothing in hand, so one that was left full is served at once. The exception is
  a move back to a supervisor that still has its requests in hand. Those count again, as that supervisor
  would otherwise pass the limit.
- A move wakes nobody, and adds nothing to a history.
- It fails with `no_such_client`, or else with `no_such_supervisor` if the new one has been lost.
  Otherwise, a move to the supervisor that the client already has changes nothing.

## What's proved
These hold for any filters, limits and order of calls. The claims are in
[syscall_proxy.stet](syscall_proxy.stet), and [proved.stet](proved.stet) has those about many steps.

- **Admission.** A process keeps the filter that its client was given. A call is `not_selected` exactly
  when it isn't in that filter. Any other is parked, unless the reason given is true: the client's
  supervisor is lost, an argument is out of reach, or the arguments pass the limit.
- **Arguments.** A request holds exactly the values and bytes that its signature picks out of the
  registers and memory, within the limit. An argument is null exactly when it's nullable and its
  register is 0. It then has no value or bytes, and is never the one that's out of reach or too large.
  A request never changes, so a caller resumes with what the supervisor saw.
- **Turns.** A parked call is queued for its client's supervisor until it's received, interrupted,
  timed out, failed or ended by an exit. `receive` returns none only if every client with a request
  queued for that supervisor is full. Places follow the rules under [Using it](#using-it) exactly. So
  while one client waits, its supervisor serves no other client twice. A full client isn't waiting.
- **Restarts.** Signals, timeouts and being full cost nobody a place. Once a client has queued a request,
  it stays ahead of every client that's served after that, until it's served, moved or removed. It's
  passed over only while it's full or has nothing queued. In the same way, a process keeps its
  place within its client until it's served or exits, even through a move.
- **Answers.** A reply is accepted only for a pending request, which is one with no outcome yet, and
  only from the supervisor that received it. The outcome is the one that the reply asked for.
  A request that has ended never comes back, whoever has its process number, and an outcome never
  changes. A rejected reply changes nothing, except that a late one frees a request that's in hand.
  A `refuse` or `proceed` for a pending request that the supervisor has received is always accepted.
  Every refusal that a caller resumes with has an errno from 1 to 4095.
- **Descriptors.** Only an accepted `give` adds one. It's the lowest free one within the limits, the
  outcome names it, and it's still open for that file when the caller resumes. A `give` for a pending
  request that the supervisor has received is rejected only if none is free. `close` closes and returns
  just the one that it's given, and `exit` returns exactly the process's open files, in the order of
  their descriptors. A request gives its caller no file until a reply to it is accepted.
- **Signals.** A signal interrupts its process's pending call, unless the client is patient and the
  request has been received. Then it changes nothing. Only a signal interrupts a call.
- **Lost supervisors.** Losing a supervisor fails every pending call that's queued for it or that it
  received, even from a client that has since moved. It returns just their processes, once each, and
  changes no other request. Nothing else gives `supervisor_lost`, and nobody is left waiting for a lost
  supervisor.
- **Deadlines.** A request keeps the deadline that its call was given. `tell_time` times out every
  pending request whose deadline is at or before the time, and changes no other. It returns just their
  processes, once each and lowest first, and if there are none it changes nothing at all. Nothing else
  gives `timed_out`. `earliest_deadline` is exactly the earliest of any pending request.
- **Limits.** No supervisor ever has more of a client's requests in hand than the client's limit. The
  client is full only when its present supervisor has that many. A request stays in a live
  supervisor's hand until that one gives a reply that's accepted or too late. No signal, timeout, exit
  or move frees it, and nor does another supervisor's reply.
- **Moves.** A request is received at most once, and only by the supervisor that its client has at that
  moment. It then stays with that supervisor. Only a move changes a client's supervisor, and it takes
  along just that client's queued requests. It ends no request, and changes no history, outcome or
  descriptor. A move to the supervisor that the client already has changes nothing at all.
- **Other processes.** `spawn`, `call`, `receive`, `reply`, `resume`, `signal`, `close` and `exit`
  change no call or descriptor but those of the one process concerned.
- **Histories.** Each event is recorded by the step that it describes, with that step's tick, and
  never changes. Only `resume` and `exit` end a request, and they hand over its whole history, once.
  `entries` lists exactly a history's events, oldest first.
- **Misuse.** A method fails with a `HostError` only when that error is true, and then changes nothing.
- **Panics.** No method that changes a kernel panics, unless the clock or a count passes 2^56, or
  there are 2^32 processes, clients or supervisors at once. No index is out of range anywhere.

## Where the proofs stop
- They're about the kernel's calls, and not the host. It's up to the host to report each signal and
  death, and to run a continued call on the request's copy.
- They're about one kernel. Don't give it another's ids, or, after restoring a saved copy, ids that
  were given out since the save. It can take them for its own, and answer the wrong call.
- Only what the signature picks out is copied. If a record or a value holds an address, the caller
  can still change what that points to, so don't let such a call `proceed` on the strength of it.
- A place is only of use with a request queued. It's up to the host to resume an interrupted process
  and let it call again.
- A call that's interrupted after it was received has had its turn. A process that's always signaled
  before its supervisor replies gets its turns, but never an answer, unless its client is patient.
- They don't say that a supervisor ever calls `receive` or `reply`, or that the host tells the time.
  Turns count the requests that are received, and not the time spent on them.
- A limit belongs to one client. If the host removes a plug-in's client and adds another, the new one
  starts with nothing in hand, though workers may still be busy with the old one's requests. It also
  counts each supervisor apart, so after a move the old and the new one may each have that many.
- A client that's moved goes to the back, so a host that keeps moving one can keep it from being served.
- They don't cover time, or running out of memory.

## What's only tested, or checked as it runs
- Tested against slow models, over generated and long random runs: which process number is reused,
  and which error wins when arguments are both out of reach and too large. The models check the proved
  rules too, with clients that have different filters.
- Other tests cover the default limits on bytes and on the first descriptor, and race callers,
  workers, signals, a clock, moves and crashes as tasks.
- Scripts in test/ check a supervisor's memory, and a test runs this page's `recover`. Those in slow/ release
  separate projects that add the package, for all its operations together and for each alone.
- A signature with more than six arguments, a position outside 0 to 5, an errno outside 1 to 4095, or a
  limit below 1 panics where it's made. For a number from outside, `Errno.of(number)` and
  `WorkLimit.of(number)` return none instead.

## Speed
A call's steps take constant time, apart from copying its bytes. A call that takes a place back takes
logarithmic time to queue and to leave the queue, and passing over those that are full or have nothing
queued takes none. A deadline or a limit adds logarithmic time to a request, and `tell_time` visits only
those that it times out. Descriptors take logarithmic time, an exit visits the process's descriptors,
and a move visits its client's queued requests. Losing a supervisor visits its own processes, and those
that were moved away and haven't called since. These are averages, since a step sometimes resizes or
sweeps a table. Resizing takes about 20 ms for a client with a million requests in hand.
[bench/load.stet](bench/load.stet) measured these on one core:

| Call, receive, reply and resume | Time |
|-|-:|
| With a path of 31 bytes | 50 ns |
| With 8,192 bytes | 190 ns |
| With a million processes parked, in one client or a million | 210 ns |
| With a million restarted, in a scattered order | 1,300 ns |
| With a million other clients full | 65 ns |

With a million deadlines pending, timing out one call and making it again takes about 1,000 ns. On a
machine about half as fast, a move took 150 ns for each of a million queued requests, and moving a
client with one took 45 ns, beside a million others.

A supervisor's memory follows what it has now, since each of its tables shrinks once three quarters of
its entries have gone. Moving 100,000 queued requests through 200 live supervisors peaks at 45 MB,
against 42 MB through two. The kernel does keep room for the most processes, clients and supervisors
that it has had at once, and a process for the most descriptors.
