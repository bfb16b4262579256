# Notes

## Rules that must always hold
1. The arguments that are acted on are exactly the bytes that the supervisor saw, whatever the caller
   does to its memory afterward.
2. A late answer never reaches a different call, or a new process that has the old one's number.
3. A process gains a descriptor only together with a successful reply, and that reply tells it which.
4. Losing a supervisor fails all of its pending calls, and nobody else's. Its calls are those that
   are queued for it, and those that it received, even if their client has moved since. No selected
   call gets through without a supervisor.
5. Clients take turns. A client *waits* while it has a request queued and isn't full, and while one
   waits, no other is served twice. Signals and exits win nobody an extra turn. A signal, a timeout or
   being full never costs a client or a process its place, and it's served at the first `receive`
   where it has a request to receive and nobody placed earlier does. A client that's moved gives up
   its place, and begins a new wait.
6. A request is received at most once, and only by the supervisor that its client has at that moment.
   It ends once, with at most one outcome, and its history says what happened to it.
7. Every refusal that a caller sees has an errno from 1 to 4095.
8. A supervisor never has more of a client's requests in hand than its limit, whatever that client's
   processes do. A request is in hand from when it's received until that supervisor replies to it, and
   the reply is accepted or too late. So after a move back, the requests that this supervisor still has
   in hand count again. Every other move starts afresh.
9. Telling the time leaves no request pending whose deadline has come, and times out no other.
   Nothing else times a call out.
10. No signal interrupts a patient client's request once it's received.
11. A move ends no request, and changes no outcome and no descriptor.
12. An argument is null exactly when it's nullable and its register is 0.
13. A separate project that adds the package can be released, whichever of its operations it uses.

## Other rules that a user would notice
- A client's patience and limit are fixed when it's added.
- A call whose deadline has already passed still parks, and can be received and answered until the host
  next tells the time. The host may tell any time, even an earlier one than before.
- Requests that time out together share one tick. A move to another supervisor takes one, though no
  history shows it. Telling a time that wakes nobody takes none, and nor does a late reply.
- Arguments are only copied in, so a supervisor can't write to a caller's memory.
- A string's closing zero byte isn't copied, and doesn't count toward the limit.
- An empty buffer may have any address. A nullable one at address 0 is null, and not empty.
- A null buffer's size isn't kept, unless the filter also takes that register as a value.
- A restarted call is a new request, with its own id, copy and history.
- A call that's refused before it's parked makes no request, and so has no history. Rejected answers
  and signals that interrupt nothing aren't in a history either.
- A call whose supervisor is lost fails with `no_supervisor`, even if its arguments are bad too.
- Process numbers start at 0, and the one that was freed last is reused first.
- A new process has no descriptors, and a parked process can't close one.
