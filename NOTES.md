# Notes

## Open questions about the spec
None.

## Rules that must always hold
1. The arguments that are acted on are exactly the bytes that the supervisor saw, whatever the caller
   does to its memory afterward.
2. A late answer never reaches a different call, or a new process that has the old one's number.
3. A process gains a descriptor only together with a successful reply, and that reply tells it which.
4. Losing a supervisor fails all of its pending calls, and nobody else's. No selected call gets
   through without a supervisor.
5. Clients take turns, and signals and exits win nobody an extra one: while one client waits, no
   other is served twice. A full client counts as having nothing to receive, and so isn't waiting.
6. Every request ends once, with at most one outcome, and its history says what happened to it.
7. Every refusal that a caller sees has an errno from 1 to 4095.
8. A signal never costs a client or a process its place, and it's served at the first `receive` where
   it has a request to receive and nobody placed earlier does. Nor does a timeout, or being full.
9. A supervisor never has more of a client's requests in hand than its limit, whatever that client's
   processes do. A request is in hand from when it's received until that supervisor replies to it, and
   the reply is accepted or too late.
10. Telling the time leaves no request pending whose deadline has come, and times out no other.
    Nothing else times a call out.
11. No signal interrupts a patient client's request once it's received.

## Other rules that a user would notice
- A host has one kernel, for all of its supervisors, and never goes back to a saved copy.
- A client is a plug-in with any number of processes, and no threads. A process makes one call at a
  time.
- A signal interrupts a call that the supervisor holds, unless its client is patient. The supervisor
  learns of that, or of a timeout, when its answer is rejected, so it has to be ready to undo its work.
- An answer stands once it's given, even if a signal arrives, the deadline comes or the supervisor dies
  before the caller resumes.
- A client's patience and limit are fixed when it's added.
- A call whose deadline has already passed still parks, and can be received and answered until the host
  next tells the time. The host may tell any time, even an earlier one than before.
- Requests that time out together share one tick. Telling a time that wakes nobody takes no tick, and
  nor does a late reply that frees a request.
- Losing a supervisor frees nothing that it had in hand. Removing the client forgets those requests.
- The host numbers the descriptors that it opens itself, below `first_descriptor`.
- Arguments are only copied in. A supervisor can't write to a caller's memory, and addresses inside
  a copied record aren't followed.
- A string's closing zero byte isn't copied, and doesn't count toward the limit.
- Address 0 is an ordinary address, and an empty buffer may have any address.
- A restarted call is a new request, with its own id, copy and history.
- A call that's refused before it's parked makes no request, and so has no history. Rejected answers
  and signals that interrupt nothing aren't in a history either.
- A client can't move to another supervisor. Once its own is lost, its selected calls fail with
  `no_supervisor`, even if their arguments are bad too.
- Process numbers start at 0, and the one that was freed last is reused first.
- A new process has no descriptors. A reply gives it the lowest free one, from 3 by default.
- A parked process can't close a descriptor.
