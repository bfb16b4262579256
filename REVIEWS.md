# Reviews

## 2027-01-09, at e49d267
No bug found: no wrong answer, lost call or descriptor, panic or slow step.

### What was tried
All of it ran in programs outside the project, which added the package as a user would.
- A new model, written in Python, agreed with a built host on all 7.1 million random steps. They
  covered every method, stale ids, reused process numbers, moves away and back, tied deadlines up to
  2^64 − 1, huge addresses and sizes, empty and tiny descriptor ranges, and each history's ticks.
- README.md's two examples build and work. Ids can be a host's map keys.
- A string of 2^32 − 1 bytes is copied whole at the highest limit, and one a byte longer is refused.
- Moves stay fast with a million requests queued or in hand, a million idle processes, or 300,000 hung
  supervisors. Ten million upgrades in a row took no more memory than 100,000.
- Each rule that README.md calls proved was read against its claims, and none says more than they do.
  The prover refused all seven slips that were tried in scratch copies, six of them in helpers that
  the claims share with the code.

### For the owner to decide
README.md or NOTES.md names each of the first five, and each was seen.
1. **A move back doesn't start afresh, though the ticket says that a move does.** A has a limit of 1.
   a1 and a2 call, S receives a1, and A is moved to T and back. S's `receive` gives none until S replies
   to a1, where the ticket would give a2. That would put two in S's hand, against rule 9.
2. **An id from another kernel, or from after a saved copy, can approve the wrong call.** Two kernels
   are set up alike, and receive calls for /tmp/ok and /etc/keys. A `proceed` with the first's ids is
   accepted by the second, and /etc/keys continues. The same happens after restoring a copy.
3. **An address inside a record isn't followed.** The caller changed the byte that it pointed to after
   the supervisor's look, and a host that followed it after `proceed` read the new byte.
4. **Removing a client and adding it again resets its limit.** With a limit of 1, doing so 100 times
   left one supervisor with 100 unanswered requests. A host that restarts crashed plug-ins could do this.
5. **A client that keeps being moved can starve.** Moved away and back before each of 1,000 receives,
   beside one busy client, it was never served.
6. **Later moves needn't drop the ids that a lost supervisor had in hand,** though README.md said that
   they do. It affects only memory, and doesn't pile up over crashes. Each of 100 clients left 100,000
   requests in its supervisor's hand, and was then moved 1,000 more times with nothing in hand. Losing
   the supervisor before the first move peaked at 13 MB. Losing it just after peaked at 493 MB. With
   100,000 clients that left 8 each, it was 81 MB and 99 MB.
7. **A live supervisor keeps its memory after a large queue is moved away.** Moving 100,000 queued
   requests through 200 live supervisors peaked at 637 MB, against 40 MB through two.
