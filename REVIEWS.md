# Reviews

## 2027-01-09, at e49d267
No bug found: no wrong answer, lost call or descriptor, panic or slow step.

### What was tried
All of it ran in programs outside the project, which added the package as a user would.
- A new model, written in Python, agreed with a built host on all 7.1 million random steps. They
  covered every method, stale ids, reused process numbers, moves away and back, tied deadlines up to
  2^64 − 1, huge addresses and sizes, empty and tiny descriptor ranges, and each history's ticks.
- README.md's two examples build and work. Ids can be a host's map keys.
- A string of 2^32 − 1 bytes is copied whole at the highest limit, and one a byte longer is refused.
- Moves stay fast with a million requests queued or in hand, a million idle processes, or 300,000 hung
  supervisors. Ten million upgrades in a row took no more memory than 100,000.
- Each rule that README.md calls proved was read against its claims, and none says more than they do.
  The prover refused all seven slips that were tried in scratch copies, six of them in helpers that
  the claims share with the code.

### For the owner to decide
README.md or NOTES.md names each of the first five, and each was seen.
1. **A move back doesn't start afresh, though the ticket says that a move does.** A has a limit of 1.
   a1 and a2 call, S receives a1, and A is moved to T and back. S's `receive` gives none until S replies
   to a1, where the ticket would give a2. That would put two in S's hand, against rule 9.
2. **An id from another kernel, or from after a saved copy, can approve the wrong call.** Two kernels
   are set up alike, and receive calls for /tmp/ok and /etc/keys. A `proceed` with the first's ids is
   accepted by the second, and /etc/keys continues. The same happens after restoring a copy.
3. **An address inside a record isn't followed.** The caller changed the byte that it pointed to after
   the supervisor's look, and a host that followed it after `proceed` read the new byte.
4. **Removing a client and adding it again resets its limit.** With a limit of 1, doing so 100 times
   left one supervisor with 100 unanswered requests. A host that restarts crashed plug-ins could do this.
5. **A client that keeps being moved can starve.** Moved away and back before each of 1,000 receives,
   beside one busy client, it was never served.
6. **Later moves needn't drop the ids that a lost supervisor had in hand,** though README.md said that
   they do. It affects only memory, and doesn't pile up over crashes. Each of 100 clients left 100,000
   requests in its supervisor's hand, and was then moved 1,000 more times with nothing in hand. Losing
   the supervisor before the first move peaked at 13 MB. Losing it just after peaked at 493 MB. With
   100,000 clients that left 8 each, it was 81 MB and 99 MB.
7. **A live supervisor keeps its memory after a large queue is moved away.** Moving 100,000 queued
   requests through 200 live supervisors peaked at 637 MB, against 40 MB through two.

## 2027-01-09, at 7373fc7
One bug found, in shipping a program that imports the package. No wrong answer, panic or slow step.

### Bug: a host that calls `remove_client` can't be released
**Input.** Make a project with `stet new host tool`, and delete its sample tests. Add the package as
README.md says, with `stet add path/to/this/folder vendor/syscall_proxy`. Put this in src/main.stet,
and run `stet release`.

```stet
import vendor/syscall_proxy { Filter, Kernel }

fn main() {
  var kernel = Kernel.new()
  client = kernel.add_client(kernel.add_supervisor(), Filter.new())
  kernel.remove_client(client)
  Console.print("removed")
}
```
**The right answer** is a released out/main. SPEC.md asks for a package that other programs import,
README.md offers `remove_client`, and a release is how a Stet program ships. Any host that unloads a
plug-in makes this call.

**What it did.** `stet run` prints `removed`, but no release is built:

```
deps/vendor.syscall_proxy/src/turns.stet:151: not proved: `Kernel.remove_client` calls it, and doesn't prove it. The search reached its limit at syscall_proxy.stet:476, …
  It couldn't prove `@processes.first(client) is none`.
release: FAILED: the claim at deps/vendor.syscall_proxy/src/turns.stet:151 isn't proved.
```
- All three hosts that were released with the call failed, one of them README.md's first example with
  an `exit` and a `remove_client` added. All three release without it.
- The host's `stet prove --thorough` fails too. Neither `--fresh` nor `--thorough` gets a release, and
  nor does running `stet prove deps` first, or copying the package's proofs/found/ into the host.
- It doesn't show from inside this project. The package's own `stet release` passes, and so does a
  release of the same program from a subfolder here. So does `stet prove deps` in the host.
- It's older than moves: the package at d5bf3f5 fails in the same way.

### What else was tried
All of it ran in hosts outside the project, and looked where the last review didn't.
- A million random steps gave the same output natively, in a development build, as JavaScript and as
  Wasm. They used registers, files and deadlines around 2^32, 2^53 and 2^64, and the highest
  descriptors. The output was also the same on one thread and on four, with copies of one kernel.
- With no moves, a million steps gave the same answers and ticks as d5bf3f5 does, as the ticket asks.
- A host can't forge an id, or reach into a kernel or its copied bytes: the compiler refused all nine
  tries. Editing a received request, or a filter after `add_client`, changes nothing in the kernel.
- Steps stay fast after 100,000 hung supervisors are lost or a million processes exit, and with call
  numbers and ticks that are spaced by powers of two.
- Three million rounds of adding a client, calling, moving, timing out, crashing, exiting and removing
  it took no more memory than 10,000.

### For the owner to decide
Each was seen. The last review's seven items still stand.
1. **A repeated reply looks just like a late one.** `give(File(700))` is accepted, and the same reply
   is then sent again, as a supervisor that retries might. The second fails as `too_late`, and the
   caller resumes with `opened(3, 700)`. But README.md's example and the comment on `ReplyError` say
   that after a rejection the caller didn't get the file, so close it. That would close a file in use.
2. **README.md's `recover` stops halfway if its list has a removed client.** A is removed, b1 calls,
   and `recover` is given A and B. It fails with `no_such_client` after it has reported the loss, so B
   isn't moved, b1 stays parked, and neither the woken processes nor the successor is returned. Trying
   again with just B fails with `no_such_supervisor`. The host has to finish the job by hand.
3. **A null pointer can't be told from an address.** NOTES.md says that address 0 is ordinary, and the
   request doesn't keep addresses. Linux lets some be null, such as `utimensat`'s path. With /etc/keys
   at the start of memory, such a call reached the supervisor as one for /etc/keys.
