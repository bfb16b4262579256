// The crash recovery that README.md shows. A test checks that the two are the same.
import syscall_proxy { ClientId, Kernel, SupervisorId }

fn recover(edit kernel: Kernel, crashed: SupervisorId, plug_ins: [ClientId]) -> SupervisorId {
  woken = kernel.lose_supervisor(crashed)
  successor = kernel.add_supervisor()
  for plug_in in plug_ins {
    // Pass over a plug-in that has been removed.
    kernel.move_client(plug_in, successor) catch :no_such_client { continue }
  }

  // These calls have failed as `supervisor_lost`. Return an error to each caller, or call again.
  for pid in woken { _ = kernel.resume(pid) }
  successor
}
