#!/bin/sh
# Releases hosts that are separate projects, and add the package as README.md says.
set -eu
. test/hosts/steps.sh

new_host removes_a_client <<'END'
import vendor/syscall_proxy { Filter, Kernel }

fn main() {
  var kernel = Kernel.new()
  client = kernel.add_client(kernel.add_supervisor(), Filter.new())
  kernel.remove_client(client)
  Console.print("removed")
}
END
expect_release removes_a_client "removed"

readme_example 1 | awk '
  { print }
  /Console.print/ {
    print "    _ = kernel.exit(pid)"
    print "    kernel.remove_client(resumed.history.request.client)"
    print "    Console.print(\"removed\")"
  }' | new_host first_example
expect_release first_example "opened(3, 700)
removed"

new_host every_operation <<'END'
import vendor/syscall_proxy { File, Filter, Kernel }

fn main() {
  var filter = Filter.new(), kernel = Kernel.new()
  filter.select(2, [:string, :value])
  (first, second) = (kernel.add_supervisor(), kernel.add_supervisor())
  client = kernel.add_client(first, filter, is_patient: true, limit: 1)
  pid = kernel.spawn(client)
  :parked(id) = kernel.call(pid, 2, [0; 6], "/a\0", deadline: 9) else panic("it's selected")
  kernel.move_client(client, second)
  Console.print("{kernel.lose_supervisor(first)} {kernel.tell_time(8)}")

  request = kernel.receive(second) else panic("it's queued")
  Console.print("{kernel.signal(pid)} {kernel.is_pending(id)} {kernel.earliest_deadline() == 9}")
  kernel.reply(second, request.id, :give(File(700)))
  Console.print("{kernel.history(id)?.entries().size == 3} {kernel.resume(pid) is not none}")
  Console.print("{kernel.file(pid, 3) == 700} {kernel.close(pid, 3) == 700}")
  Console.print("{kernel.exit(pid).files}")
  kernel.remove_client(client)
}
END
for operation in $(readme_operations); do
  grep -q "kernel\.$operation(" "$hosts/every_operation/src/main.stet" ||
    { echo "every_operation doesn't call $operation" >&2; exit 1; }
done
expect_release every_operation "[] []
false true true
true true
true true
[]"

new_host recovery <<END
import vendor/syscall_proxy { ClientId, Filter, Kernel, SupervisorId }

$(readme_example 2)

fn main() {
  var kernel = Kernel.new()
  crashed = kernel.add_supervisor()
  _ = recover(edit kernel, crashed, [kernel.add_client(crashed, Filter.new())])
}
END
cat >"$hosts/recovery/src/main.tests" <<'END'
import vendor/syscall_proxy { Pid }

fn filter() -> Filter {
  var selected = Filter.new()
  selected.select(2, [])
  selected
}

fn park(edit kernel: Kernel, pid: Pid) { expect kernel.call(pid, 2, [0; 6], "") is :parked(_) }

test "recovery passes over a removed client, and finishes" {
  var kernel = Kernel.new()
  s = kernel.add_supervisor()
  clients = List.filled_by(3, _ => kernel.add_client(s, filter()))
  (b1, c1) = (kernel.spawn(clients[1]), kernel.spawn(clients[2]))
  kernel.remove_client(clients[0])
  for pid in [b1, c1] { park(edit kernel, pid) }

  successor = recover(edit kernel, s, clients)
  expect kernel.receive(s) fails :no_such_supervisor
  for pid in [b1, c1] { expect kernel.resume(pid) fails :not_parked }
  for pid in [c1, b1] { park(edit kernel, pid) }
  expect List.filled_by(3, _ => kernel.receive(successor)?.id.pid) == [c1, b1, none]
  expect kernel.move_client(clients[0], successor) fails :no_such_client
}

// What has become of a plug-in by the time of the crash. The host may list one twice.
type State = removed | idle | queued | received | answered | interrupted | moved_away
type PlugIn { state: State, is_listed_twice: Bool }

test "after a recovery, every client that's left is served" (plug_ins: List<PlugIn>) {
  var kernel = Kernel.new(), clients = List<ClientId>(), left = List<(Pid, State)>()
  s = kernel.add_supervisor()
  for PlugIn { state, is_listed_twice } in plug_ins {
    client = kernel.add_client(s, filter(), limit: 1)
    clients.grow_by(if is_listed_twice { 2 } else { 1 }, client)
    if state is :moved_away { kernel.move_client(client, kernel.add_supervisor()) }
    if state is :removed {
      kernel.remove_client(client)
    } else {
      left.push((kernel.spawn(client), state))
    }
  }

  for (pid, state) in left {
    if state is not :received | :answered | :interrupted { continue }
    park(edit kernel, pid)
    request = kernel.receive(s) else panic("it has just called")
    if state is :answered { kernel.reply(s, request.id, :proceed) }
    if state is :interrupted { expect kernel.signal(pid) }
  }

  for (pid, state) in left {
    if state is :queued { park(edit kernel, pid) }
  }

  successor = recover(edit kernel, s, clients)
  for (pid, state) in left {
    if state is :answered | :interrupted { expect kernel.resume(pid) is not none }
    park(edit kernel, pid)
    expect kernel.receive(successor)?.id.pid == pid
  }
}
END
release recovery
