#!/bin/sh
# Tests the crash recovery that README.md shows, as it's written there.
set -eu

mkdir -p tmp
{
  echo 'import syscall_proxy { ClientId, Kernel, SupervisorId }'
  sed -n '/^fn recover(/,/^}/p' README.md
} >tmp/recovery.stet

cat >tmp/recovery.tests <<'END'
import syscall_proxy { Filter, Pid }

fn filter() -> Filter {
  var selected = Filter.new()
  selected.select(2, [])
  selected
}

fn park(edit kernel: Kernel, pid: Pid) { expect kernel.call(pid, 2, [0; 6], "") is :parked(_) }

test "recovery passes over a removed client, and finishes" {
  var kernel = Kernel.new()
  s = kernel.add_supervisor()
  clients = List.filled_by(3, _ => kernel.add_client(s, filter()))
  (b1, c1) = (kernel.spawn(clients[1]), kernel.spawn(clients[2]))
  kernel.remove_client(clients[0])
  for pid in [b1, c1] { park(edit kernel, pid) }

  successor = recover(edit kernel, s, clients)
  expect kernel.receive(s) fails :no_such_supervisor
  for pid in [b1, c1] { expect kernel.resume(pid) fails :not_parked }
  for pid in [c1, b1] { park(edit kernel, pid) }
  expect List.filled_by(3, _ => kernel.receive(successor)?.id.pid) == [c1, b1, none]
  expect kernel.move_client(clients[0], successor) fails :no_such_client
}

// What has become of a plug-in by the time of the crash. The host may list one twice.
type State = removed | idle | queued | received | answered | interrupted | moved_away
type PlugIn { state: State, is_listed_twice: Bool }

test "after a recovery, every client that's left is served" (plug_ins: List<PlugIn>) {
  var kernel = Kernel.new(), clients = List<ClientId>(), left = List<(Pid, State)>()
  s = kernel.add_supervisor()
  for PlugIn { state, is_listed_twice } in plug_ins {
    client = kernel.add_client(s, filter(), limit: 1)
    clients.grow_by(if is_listed_twice { 2 } else { 1 }, client)
    if state is :moved_away { kernel.move_client(client, kernel.add_supervisor()) }
    if state is :removed {
      kernel.remove_client(client)
    } else {
      left.push((kernel.spawn(client), state))
    }
  }

  for (pid, state) in left {
    if state is not :received | :answered | :interrupted { continue }
    park(edit kernel, pid)
    request = kernel.receive(s) else panic("it has just called")
    if state is :answered { kernel.reply(s, request.id, :proceed) }
    if state is :interrupted { expect kernel.signal(pid) }
  }

  for (pid, state) in left {
    if state is :queued { park(edit kernel, pid) }
  }

  successor = recover(edit kernel, s, clients)
  for (pid, state) in left {
    if state is :answered | :interrupted { expect kernel.resume(pid) is not none }
    park(edit kernel, pid)
    expect kernel.receive(successor)?.id.pid == pid
  }
}
END

stet test tmp/recovery.stet
