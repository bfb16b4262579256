import syscall_proxy { Pid }
import ./world { World, filter }

const readme: [u8] = embed "../README.md"
const source: [u8] = embed "recovery.stet"

test "README.md shows the recovery that's tested here" {
  start = source.find_bytes("fn recover(") else panic("recovery.stet defines it")
  expect readme.contains(concat(["```stet\n", source[start..], "```"]))
}

test "recovery passes over a removed client, and finishes" {
  var world = World.new()
  s = world.supervisor
  clients = List.filled_by(3, _ => world.kernel.add_client(s, filter()))
  (b1, c1) = (world.kernel.spawn(clients[1]), world.kernel.spawn(clients[2]))
  world.kernel.remove_client(clients[0])
  world.park_all([b1, c1])

  successor = recover(edit world.kernel, s, clients)
  expect world.kernel.receive(s) fails :no_such_supervisor
  for pid in [b1, c1] { expect world.kernel.resume(pid) fails :not_parked }
  world.park_all([c1, b1])
  expect world.receive_pids(3, by: successor) == [c1, b1, none]
  expect world.kernel.move_client(clients[0], successor) fails :no_such_client
}

// What has become of a plug-in by the time of the crash. The host may list one twice.
type State = removed | idle | queued | received | answered | interrupted | moved_away
type PlugIn { state: State, is_listed_twice: Bool }

test "after a recovery, every client that's left is served" (plug_ins: List<PlugIn>) {
  var world = World.new(), clients = List<ClientId>(), left = List<(Pid, State)>()
  s = world.supervisor
  for PlugIn { state, is_listed_twice } in plug_ins {
    client = world.kernel.add_client(s, filter(), limit: 1)
    clients.grow_by(if is_listed_twice { 2 } else { 1 }, client)
    if state is :moved_away {
      world.kernel.move_client(client, world.kernel.add_supervisor())
    }

    if state is :removed {
      world.kernel.remove_client(client)
    } else {
      left.push((world.kernel.spawn(client), state))
    }
  }

  for (pid, state) in left {
    if state is not :received | :answered | :interrupted { continue }
    id = world.park_and_receive(pid)
    if state is :answered { world.kernel.reply(s, id, :proceed) }
    if state is :interrupted { expect world.kernel.signal(pid) }
  }

  for (pid, state) in left {
    if state is :queued { _ = world.park(pid) }
  }

  successor = recover(edit world.kernel, s, clients)
  for (pid, state) in left {
    if state is :answered | :interrupted { expect world.kernel.resume(pid) is not none }
    _ = world.park(pid)
    expect world.receive(by: successor)?.pid == pid
  }
}
