// In these tests, a1 is the first process of the client A, and so on.

import syscall_proxy { Pid }
import ./world { World, filter }

// The first process of a new client.
fn newcomer(edit world: World) -> Pid {
  world.kernel.spawn(world.kernel.add_client(world.supervisor, filter()))
}

fn park_all(edit world: World, pids: [Pid]) {
  for pid in pids { _ = world.park(pid) }
}

fn interrupt(edit world: World, pid: Pid) {
  expect world.kernel.signal(pid)
  expect world.kernel.resume(pid)?.outcome == :interrupted
}

fn receive(edit world: World, count: Int) -> List<Pid?> {
  List.filled_by(count, _ => world.receive()?.pid)
}

test "a process that's signaled more often than its turn comes round gets its share" {
  var world = World.new(), served = Map<Pid, Int>()
  is_one_client = each(false, true)
  pids = List.filled_by(11, _ => {
    if is_one_client { world.kernel.spawn(world.client) } else { newcomer(edit world) }
  })

  park_all(edit world, pids)
  for count in 1..=11_000 {
    id = world.receive() else panic("everyone is waiting")
    served.increment(id.pid)
    world.kernel.reply(world.supervisor, id, :proceed)
    expect world.kernel.resume(id.pid)?.outcome == :continued
    _ = world.park(id.pid)
    if count % 9 == 0 {
      interrupt(edit world, pids[10])
      _ = world.park(pids[10])
    }
  }

  expect pids.map(pid => served.get(pid) else 0) == List.filled(11, 1000)
}

test "a client that's passed over keeps its place" {
  var world = World.new()
  (a1, a2) = (world.pid, world.kernel.spawn(world.client))
  (b1, c1) = (newcomer(edit world), newcomer(edit world))
  park_all(edit world, [a1, a2, b1, c1])
  interrupt(edit world, b1)
  expect receive(edit world, 2) == [a1, c1]
  _ = world.park(b1)
  expect receive(edit world, 3) == [b1, a2, none]
}

test "clients get their places back in whichever order they return" {
  var world = World.new()
  (a1, b1, c1) = (world.pid, newcomer(edit world), newcomer(edit world))
  park_all(edit world, [a1, b1, c1])
  interrupt(edit world, a1)
  interrupt(edit world, b1)
  park_all(edit world, [b1, a1])
  expect receive(edit world, 3) == [a1, b1, c1]
}

test "a process that's passed over keeps its place in its client's queue" {
  var world = World.new()
  (a1, a2, a3) = (world.pid, world.kernel.spawn(world.client), world.kernel.spawn(world.client))
  b1 = newcomer(edit world)
  park_all(edit world, [a1, a2, a3, b1])
  interrupt(edit world, a1)
  expect receive(edit world, 1) == [a2]
  _ = world.park(a1)
  expect receive(edit world, 3) == [b1, a1, a3]
}

test "a call that's interrupted after it was received has had its turn" {
  var world = World.new()
  (a1, b1) = (world.pid, newcomer(edit world))
  park_all(edit world, [a1, b1])
  expect receive(edit world, 1) == [a1]
  interrupt(edit world, a1)
  _ = world.park(a1)
  expect receive(edit world, 2) == [b1, a1]
}

test "an exit keeps the client's place, and the process's heir doesn't get its own" {
  var world = World.new()
  (a1, a2, b1) = (world.pid, world.kernel.spawn(world.client), newcomer(edit world))
  park_all(edit world, [a1, b1])
  interrupt(edit world, a1)
  _ = world.kernel.exit(a1)
  a3 = world.kernel.spawn(world.client)
  expect a3 == a1
  park_all(edit world, [a2, a3])
  expect receive(edit world, 3) == [a2, b1, a3]
}

test "the call that takes a place back is a new request" {
  var world = World.new()
  first = world.park(world.pid, "/old")
  _ = world.park(newcomer(edit world))
  interrupt(edit world, world.pid)
  second = world.park(world.pid, "/new")
  seen = world.kernel.receive(world.supervisor) else panic("two requests are queued")
  expect seen.id == second and second != first
  expect seen.arguments.bytes(0)?.utf8_lossy() == "/new"
  expect world.kernel.reply(world.supervisor, first, :proceed) fails :too_late
}

test "a new client doesn't get the place of one that was removed" {
  var world = World.new()
  b1 = newcomer(edit world)
  park_all(edit world, [world.pid, b1])
  _ = world.kernel.exit(world.pid)
  world.kernel.remove_client(world.client)
  c1 = newcomer(edit world)
  _ = world.park(c1)
  expect receive(edit world, 2) == [b1, c1]
}
