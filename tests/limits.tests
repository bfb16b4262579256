// In these tests, a1 is the first process of the client A, and so on.

import syscall_proxy { Limits }
import ./world { World, filter }

test "a full client is passed over, and keeps its place" {
  var world = World.new()
  (a, b, c) = (world.add_plug_in(4, limit: 2), world.add_plug_in(3), world.add_plug_in(1))
  ids = world.park_all(a + b)
  expect world.receive_pids(6) == [a[0], b[0], a[1], b[1], b[2], none]
  _ = world.park(c[0])
  world.kernel.reply(world.supervisor, ids[0], :proceed)
  expect world.receive_pids(3) == [a[2], c[0], none]
}

test "after an exit, only its own supervisor's first reply frees a request" {
  var world = World.new()
  a = world.add_plug_in(3, limit: 1)
  id = world.park_and_receive(a[0])
  _ = world.kernel.exit(a[0])
  world.park_all(a[1..])
  expect world.receive() is none

  other = world.kernel.add_supervisor()
  expect world.kernel.reply(other, id, :proceed) fails :too_late
  expect world.receive() is none
  expect world.kernel.reply(world.supervisor, id, :proceed) fails :too_late
  expect world.receive()?.pid == a[1]
  expect world.kernel.reply(world.supervisor, id, :proceed) fails :too_late
  expect world.receive() is none
}

test "a reply that finds no free descriptor frees nothing" {
  var world = World.new(Limits { first_descriptor: 3, descriptor_limit: 3 })
  ids = world.park_all(world.add_plug_in(2, limit: 1))
  expect world.receive() == ids[0]
  expect world.kernel.reply(world.supervisor, ids[0], :give(700)) fails :no_free_descriptor
  expect world.receive() is none
  world.kernel.reply(world.supervisor, ids[0], :refuse(24))
  expect world.receive() == ids[1]
}

test "a signal or a timeout frees nothing, so a restart waits for the late reply" {
  var world = World.new()
  a1 = world.add_plug_in(1, limit: 1)[0]
  first = world.park_and_receive(a1, deadline: 10)
  expect if each(true, false) {
    world.kernel.signal(a1)
  } else {
    world.kernel.tell_time(10) == [a1]
  }

  _ = world.kernel.resume(a1)
  second = world.park(a1)
  expect world.receive() is none

  expect world.kernel.reply(world.supervisor, second, :proceed) fails :not_received
  expect world.receive() is none
  expect world.kernel.reply(world.supervisor, first, :proceed) fails :too_late
  expect world.receive() == second
}

test "a reply to a removed client's request frees nothing for the client that follows it" {
  var world = World.new()
  removed = world.kernel.add_client(world.supervisor, filter(), limit: 1)
  stale = world.park_and_receive(world.kernel.spawn(removed))
  _ = world.kernel.exit(stale.pid)
  world.kernel.remove_client(removed)

  ids = world.park_all(world.add_plug_in(2, limit: 1))
  expect world.receive() == ids[0] and ids[0].pid == stale.pid
  expect world.kernel.reply(world.supervisor, stale, :proceed) fails :too_late
  expect world.receive() is none
}
