// In these tests, a1 is the first process of the client A, and so on.

import ./world { World, events, filter }

test "telling the time ends the requests that are due, whether they're queued or received" {
  var world = World.new()
  (a, b) = (world.add_plug_in(2, is_patient: true), world.add_plug_in(2))
  id = world.park(a[0], deadline: 50)
  world.park_all([a[1], b[0]], deadline: 30)
  _ = world.park(b[1])
  seen = world.kernel.receive(world.supervisor) else panic("four requests are queued")
  expect seen.id == id and seen.deadline == 50
  expect world.kernel.earliest_deadline() == 30
  expect world.kernel.tell_time(29) == []
  expect world.kernel.tell_time(50) == [a[0], a[1], b[0]]

  expect world.kernel.reply(world.supervisor, id, :give(700)) fails :too_late
  resumed = world.kernel.resume(a[0]) else panic("the call timed out")
  expect resumed.outcome == :timed_out and world.kernel.file(a[0], 3) is none
  expect events(resumed.history) == [:queued, :received, :decided(:timed_out), :resumed]
  expect world.kernel.earliest_deadline() is none
  expect world.receive_pids(2) == [b[1], none]
}

test "a deadline ends with its request, and doesn't reach a new process with the same number" {
  var world = World.new()
  a1 = world.pid
  id = world.park_and_receive(a1, deadline: 10)
  world.kernel.reply(world.supervisor, id, :refuse(13))
  expect world.kernel.tell_time(20) == []
  expect world.kernel.resume(a1)?.outcome == :refused(13)

  _ = world.park(a1, deadline: 30)
  _ = world.kernel.exit(a1)
  expect world.kernel.spawn(world.client) == a1
  _ = world.park(a1)
  expect world.kernel.earliest_deadline() is none
  expect world.kernel.tell_time(100) == []
}

test "a request that times out in the queue keeps its places" {
  var world = World.new()
  (a1, b1) = (world.pid, world.add_plug_in(1)[0])
  _ = world.park(a1, deadline: 10)
  _ = world.park(b1)
  expect world.kernel.tell_time(10) == [a1]
  expect world.kernel.resume(a1)?.outcome == :timed_out
  _ = world.park(a1)
  expect world.receive_pids(2) == [a1, b1]
}

test "the kernel doesn't remember the time" {
  var world = World.new()
  expect world.kernel.tell_time(100) == []
  id = world.park_and_receive(world.pid, deadline: 10)
  expect world.kernel.tell_time(9) == []
  world.kernel.reply(world.supervisor, id, :proceed)
  expect world.kernel.resume(world.pid)?.outcome == :continued
}

test "any time can be a deadline, under any supervisor" {
  var world = World.new()
  deadline = each(u64(0), u64(1 << 63), u64.max_value())
  other = world.kernel.spawn(world.kernel.add_client(world.kernel.add_supervisor(), filter()))
  world.park_all([other, world.pid], deadline: deadline)
  expect world.kernel.earliest_deadline() == deadline
  if deadline > 0 { expect world.kernel.tell_time(deadline - 1) == [] }
  expect world.kernel.tell_time(deadline) == [world.pid, other]
}
