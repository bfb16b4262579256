import syscall_proxy { Answer }
import ./world { World, events, filter }

test "a process that exits while it's queued is never heard of" {
  var world = World.new()
  _ = world.park(world.pid)
  other = world.park(world.kernel.spawn(world.client))
  history = world.kernel.exit(world.pid).history else panic("it was parked")
  expect events(history) == [:queued, :exited] and history.outcome() is none
  expect world.receive() == other and world.receive() is none
}

test "a late answer doesn't reach the process that reuses the number" {
  var world = World.new()
  answer = each(Answer.refuse(1), Answer.give(70), Answer.proceed)
  late = world.park_and_receive(world.pid)
  history = world.kernel.exit(world.pid).history else panic("it was parked")
  expect events(history) == [:queued, :received, :exited]
  expect world.kernel.reply(world.supervisor, late, answer) fails :too_late

  expect world.kernel.spawn(world.client) == world.pid
  expect world.kernel.reply(world.supervisor, late, answer) fails :too_late
  id = world.park_and_receive(world.pid)
  expect world.kernel.reply(world.supervisor, late, answer) fails :too_late
  expect world.kernel.is_pending(id) and world.kernel.file(world.pid, 3) is none
}

test "an exit hands back a file that the process never heard of, and its heir doesn't get it" {
  var world = World.new()
  id = world.park_and_receive(world.pid)
  world.kernel.reply(world.supervisor, id, :give(70))

  exited = world.kernel.exit(world.pid)
  expect exited.files == [70]
  expect exited.history.map(history => events(history))
    == [:queued, :received, :decided(:opened(3, 70)), :exited]

  expect world.kernel.spawn(world.client) == world.pid and world.kernel.file(world.pid, 3) is none
}

test "a process exits only once" {
  var world = World.new()
  expect world.kernel.exit(world.pid).history is none
  expect world.kernel.exit(world.pid) fails :no_such_process
  expect world.kernel.signal(world.pid) fails :no_such_process
  expect world.kernel.resume(world.pid) fails :no_such_process
}

test "a client can be removed once it's empty, and its id then names nothing" {
  var world = World.new()
  expect world.kernel.remove_client(world.client) fails :has_processes
  _ = world.kernel.exit(world.pid)
  world.kernel.remove_client(world.client)
  expect world.kernel.add_client(world.supervisor, filter()) != world.client
  expect world.kernel.spawn(world.client) fails :no_such_client
  expect world.kernel.remove_client(world.client) fails :no_such_client
}
