import syscall_proxy { Descriptor, Limits }
import ./world { World }

test "a reply installs the lowest free descriptor, in the caller alone" {
  var world = World.new()
  sibling = world.kernel.spawn(world.client)
  expect world.open_file(world.pid, 70) == :opened(3, 70)
  expect world.open_file(world.pid, 71) == :opened(4, 71)
  expect world.kernel.file(world.pid, 3) == 70 and world.kernel.file(sibling, 3) is none

  expect world.kernel.close(world.pid, 3) == 70 and world.kernel.close(world.pid, 3) is none
  expect world.open_file(world.pid, 72) == :opened(3, 72)
  expect world.kernel.file(world.pid, 4) == 71
}

test "a rejected reply installs nothing" {
  var world = World.new()
  id = world.park(world.pid)
  expect world.kernel.reply(world.supervisor, id, :give(70)) fails :not_received
  expect world.receive() == id
  world.kernel.reply(world.supervisor, id, :refuse(1))
  expect world.kernel.reply(world.supervisor, id, :give(70)) fails :too_late
  expect world.kernel.file(world.pid, 3) is none
}

test "when the table is full, the request stays pending for another answer" {
  var world = World.new(Limits { first_descriptor: 10, descriptor_limit: 11 })
  expect world.open_file(world.pid, 70) == :opened(10, 70)
  id = world.park_and_receive(world.pid)
  expect world.kernel.reply(world.supervisor, id, :give(71)) fails :no_free_descriptor
  expect world.kernel.is_pending(id) and world.kernel.file(world.pid, 11) is none

  world.kernel.reply(world.supervisor, id, :refuse(24))
  expect world.kernel.resume(world.pid)?.outcome == :refused(24)
}

test "a new descriptor can't be closed before its caller has heard of it" {
  var world = World.new()
  id = world.park_and_receive(world.pid)
  world.kernel.reply(world.supervisor, id, :give(70))
  expect world.kernel.close(world.pid, Descriptor(3)) fails :parked
}

test "a repeated reply is too late, though the caller has the file, and it changes nothing" {
  var world = World.new()
  a = world.add_plug_in(3, limit: 1)
  ids = world.park_all(a)
  expect world.receive() == ids[0]
  world.kernel.reply(world.supervisor, ids[0], :give(700))
  expect world.receive() == ids[1]

  expect world.kernel.reply(world.supervisor, ids[0], :give(700)) fails :too_late
  expect world.kernel.resume(a[0])?.outcome == :opened(3, 700)
  expect world.kernel.reply(world.supervisor, ids[0], :give(700)) fails :too_late
  expect world.kernel.file(a[0], 3) == 700 and world.kernel.file(a[0], 4) is none
  expect world.receive() is none
}
