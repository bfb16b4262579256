// Longer stories, each of which crosses several rules. s and t are supervisors, a1 is the first
// process of the client A, and so on.

import syscall_proxy { Entry, Filter, Limits, Pid, Registers, Signature }
import ./world { World, open }

const keys = "/etc/keys\0"

// Starts a process of a new client, whose filter selects open with each signature in turn.
fn World.spawn_with(edit self, signatures: [Signature]) -> Pid {
  var filter = Filter.new()
  for signature in signatures { filter.select(open, signature) }
  @client = @kernel.add_client(@supervisor, filter)
  @kernel.spawn(@client)
}

fn registers(first: u64, second: u64 = 0) -> Registers { [first, second, 0, 0, 0, 0] }

test "a file that's given several times comes back once for each descriptor" {
  var world = World.new()
  (a1, a2) = (world.pid, world.kernel.spawn(world.client))
  expect world.open_file(a1, 700) == :opened(3, 700)
  expect world.open_file(a1, 701) == :opened(4, 701)
  expect world.open_file(a1, 700) == :opened(5, 700)
  expect world.open_file(a2, 700) == :opened(3, 700)

  expect world.kernel.close(a1, 3) == 700
  expect world.kernel.file(a1, 5) == 700 and world.kernel.file(a2, 3) == 700
  expect world.open_file(a1, 701) == :opened(3, 701)
  expect world.kernel.exit(a1).files == [701, 701, 700] and world.kernel.exit(a2).files == [700]
}

test "a move and a timeout each take one tick, and an early time and a late reply take none" {
  var world = World.new()
  t = world.kernel.add_supervisor()
  (a1, b1) = (world.add_plug_in(1, limit: 1)[0], world.pid)
  id = world.park_all([a1, b1], deadline: 10)[0]
  n = (world.kernel.history(id) else panic("it's queued")).entries()[0].at
  expect world.receive() == id
  expect world.kernel.tell_time(9) == []
  world.kernel.move_client(world.client, t)
  expect world.kernel.tell_time(10) == [a1, b1].sorted()
  expect world.kernel.reply(world.supervisor, id, :proceed) fails :too_late

  expect world.kernel.resume(a1)?.history.entries() == [
    Entry { at: n, event: :queued },
    Entry { at: n + 2, event: :received },
    Entry { at: n + 4, event: :decided(:timed_out) },
    Entry { at: n + 5, event: :resumed },
  ]

  expect world.kernel.resume(b1)?.history.entries() == [
    Entry { at: n + 1, event: :queued },
    Entry { at: n + 4, event: :decided(:timed_out) },
    Entry { at: n + 6, event: :resumed },
  ]
}

test "a lost supervisor hides a bad address, until the client is moved" {
  var world = World.new()
  (a1, t) = (world.spawn_with([[:string]]), world.kernel.add_supervisor())
  _ = world.kernel.lose_supervisor(world.supervisor)
  expect world.kernel.call(a1, open, registers(10), keys) == :no_supervisor

  world.kernel.move_client(world.client, t)
  expect world.kernel.call(a1, open, registers(10), keys) == :bad_arguments(:bad_address)
  expect world.kernel.receive(t) is none
  expect world.kernel.call(a1, open, registers(5), keys) is :parked(_)
  expect world.kernel.receive(t)?.arguments.bytes(0)?.utf8_lossy() == "keys"
}

test "a null buffer stays null through a move and a timeout, and its size is never kept" {
  var world = World.new()
  (a1, t) = (world.spawn_with([[:nullable(:buffer(1))]]), world.kernel.add_supervisor())
  expect world.kernel.call(a1, open, registers(0, 4), keys, deadline: 10) is :parked(_)
  world.kernel.move_client(world.client, t)
  seen = world.kernel.receive(t) else panic("the call was parked")
  expect world.kernel.tell_time(10) == [a1]
  resumed = world.kernel.resume(a1) else panic("the call timed out")
  expect resumed.outcome == :timed_out

  expect world.kernel.call(a1, open, registers(5, 4), keys) is :parked(_)
  next = world.kernel.receive(t) else panic("the call was parked")
  expect next.arguments.bytes(0)?.utf8_lossy() == "keys"
  for request in [seen, resumed.history.request] {
    expect request.arguments.is_null(0) and request.arguments.size() == 0
  }

  for request in [seen, resumed.history.request, next] {
    expect request.arguments.value(1) is none and request.arguments.bytes(1) is none
    expect not request.arguments.is_null(1)
  }
}

test "of two bad arguments, the first decides the error" {
  var world = World.new(Limits { max_request_bytes: 4 })
  a1 = world.spawn_with([[:string, :record(5)]])
  b1 = world.spawn_with([[:record(5), :string]])
  expect world.kernel.call(a1, open, registers(10, 0), keys) == :bad_arguments(:bad_address)
  expect world.kernel.call(b1, open, registers(0, 10), keys) == :bad_arguments(:too_large)
  expect world.receive() is none
}

test "selecting a call again replaces its signature" {
  var world = World.new()
  a1 = world.spawn_with([[:string], [:value]])
  expect world.kernel.call(a1, open, registers(10), keys) is :parked(_)
  seen = world.kernel.receive(world.supervisor) else panic("the call was parked")
  expect seen.arguments.value(0) == 10 and seen.arguments.size() == 0
}

test "the process number that was freed last is reused first, by any client" {
  var world = World.new()
  a = [world.pid, world.kernel.spawn(world.client), world.kernel.spawn(world.client)]
  expect a == [0, 1, 2]
  for pid in [a[0], a[2]] { _ = world.kernel.exit(pid) }
  expect world.add_plug_in(3) == [2, 0, 3]
}
