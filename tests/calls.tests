import syscall_proxy { CallNumber, Filter, Limits, Pid }
import ./world { World, events, filter, open }

test "a call that's let through runs on the bytes that the supervisor saw" {
  var world = World.new(), memory = copy "..../tmp/log\0".bytes
  expect world.kernel.call(world.pid, open, [4, 7, 0, 0, 0, 0], memory) is :parked(_)

  memory[4..12].copy_from("/etc/key")
  seen = world.kernel.receive(world.supervisor) else panic("a request is queued")
  expect seen.client == world.client and seen.id.pid == world.pid and seen.number == open
  expect seen.arguments.bytes(0)?.utf8_lossy() == "/tmp/log" and seen.arguments.value(1) == 7

  world.kernel.reply(world.supervisor, seen.id, :proceed)
  resumed = world.kernel.resume(world.pid) else panic("the call was answered")
  expect resumed.outcome == :continued
  expect resumed.history.request.arguments.bytes(0)?.utf8_lossy() == "/tmp/log"
  expect resumed.history.request.arguments.value(1) == 7
}

test "a caller waits until it's answered, and then gets the history" {
  var world = World.new()
  id = world.park(world.pid)
  expect world.kernel.resume(world.pid) is none and world.kernel.is_pending(id)
  expect world.receive() == id and world.receive() is none
  expect world.kernel.resume(world.pid) is none and world.kernel.is_pending(id)
  expect world.kernel.history(id).map(history => events(history)) == [:queued, :received]

  world.kernel.reply(world.supervisor, id, :refuse(13))
  expect not world.kernel.is_pending(id)
  resumed = world.kernel.resume(world.pid) else panic("the call was answered")
  expect resumed.outcome == :refused(13)
  expect events(resumed.history) == [:queued, :received, :decided(:refused(13)), :resumed]
  expect world.kernel.history(id) is none
  expect world.kernel.resume(world.pid) fails :not_parked
}

test "a call that isn't selected, or can't be copied, doesn't park its caller" {
  var world = World.new(Limits { max_request_bytes: 2 })
  expect world.kernel.call(world.pid, 39, [0; 6], "") == :not_selected
  expect world.kernel.call(world.pid, open, [0; 6], "/a") == :bad_arguments(:bad_address)
  expect world.kernel.call(world.pid, open, [0; 6], "/ab\0") == :bad_arguments(:too_large)
  expect world.receive() is none
  expect world.kernel.resume(world.pid) fails :not_parked
}

test "by default, a request holds 8,192 bytes and no more" {
  var world = World.new()
  path = "/".repeat(8192)
  expect world.kernel.call(world.pid, open, [0; 6], "{path}a\0") == :bad_arguments(:too_large)
  _ = world.park(world.pid, path)
  expect world.kernel.receive(world.supervisor)?.arguments.bytes(0)?.utf8_lossy() == path
}

test "only a live process that isn't parked can make a call" {
  var world = World.new()
  _ = world.park(world.pid)
  expect world.kernel.call(world.pid, each(open, 39), [0; 6], "\0") fails :parked
  expect world.kernel.call(Pid(99), open, [0; 6], "\0") fails :no_such_process
}

test "a request is answered once, by the supervisor that received it" {
  var world = World.new()
  stranger = world.kernel.add_supervisor()
  id = world.park(world.pid)
  expect world.kernel.reply(world.supervisor, id, :proceed) fails :not_received
  expect world.kernel.receive(stranger) is none and world.receive() == id
  expect world.kernel.reply(stranger, id, :proceed) fails :not_received

  world.kernel.reply(world.supervisor, id, :refuse(1))
  expect world.kernel.reply(world.supervisor, id, :proceed) fails :too_late
  expect world.kernel.resume(world.pid)?.outcome == :refused(1)
}

test "a repeated answer doesn't reach the process's next call" {
  var world = World.new()
  first = world.park_and_receive(world.pid)
  world.kernel.reply(world.supervisor, first, :proceed)
  _ = world.kernel.resume(world.pid)

  second = world.park_and_receive(world.pid)
  expect world.kernel.reply(world.supervisor, first, :proceed) fails :too_late
  expect world.kernel.is_pending(second) and not world.kernel.is_pending(first)
}

test "a client can't get ahead by starting more processes" {
  var world = World.new()
  busy = List.filled_by(3, _ => world.park(world.kernel.spawn(world.client)))
  quiet = world.park(world.add_plug_in(1)[0])
  expect List.filled_by(5, _ => world.receive()) == [busy[0], quiet, busy[1], busy[2], none]
}

test "changing a filter doesn't affect the clients that already have it" {
  var world = World.new(), wider = filter()
  before = world.kernel.spawn(world.kernel.add_client(world.supervisor, wider))
  wider.select(39, [])
  after = world.kernel.spawn(world.kernel.add_client(world.supervisor, wider))
  expect world.kernel.call(before, 39, [0; 6], "") == :not_selected
  expect world.kernel.call(after, 39, [0; 6], "") is :parked(_)
}

test "a call of any number reaches the supervisor, if it's the one that the filter selects" {
  var world = World.new()
  numbers: List<CallNumber> =
    List.filled_by(1024, n => u32(n)) + [1 << 16, 1 << 31, u32.max_value()]
  for number in numbers {
    var selected = Filter.new()
    selected.select(number, [])
    pid = world.kernel.spawn(world.kernel.add_client(world.supervisor, selected))
    for bit in 0..32 {
      expect world.kernel.call(pid, number ^ (u32(1) << bit), [0; 6], "") == :not_selected
    }

    :parked(id) = world.kernel.call(pid, number, [0; 6], "") else panic("the call is selected")
    seen = world.kernel.receive(world.supervisor)
    expect seen?.id == id and seen?.number == number
  }
}
