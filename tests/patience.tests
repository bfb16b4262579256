// In these tests, a1 is the first process of the client A, and so on.

import ./world { World, events }

test "signals don't interrupt a patient client's request once it's received" {
  var world = World.new()
  a1 = world.add_plug_in(1, is_patient: true)[0]
  id = world.park_and_receive(a1)
  for _ in 0..3 { expect not world.kernel.signal(a1) }
  expect world.kernel.resume(a1) is none

  world.kernel.reply(world.supervisor, id, :give(700))
  resumed = world.kernel.resume(a1) else panic("the call was answered")
  expect resumed.outcome == :opened(3, 700)
  expect events(resumed.history) == [:queued, :received, :decided(:opened(3, 700)), :resumed]
}

test "a patient client's request is still withdrawn by a signal, and failed with its supervisor" {
  var world = World.new()
  (a1, b1) = (world.add_plug_in(1, is_patient: true)[0], world.add_plug_in(1)[0])
  world.park_all([a1, b1])
  world.interrupt(a1)
  _ = world.park(a1)
  expect world.receive_pids(2) == [a1, b1]
  expect not world.kernel.signal(a1)

  expect world.kernel.lose_supervisor(world.supervisor) == [a1, b1]
  for pid in [a1, b1] { expect world.kernel.resume(pid)?.outcome == :supervisor_lost }
}

test "an exit ends a patient client's request after it's received" {
  var world = World.new()
  a1 = world.add_plug_in(1, is_patient: true)[0]
  id = world.park_and_receive(a1)
  expect world.kernel.exit(a1).history.map(ended => events(ended)) == [:queued, :received, :exited]
  expect world.kernel.reply(world.supervisor, id, :proceed) fails :too_late
}

test "a plug-in whose timer fires during each open gets every answer if it's patient, or none" {
  var world = World.new(), answers = 0
  is_patient = each(false, true)
  a1 = world.add_plug_in(1, is_patient)[0]
  for _ in 0..1000 {
    id = world.park_and_receive(a1)
    _ = world.kernel.signal(a1)
    world.kernel.reply(world.supervisor, id, :proceed) catch :too_late {}
    if world.kernel.resume(a1)?.outcome == :continued { answers += 1 }
  }

  expect answers == if is_patient { 1000 } else { 0 }
}
