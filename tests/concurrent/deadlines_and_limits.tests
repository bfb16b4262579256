// Runs slow workers, callers that give up and a clock as tasks that share one kernel.

import sim
import syscall_proxy { Outcome, Pid, RequestId, Time }
import tasks
import ../world { World }

const limit = 2

// Each method is one step of the kernel, and other tasks may run between any two.
shared port Machine = Host { call, resume, signal, tick, receive, reply }

// `greedy` has the processes of a client that's patient and has a limit.
type Host { world: World, greedy: List<Pid>, time: Time = 0, busy_workers: Int = 0 }

fn Host.is_greedy(self, id: RequestId) -> Bool { @greedy.has(id.pid) }

fn Host.call(edit self, pid: Pid, wait: Time) -> Time {
  _ = @world.park(pid, deadline: @time + wait) catch _ { panic("call") }
  @time + wait
}

fn Host.resume(edit self, pid: Pid, deadline: Time) -> Outcome? {
  resumed = @world.kernel.resume(pid) catch _ { panic("resume") }
  if resumed is none { expect @time < deadline }
  if resumed is some(ended) and ended.outcome is :timed_out { expect @time >= deadline }
  if resumed is some(ended)
      and ended.outcome is :interrupted
      and @is_greedy(ended.history.request.id) {
    expect not ended.history.entries().any(entry => entry.event is :received)
  }

  resumed?.outcome
}

fn Host.signal(edit self, pid: Pid) {
  _ = @world.kernel.signal(pid) catch _ { panic("signal") }
}

fn Host.tick(edit self) {
  @time += 1
  _ = @world.kernel.tell_time(@time)
}

fn Host.receive(edit self) -> RequestId? {
  id = try (@world.receive() catch _ { panic("receive") })
  if @is_greedy(id) { @busy_workers += 1 }
  expect @busy_workers <= limit
  id
}

fn Host.reply(edit self, id: RequestId) {
  @world.kernel.reply(@world.supervisor, id, :proceed) catch error { expect error is :too_late }
  if @is_greedy(id) { @busy_workers -= 1 }
}

fn pause(most: Int) { _ = tasks.sleep(Duration.from_ms(1 + Sim.below(most))) }

// Once the workers have stopped, only a deadline or a signal can end a call. Each wait moves the
// clock on, so the test never ends unless one does.
fn caller(index: Int) {
  pid = Pid(index)
  for _ in 0..3 {
    deadline = Machine.call(pid, Time(1 + Sim.below(20)))
    while Machine.resume(pid, deadline) is none {
      pause(3)
      if Sim.below(4) == 0 { Machine.signal(pid) } else { Machine.tick() }
    }
  }
}

fn worker(_index: Int) {
  for _ in 0..4 {
    held = Machine.receive()
    pause(12)
    if held is some(id) { Machine.reply(id) }
  }
}

test "in any order of tasks, nobody waits past a deadline or ties up more workers than its limit" {
  simulate(only: [], () => {
    var world = World.new()
    greedy = world.add_plug_in(4, is_patient: true, limit: limit)
    with Machine = Host { world, greedy } {
      _ = tasks.all(() => tasks.map_index(5, caller), () => tasks.map_index(4, worker))
    }
  })
}
