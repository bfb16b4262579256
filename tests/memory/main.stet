// Passes a large load through supervisors that all stay alive, 199 times, and checks that the peak
// memory is at most twice what it was after once. A peak never falls, so each load needs a run of
// its own.
import syscall_proxy { Pid, RequestId }
import unix { Process }
import /bench/host { Host, verify }

const path = "/a\0"
const load_size = 20_000

// A call that takes its place back is kept in another table than a new one is.
fn restart(edit host: Host, pid: Pid) {
  host.interrupt(pid)
  host.park(pid, path)
}

// Gives the supervisor a client that stays, so that its tables are never quite empty.
fn add_resident(edit host: Host) {
  pid = host.kernel.spawn(host.kernel.add_client(host.supervisor, host.filter))
  host.park(pid, path)
  restart(edit host, pid)
}

fn peak_memory() -> Int {
  :ok(_, _, bytes) = Process.resource_usage() else panic("the peak memory can be read")
  bytes
}

fn check_rounds<E>(round: fn() fails E) fails E {
  round()
  early = peak_memory()
  for _ in 1..199 { round() }
  late = peak_memory()
  Console.print("{early / 1_000_000} MB after the first round, and {late / 1_000_000} MB after all")
  verify(late <= 2 * early, "memory follows what the supervisors have now")
}

fn one_queue() {
  var host = Host.new(1, 100_000)
  host.park_all(path)
  check_rounds(() => { _ = host.move_all() })
  for at in 0..host.pids.size { _ = host.receive(host.pids[at]) }
}

// What becomes of the load's calls under each supervisor, before its clients move on.
type Fate = queued | restarted | served | exited

fn passing_load(fate: Fate, client_count: Int) {
  var host = Host.new(client_count, load_size, limit: load_size)
  if fate is :queued | :restarted { host.park_all(path) }
  check_rounds(() => {
    _ = host.move_all()
    match fate {
      :queued => add_resident(edit host)
      :restarted => {
        for at in 0..load_size { restart(edit host, host.pids[at]) }
        add_resident(edit host)
      }
      :served => {
        host.park_all(path)
        for id in List.filled_by(load_size, at => host.receive(host.pids[at])) {
          host.kernel.reply(host.supervisor, id, :proceed)
          _ = host.kernel.resume(id.pid)
        }

        add_resident(edit host)
      }
      :exited => {
        add_resident(edit host)
        visitors =
          List.filled_by(load_size, at => host.kernel.spawn(host.clients[at % client_count]))
        for pid in visitors { host.park(pid, path) }
        for pid in visitors { _ = host.kernel.exit(pid) }
      }
    }
  })
}

// In each round, a new client leaves a request in the hands of many supervisors. All but one reply.
fn passing_hands() {
  var host = Host.new(0, 0)
  supervisors = List.filled_by(load_size, _ => host.kernel.add_supervisor())
  check_rounds(() => {
    client = host.kernel.add_client(host.supervisor, host.filter, limit: 1)
    pid = host.kernel.spawn(client)
    var held = List<RequestId>()
    for supervisor in supervisors {
      host.kernel.move_client(client, supervisor)
      host.supervisor = supervisor
      host.park(pid, path)
      held.push(host.abandon(pid))
    }

    for at in 1..held.size {
      host.kernel.reply(supervisors[at], held[at], :proceed) catch :too_late { continue }
    }
  })
}

fn main() {
  match Env.args() {
    ["one_queue"] => one_queue()
    ["hands"] => passing_hands()
    [name, count] => passing_load(
      Fate.from_name(name) else panic("that's no fate"),
      count.to_int() else panic("that's no count of clients"),
    )
    else => panic("test/memory.sh lists the loads")
  }
}
