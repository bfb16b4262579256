test "a client with many requests gets no more turns than one with few" {
  var turns = Turns.new()
  for process in 10..14 { turns.add(0, 1, u32(process), process) }
  turns.add(0, 2, 20, 20)
  turns.add(0, 3, 30, 30)
  turns.add(0, 3, 31, 31)

  var order = List<u32>()
  while turns.next(0, 40 + order.size) is some(process) { order.push(process) }
  expect order == [10, 20, 30, 11, 31, 12, 13]
}

test "a full client is passed over, and still gets and keeps its place" {
  var turns = Turns.new()
  is_full_first = each(false, true)
  if is_full_first { turns.mark_full(0, 1) }
  turns.add(0, 1, 10, 1)
  turns.add(0, 1, 11, 2)
  if not is_full_first { turns.mark_full(0, 1) }
  turns.add(0, 2, 20, 3)
  turns.add(0, 3, 30, 4)
  expect turns.next(0, 5) == 20

  for process in [10, 11] { turns.withdraw(0, 1, u32(process)) }
  turns.add(0, 1, 11, 6)
  turns.add(0, 1, 10, 7)
  turns.clear_full(0, 1)
  expect List.filled_by(4, at => turns.next(0, 8 + at)) == [10, 30, 11, none]
}

test "a client's number isn't full once it's forgotten" {
  var turns = Turns.new()
  turns.mark_full(0, 1)
  turns.forget_client(1)
  turns.add(0, 1, 10, 1)
  expect turns.next(0, 2) == 10
}

test "a moved client goes last, and isn't full, and its processes keep their order" {
  var turns = Turns.new()
  turns.add(0, 1, 11, 1)
  turns.add(0, 1, 10, 2)
  turns.add(1, 2, 20, 3)
  if each(false, true) { turns.mark_full(0, 1) }
  turns.move_client(0, 1, 1, 4)
  expect turns.next(0, 5) is none
  expect List.filled_by(4, at => turns.next(1, 5 + at)) == [20, 11, 10, none]
}

test "a client that's moved with nothing queued has no place" {
  var turns = Turns.new()
  turns.add(0, 1, 10, 1)
  turns.withdraw(0, 1, 10)
  turns.move_client(0, 1, 1, 2)
  turns.add(1, 2, 20, 3)
  turns.add(1, 1, 10, 4)
  expect List.filled_by(3, at => turns.next(1, 5 + at)) == [20, 10, none]
}

// Each client has three processes, and each supervisor has three clients.
type Process = u32 where it < 18
type Supervisor = u32 where it < 2
type Step = toggle(Process) | next(Supervisor)

test "processes keep their order, and no client is served twice while another waits" (
  steps: List<Step>,
) {
  var turns = Turns.new(), queued = List<u32>(), placed = List<u32>()

  // For each client, those that have been served since it last was, or began to wait.
  var overtakers = List.filled(6, List<u32>())
  for at, step in steps {
    match step {
      :toggle(process) => if queued.has(process) {
        turns.withdraw(process / 9, process / 3, process)
        queued.retain(other => other != process)
      } else {
        turns.add(process / 9, process / 3, process, at + 1)
        queued.push(process)
        placed.push_unique(process)
      }
      :next(supervisor) => {
        process = turns.next(supervisor, at + 1) else {
          expect not queued.any(other => other / 9 == supervisor)
          continue
        }

        client = process / 3
        expect process / 9 == supervisor
        expect placed.first_where(other => other / 3 == client and queued.has(other)) == process
        queued.retain(other => other != process)
        placed.retain(other => other != process)
        for waiting in 0..6 {
          if waiting / 3 != supervisor { continue }
          expect not overtakers[waiting].has(client)
          overtakers[waiting].push(client)
        }

        overtakers[client].clear()
      }
    }

    for client in 0..6 {
      if not queued.any(process => process / 3 == client) { overtakers[client].clear() }
    }
  }
}
