type Process = u32 where it < 10

// Each step gives a process a deadline, or takes away the one that it has.
test "the first process has the earliest deadline that's left" (steps: List<(Process, Time)>) {
  var deadlines = Deadlines.new(), times = Map<u32, Time>()
  for (process, time) in steps {
    if times.swap_remove(process) is none {
      deadlines.add(process, time)
      times[process] = time
    } else {
      deadlines.remove(process)
    }

    expect deadlines.first().map(first => times[first]) == times.values().min()
  }
}

test "times stay in order across the whole of the host's clock" {
  times: List<Time> = [u64.max_value(), 1 << 63, (1 << 63) - 1, 0]
  var deadlines = Deadlines.new(), order = List<u32>()
  for process, time in times { deadlines.add(u32(process), time) }
  while deadlines.first() is some(first) {
    order.push(first)
    deadlines.remove(first)
  }

  expect order == [3, 2, 1, 0]
}
