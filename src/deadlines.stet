// Keeps the deadlines of pending requests in order. Each is known by its process's number.

import ./heaps { Heaps }

// A time on the host's own clock. It has nothing to do with the kernel's ticks.
pub type Time = u64

// A heap's keys are Ints, so this much is taken from each time to fit it in one.
const offset: i128 = 1 << 63
const only_heap: u32 = 0

pub type Deadlines { heaps: Heaps }
  claim every process: u32 {
    if @heaps.membership(process) is some(found) { found.heap == only_heap }
  }

pub fn Deadlines.new() -> Deadlines {
  claim every process: u32 { result.time(process) is none }

  Deadlines { heaps: Heaps.new() }
}

// Returns a process whose deadline is the earliest.
pub fn Deadlines.first(self) -> u32? {
  claim if result is some(first) { @time(first) is not none }
  claim every process: u32 {
    if @time(process) is some(time) {
      result is some(first) and @time(first) is some(earliest) and earliest <= time
    }
  }

  @heaps.first(only_heap)
}

pub fn Deadlines.add(edit self, process: u32, time: Time) {
  proved require @time(process) is none
  claim @time(process) == time and changes_only(process, old self, self)

  @heaps.push(only_heap, process, Int(i128(time) - offset))
}

pub fn Deadlines.remove(edit self, process: u32) {
  proved require @time(process) is not none
  claim @time(process) is none and changes_only(process, old self, self)

  @heaps.remove(only_heap, process)
}

// The claims are written in terms of these definitions, which are never compiled.

pub spec fn Deadlines.time(self, process: u32) -> Time? {
  Time((try @heaps.membership(process)).key + offset)
}

spec fn changes_only(process: u32, before: Deadlines, after: Deadlines) -> Bool {
  every other: u32 { other == process or after.time(other) == before.time(other) }
}
