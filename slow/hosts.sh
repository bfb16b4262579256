#!/bin/sh
# Releases hosts that are separate projects, and add the package as README.md says. Run it from the
# package's folder.
set -eu
. slow/steps.sh

new_host removes_a_client <<'END'
import vendor/syscall_proxy { Filter, Kernel }

fn main() {
  var kernel = Kernel.new()
  client = kernel.add_client(kernel.add_supervisor(), Filter.new())
  kernel.remove_client(client)
  Console.print("removed")
}
END
expect_release removes_a_client "removed"

sed -n '/^import vendor/,/^}/p' README.md | awk '
  { print }
  /Console.print/ {
    print "    _ = kernel.exit(pid)"
    print "    kernel.remove_client(resumed.history.request.client)"
    print "    Console.print(\"removed\")"
  }' | new_host first_example
expect_release first_example "opened(3, 700)
removed"

new_host every_operation <<'END'
import vendor/syscall_proxy { File, Filter, Kernel }

fn main() {
  var filter = Filter.new(), kernel = Kernel.new()
  filter.select(2, [:string, :value])
  (first, second) = (kernel.add_supervisor(), kernel.add_supervisor())
  client = kernel.add_client(first, filter, is_patient: true, limit: 1)
  pid = kernel.spawn(client)
  :parked(id) = kernel.call(pid, 2, [0; 6], "/a\0", deadline: 9) else panic("it's selected")
  kernel.move_client(client, second)
  Console.print("{kernel.lose_supervisor(first)} {kernel.tell_time(8)}")

  request = kernel.receive(second) else panic("it's queued")
  Console.print("{kernel.signal(pid)} {kernel.is_pending(id)} {kernel.earliest_deadline() == 9}")
  kernel.reply(second, request.id, :give(File(700)))
  Console.print("{kernel.history(id)?.entries().size == 3} {kernel.resume(pid) is not none}")
  Console.print("{kernel.file(pid, 3) == 700} {kernel.close(pid, 3) == 700}")
  Console.print("{kernel.exit(pid).files}")
  kernel.remove_client(client)
}
END
for operation in $(readme_operations); do
  grep -q "kernel\.$operation(" "$hosts/every_operation/src/main.stet" ||
    { echo "every_operation doesn't call $operation" >&2; exit 1; }
done
expect_release every_operation "[] []
false true true
true true
true true
[]"
