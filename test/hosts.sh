#!/bin/sh
# Releases hosts that are separate projects, and add the package as README.md says.
set -eu
. test/hosts/steps.sh

new_host removes_a_client <<'END'
import vendor/syscall_proxy { Filter, Kernel }

fn main() {
  var kernel = Kernel.new()
  client = kernel.add_client(kernel.add_supervisor(), Filter.new())
  kernel.remove_client(client)
  Console.print("removed")
}
END
expect_release removes_a_client "removed"
