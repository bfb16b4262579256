#!/bin/sh
# Releases a host for each operation in README.md's table, with only the calls that it needs to get
# its ids. What a release has to prove, and what it may use to do so, depends on what the host calls.
# Run it from the package's folder.
set -eu
. slow/steps.sh

supervisor='kernel.add_supervisor()'
client="kernel.add_client($supervisor, Filter.new())"
request="(kernel.receive($supervisor) else return).id"

arguments_of() {
  case $1 in
    add_supervisor | earliest_deadline) ;;
    receive | lose_supervisor) echo "$supervisor" ;;
    add_client) echo "$supervisor, Filter.new()" ;;
    remove_client | spawn) echo "$client" ;;
    move_client) echo "$client, $supervisor" ;;
    call) echo 'Pid(0), 2, [0; 6], ""' ;;
    resume | signal | exit) echo 'Pid(0)' ;;
    file | close) echo 'Pid(0), 3' ;;
    reply) echo "$supervisor, $request, :proceed" ;;
    history | is_pending) echo "$request" ;;
    tell_time) echo 0 ;;
    *) echo "arguments_of doesn't know $1" >&2; exit 1 ;;
  esac
}

for operation in $(readme_operations); do
  arguments=$(arguments_of "$operation")
  new_host "only_$operation" <<END
import vendor/syscall_proxy { Filter, Kernel, Pid }

fn main() {
  var kernel = Kernel.new()
  _ = kernel.$operation($arguments)
}
END
  release "only_$operation"
done
