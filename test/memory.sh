#!/bin/sh
# Checks that a supervisor's memory follows what it has now, and not the most that it ever had.
set -eu

mkdir -p tmp
stet build tests/memory/main.stet -o tmp/memory

status=0
check() {
  printf '%s: ' "$*"
  tmp/memory "$@" || status=1
}

check one_queue
check hands
for fate in queued restarted served exited; do
  for clients in 1 20000; do check $fate $clients; done
done
exit $status
