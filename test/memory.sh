#!/bin/sh
# Checks that a supervisor's memory follows what it has now, and not the most that it ever had.
set -eu

mkdir -p tmp
stet build test/memory/main.stet -o tmp/memory
tmp/memory
