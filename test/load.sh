#!/bin/sh
# Runs the benchmark for the answers that it checks, with a million of everything.
set -eu

mkdir -p tmp
stet build bench/load.stet -o tmp/load
tmp/load
