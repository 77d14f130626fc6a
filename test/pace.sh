#!/bin/sh
# Times plans in which millions of items wait, on an optimized build.
set -eu

scratch=$(mktemp -d)
trap 'rm -rf "$scratch"' EXIT

stet build tests/timed_pace.stet -o "$scratch/pace"
timeout 120 "$scratch/pace"
