#!/bin/sh
# Runs the largest inputs as `stet run` builds them. That tests each `require`, even those that a
# release proves, so one that loops over a list can make a call take quadratic time. Each of these
# needs seconds, and would then need minutes.
set -eu
work=$(mktemp -d)
trap 'rm -rf "$work"' EXIT
for name in million large_search; do
  stet build --dev "test/$name.stet" -o "$work/$name"
  timeout 60 "$work/$name"
done
