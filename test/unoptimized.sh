#!/bin/sh
# Runs million.stet as `stet run` builds it. That tests each `require`, even those that a release
# proves, so one that loops over a list can make a call take quadratic time. This needs seconds, and
# would then need minutes.
set -eu
work=$(mktemp -d)
trap 'rm -rf "$work"' EXIT
stet build --dev test/million.stet -o "$work/million"
timeout 60 "$work/million"
