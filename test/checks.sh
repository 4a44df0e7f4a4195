#!/bin/sh
# Runs the named checks of speed and fullness side by side, or with no names, all but door_loads.
# They're built first, since a .stet script isn't optimized and would take ten times as long.
set -e
[ $# -gt 0 ] || set -- growth hard_cargo drawn_cargo large_loads
mkdir -p tmp
stet build checks/main.stet -o tmp/checks

jobs=
for check in "$@"; do
  tmp/checks "$check" &
  jobs="$jobs $!"
done

status=0
for job in $jobs; do wait "$job" || status=1; done
exit $status
