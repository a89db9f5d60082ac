#!/bin/sh
# Bounds all the work and memory that Lines takes, through its public calls. `stet eval --cost`
# counts them, and doesn't time anything, so a busy machine gets the same numbers.
#
# Each entry is inserted and then asked for. The memory includes the test's own 48 bytes for each.
set -e
few=2000
many=32000

# Usage: check LENGTH BITS WORK_PER_LEVEL BYTES
check() {
  for order in scattered rising falling inward repeated; do
    stet eval tests/helpers/workloads.tests --cost "fill_and_ask(:$order, :$1, $2, each($few, $many))" |
      awk -v load="$order $1 entries in $2 bits" -v levels=$(($2 + 1)) -v most_work="$3" -v most_bytes="$4" '
        function refuse(why) { print load ": " why; failed = 1 }
        /=> ok \(all 2 cases\)/ { ran = 1 }
        /^ *cost for/ {
          count = $3 + 0
          work[++cases] = $4 / count
          if (work[cases] > most_work * levels) refuse(work[cases] " units of work each")
          if ($9 / count > most_bytes) refuse($9 / count " bytes each")
        }
        END {
          if (!ran || cases != 2) refuse("not measured")
          else if (work[2] > 1.5 * work[1]) refuse("the work for each grows with their number")
          exit failed
        }'
  done
}

for bits in 21 60; do
  check whole $bits 130 172
  check short $bits 250 292
  check long $bits 250 292
done
