#!/bin/sh
# Bounds the work that a Book takes, as test/work.sh does for Lines. Then runs books of 100,000
# plans through an optimized build, which checks its own tables and choices.
set -e

# Each plan has two tiers. A call's work is what it adds to that of filling the book.
for bits in 21 50; do
  for count in 500 4000; do
    stet eval tests/helpers/workloads.tests --cost "fill_and_use(each(Work.all), $bits, $count)" |
      awk -v load="$count plans in $bits bits" -v plans=$count -v levels=$((bits + 1)) '
        function limit(what, units, most) {
          if (units > 0 && units <= most) return
          print load ": " units " units of work " what
          failed = 1
        }
        /=> ok \(all 4 cases\)/ { ran = 1 }
        /^ *cost for/ { work[$3] = $4 }
        END {
          limit("to add a tier", work["adding:"] / (2 * plans), 400 * levels)
          limit("for a quote", (work["quoting:"] - work["adding:"]) / plans, 75 * levels)
          limit("for each tier in a table", (work["tabling:"] - work["adding:"]) / (2 * plans), 200 * levels)
          limit("for each tier and month", (work["choosing:"] - work["adding:"]) / (2 * plans * 11), 130)
          exit failed || !ran
        }'
  done
done

mkdir -p tmp
stet build bench/plans.stet -o tmp/plans
tmp/plans
