#!/bin/sh
# Runs the three jobs at full size. The checksums came from a plain Li Chao tree, with one node for
# each curve.
set -e
mkdir -p tmp
stet build bench/jobs.stet -o tmp/jobs
test "$(tmp/jobs book)" = -1668281470430810489279667
test "$(tmp/jobs search)" = 2003493542420
test "$(tmp/jobs typeset)" = 6117604
