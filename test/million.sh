#!/bin/sh
# Runs a million entries of each kind through an optimized build, which checks its own answers.
set -e
mkdir -p tmp
stet build bench/main.stet -o tmp/million
tmp/million
