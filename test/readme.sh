#!/bin/sh
# Runs each of README.md's examples as a user would, and compares what it prints with the block that
# follows it.
set -e
package=$PWD
user=$(mktemp -d)
trap 'rm -rf "$user"' EXIT
cd "$user"
stet new . tool empty > /dev/null
stet add "$package" local/lichao > /dev/null 2>&1

mkdir -p tmp/examples
awk '
  /^```stet$/ { file = "tmp/examples/" ++count ".source"; next }
  /^```text$/ { file = "tmp/examples/" count ".expected"; next }
  /^```/ { file = ""; next }
  file { print > file }' "$package/README.md"

for source in tmp/examples/*.source; do
  cp "$source" src/main.stet
  stet run > tmp/printed.txt
  diff "${source%.source}.expected" tmp/printed.txt
done
