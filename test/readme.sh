#!/bin/sh
# Runs each example in README.md as a new caller's program. It has to print just what the comments
# after its calls of Console.print say.
set -eu

package=$PWD
work=$(mktemp -d)
trap 'rm -rf "$work"' EXIT

awk -v work="$work" '
  /^```stet/ { file = work "/example" ++count ".stet"; next }
  /^```/ { file = "" }
  file { print > file }
' README.md

stet new "$work/caller" tool empty
cd "$work/caller"
stet add "$package" local/refer
for example in "$work"/example*.stet; do
  cp "$example" src/main.stet
  sed -n 's|.*Console\.print.*// ||p' "$example" > "$work/expected"
  stet run src/main.stet > "$work/printed"
  diff "$work/expected" "$work/printed"
done
