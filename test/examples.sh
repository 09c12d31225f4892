#!/bin/sh
# This takes a few seconds. It runs each example in README.md and docs/ by itself, in a new program
# as README.md says to, and fails unless it prints the text that's shown after it.
set -e
package=$PWD
work=$(mktemp -d)
trap 'rm -r "$work"' EXIT

awk -v work="$work" '
  /^```stet$/ { file = work "/" (++count) ".stet"; next }
  /^```text$/ { file = work "/" count ".shown"; next }
  /^```/ { file = ""; next }
  file { print > file }
' README.md docs/*.md

cd "$work"
stet new phone tool empty
cd phone
stet add "$package" my/allowances
for example in "$work"/*.stet; do
  cp "$example" src/main.stet
  stet run > "$work/printed"
  diff "${example%.stet}.shown" "$work/printed"
done
