#!/bin/sh
# This takes a few seconds. It fails if a list of 5,000 items makes uses much slower than one of 2.
set -e
work=$(mktemp -d)
trap 'rm -r "$work"' EXIT
stet build bench/lists.stet -o "$work/lists"
timeout 120 "$work/lists"
