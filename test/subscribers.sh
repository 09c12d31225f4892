#!/bin/sh
# This takes a few seconds. If a call searched or copied every subscription or every use, it would
# take many minutes.
set -e
work=$(mktemp -d)
trap 'rm -r "$work"' EXIT
stet build bench/subscribers.stet -o "$work/subscribers"
timeout 90 "$work/subscribers" > "$work/report"
grep -x '1,000,000 uses stood in the way of cancelling sooner' "$work/report"
grep -x '100,000 cancellations were undone' "$work/report"
grep -x '100,000 changes of plan were refused, and then made' "$work/report"
