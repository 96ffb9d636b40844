#!/bin/sh
# Runs the example in README.md as it's written there, on the built relay and this script's port.
set -e
project="$(dirname "$0")/.."

# Prints README.md's fenced block with this number.
block() {
  awk -v wanted="$1" '/^```/ { fences++; next } fences == 2 * wanted - 1' "$project/README.md" |
    sed "s/:7070/:$PORT/"
}

# Stands in for the example's `stet build`.
stet() {
  mkdir tmp
  ln -s "$PROGRAM" tmp/main
}

ln -s "$project/examples" examples
export TMPDIR="$PWD"
trap 'kill $relay; wait' EXIT  # The converters exit when the relay does.
eval "$(block 1)" > said
test "$(cat said)" = "$(block 2)"
test "$(cat "$demo/lease.md")" = '> 1. THE TENANT PAYS.'

RELAY_TOKEN=demo-token-for-ann examples/client.py "127.0.0.1:$PORT" \
  convert "$demo/lease.txt" refused.md from=txt to=md essential=case 2>&1 |
  grep -q '^error no-chain'
test ! -e refused.md

eval "$(block 3)"
trap - EXIT
