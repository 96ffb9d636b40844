#!/bin/sh
# Runs the example client against the built relay, as README.md does.
set -e
client="$(dirname "$0")/../examples/client.py"
address="127.0.0.1:$PORT"
mkfifo listening shout-ready quote-ready

CALLER_TOKENS=ann:demo-token-for-ann \
  CONVERTER_TOKENS=shout:demo-token-for-shout,quote:demo-token-for-quote \
  "$PROGRAM" --listen "$address" > listening &
relay=$!
trap 'kill $relay; wait' EXIT  # The converters exit when the relay does.
read -r _ < listening

RELAY_TOKEN=demo-token-for-shout "$client" "$address" offer 'tr a-z A-Z' \
  accepts=txt produces=caps preserves=clauses > shout-ready &
RELAY_TOKEN=demo-token-for-quote "$client" "$address" offer 'sed "s/^/> /"' \
  accepts=caps produces=md preserves=clauses,case > quote-ready &
read -r _ < shout-ready
read -r _ < quote-ready

export RELAY_TOKEN=demo-token-for-ann
echo '1. The tenant pays.' > lease.txt
said=$("$client" "$address" convert lease.txt lease.md from=txt to=md essential=clauses optional=case)
test "$said" = 'chain txt shout caps quote md
done 22 lost=case'
test "$(cat lease.md)" = '> 1. THE TENANT PAYS.'

"$client" "$address" convert lease.txt refused.md from=txt to=md essential=case 2>&1 |
  grep -q '^error no-chain'
test ! -e refused.md
