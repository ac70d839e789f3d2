#!/bin/sh
# A set time holds 200,000 reactions back, though they've settled. In the next run, a pace with
# every second of the day releases them as one digest.
set -eu

pace() { printf '{"type":"pace","person":"ann","zone":"%s","at":[%s]}\n' "$1" "$2"; }

pace UTC "$(printf '"%02d:00"' $((($(date -u +%-H) + 12) % 24)))" > events
seq 200000 | sed 's/.*/{"type":"reaction","id":"&","to":"ann","actor":"u&","post":"Trip"}/' >> events

# The worker logs this bad line once it has read all the events, so the script can wait for that.
# It's also why the worker exits with 1.
echo 'the end' >> events

"$PROGRAM" --state state --sender cat --settle 0s < events > sent 2> log &
worker=$!
until grep -qs 'skipped line 200002' log; do kill -0 "$worker"; sleep 0.1; done
sleep 2
kill -TERM "$worker"
code=0
wait "$worker" || code=$?
test "$code" = 1
diff /dev/null sent

seconds=$(seq 0 86399 | awk '{ printf "\"%02d:%02d:%02d\"\n", $1 / 3600, $1 / 60 % 60, $1 % 60 }')
pace Asia/Kolkata "$(echo "$seconds" | paste -s -d ,)" |
  "$PROGRAM" --state state --sender cat --settle 1h --longest 1h > sent
test "$(wc -l < sent)" -eq 1
grep -qF '{"to":"ann","lines":["u1 and 199,999 others reacted to Trip"]' sent
