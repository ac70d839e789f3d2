#!/bin/sh
# One post gets 200,000 reactions from 50,000 people, while 500 other people get one each.
set -eu

reactions() {
  awk '{ printf "{\"type\":\"reaction\",\"id\":\"%s\",\"to\":\"%s\",\"actor\":\"%s\",\"post\":\"Trip\"}\n", $1, $2, $3 }'
}

seq 200000 | awk '{ print "a" $1, "star", "u" $1 % 50000 }' | reactions > events
seq 500 | awk '{ print "b" $1, "p" $1, "bob" }' | reactions >> events

mkdir sent
printf '#!/bin/sh\ncat > "$(mktemp sent/XXXXXXXX)"\n' > send
chmod +x send

# The worker logs this bad line once it has read all the events, so the script can wait for that.
# It's also why the worker exits with 1.
echo 'the end' >> events

# The first run only stores the events, so that the burst is one digest however slow the machine is.
"$PROGRAM" --state state --sender ./send --settle 1h --longest 1h < events 2> log &
worker=$!
until grep -qs 'skipped line 200501' log; do kill -0 "$worker"; sleep 0.1; done
kill -TERM "$worker"
code=0
wait "$worker" || code=$?
test "$code" = 1

"$PROGRAM" --state state --sender ./send --settle 0s < /dev/null
test "$(cat sent/* | wc -l)" -eq 501
test "$(cat sent/* | cut -d '"' -f 4 | sort -u | wc -l)" -eq 501
grep -qF '{"to":"star","lines":["u1 and 49,999 others reacted to Trip"]' sent/*
