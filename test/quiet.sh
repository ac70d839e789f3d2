#!/bin/sh
# Quiet hours stop a real sender, along with the process that it started.
set -eu

printf '#!/bin/sh\nsleep 20 &\necho $! > helper\nwait\n' > send
chmod +x send
{
  echo '{"type":"mention","id":"1","to":"ann","actor":"bob","post":"Trip"}'
  for _ in $(seq 200); do test -s helper || sleep 0.1; done
  hour=$(date -u +%-H)
  printf '{"type":"quiet_hours","person":"ann","from":"%02d:00","until":"%02d:00","zone":"UTC"}\n' \
    "$hour" $(((hour + 2) % 24))
} | "$PROGRAM" --state state --sender ./send --mention 0s 2> log &
worker=$!

until grep -qs 'the sender for ann was stopped' log; do kill -0 "$worker"; sleep 0.1; done
kill -TERM "$worker"
wait "$worker"
if kill -0 "$(cat helper)" 2> /dev/null; then
  echo "the sender's helper is still running"
  exit 1
fi
