#!/bin/sh
# Two senders run while the worker composes a digest of 3,000,000 reactions. Bob's quiet hours begin
# 0.5 s before his can deliver, and Eve's 0.5 s after hers has. Ann chooses hers meanwhile.
set -eu

cat > send <<'END'
#!/bin/sh
to=$(cut -c8-10)
test "$to" = ann || sleep 1
echo "$to $(date +%s)" >> sent
END
chmod +x send

at() { date -u -d "@$((start + $1)).$2" +%T.%3N; }
pace() { printf '{"type":"pace","person":"%s","zone":"UTC","at":["%s"]}\n' "$1" "$2"; }
quiet() {
  printf '{"type":"quiet_hours","person":"%s","zone":"UTC","from":"%s","until":"%s"}\n' "$@"
}

{
  echo '{"type":"comment","id":"c","to":"bob","actor":"cy","post":"q"}'
  echo '{"type":"comment","id":"c","to":"eve","actor":"cy","post":"q"}'
  seq 3000000 | sed 's/.*/{"type":"reaction","id":"&","to":"ann","actor":"u&","post":"p"}/'

  # The worker logs this bad line once it has read all the events, so the script can wait for that.
  # It's also why the worker exits with 1.
  echo 'the end'
  for _ in $(seq 900); do grep -qs 'skipped line' log || sleep 0.1; done

  start=$(($(date +%s) + 5))
  echo "$start" > start
  pace bob "$(at 0 5)"
  pace eve "$(at 0 5)"
  pace ann "$(at 0 8)"
  quiet bob "$(at 1 0)" "$(at 9 0)"
  quiet eve "$(at 2 0)" "$(at 9 0)"
  while test "$(date +%s)" -le "$start"; do sleep 0.01; done
  quiet ann "$(at 2 0)" "$(at 9 0)"
} | "$PROGRAM" --state state --sender ./send --settle 1h --longest 1h 2> log || test $? = 1

# Whether Eve's and Ann's are in time depends on the machine.
start=$(cat start)
test "$(cut -d ' ' -f 1 sent | sort | paste -s -d ' ')" = 'ann bob eve'
test "$(sed -n 's/^bob //p' sent)" -ge $((start + 9))
for at in $(cut -d ' ' -f 2 sent); do
  test "$at" -lt $((start + 2)) || test "$at" -ge $((start + 9))
done
