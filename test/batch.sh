#!/bin/sh
# Starting hundreds of senders takes a while, and a retraction that comes meanwhile has to count.
set -eu

# Each sender retracts the activity of the last in line, before it reads its own digest.
cat > send <<'END'
#!/bin/sh
echo '{"type":"retraction","id":"399"}' > input
cat >> sent
END
chmod +x send

mkfifo input
"$PROGRAM" --state state --sender ./send --settle 1s --jobs 300 < input &
worker=$!
exec 3> input
seq 100 399 | sed 's/.*/{"type":"comment","id":"&","to":"p&","actor":"bob","post":"Trip"}/' >&3

touch sent
until test "$(wc -l < sent)" -ge 299; do kill -0 "$worker"; sleep 0.1; done
exec 3>&-
wait "$worker"
test "$(grep -c '"to":"p399"' sent)" -eq 0
test "$(wc -l < sent)" -eq 299
