#!/bin/sh
# Bob's mention is retracted while the worker records a digest of 2,000,000 reactions for Ann.
set -eu

# Bob's digest may go if it was composed first, so it only counts once the retraction is 0.2 s old.
cat > send <<'END'
#!/bin/sh
test -e retracted && late=late || late=
echo "$(cut -c8-10)$late" >> sent
END
chmod +x send

{
  seq 2000000 | sed 's/.*/{"type":"reaction","id":"&","to":"ann","actor":"u&","post":"p"}/'
  echo '{"type":"mention","id":"m","to":"bob","actor":"cy","post":"q"}'
  echo '{"type":"caught_up"}'
  for _ in $(seq 9000); do test -s sent || sleep 0.01; done
  sleep 0.05
  echo '{"type":"retraction","id":"m"}'
  sleep 0.2
  touch retracted
} | "$PROGRAM" --state state --sender ./send --await-caught-up --jobs 1 --settle 0s

test "$(grep -vx bob sent)" = ann
