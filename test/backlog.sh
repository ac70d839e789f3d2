#!/bin/sh
# Digests that are overdue at a restart mustn't overtake the retractions that are waiting to be read.
set -eu

echo '{"type":"comment","id":"undone","to":"ann","actor":"bob","post":"Trip"}' > first
"$PROGRAM" --state state --sender ./missing --settle 0s < first 2> errors || true
grep -q "can't run the sender" errors

seq 20000 | sed 's/.*/{"type":"retraction","id":"&"}/' > backlog
echo '{"type":"retraction","id":"undone"}' >> backlog
cat backlog | "$PROGRAM" --state state --sender cat --settle 0s > sent
diff /dev/null sent
