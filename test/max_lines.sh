#!/bin/sh
# 200,000 reactions from 50,000 people on 100,000 posts are cut down to 1,000 lines.
set -eu

seq 0 199999 | awk '{
  printf "{\"type\":\"reaction\",\"id\":\"%d\",\"to\":\"ann\",\"actor\":\"u%d\",\"post\":\"p%d\"}\n", $1, $1 / 4, $1 / 2
}' > events
echo '{"type":"caught_up"}' >> events

"$PROGRAM" --state state --sender cat --settle 0s --await-caught-up --max-lines 1000 < events > sent

# The first 999 posts keep their lines. u499 reacted to the last of those, and to the next.
{
  printf '{"to":"ann","lines":['
  seq 0 998 | awk '{ printf "\"u%d reacted to p%d\",", $1 / 2, $1 }'
  printf '"And more from 49,501 people on 99,001 posts"],"ids":['
  seq 0 199999 | sed 's/.*/"&"/' | paste -s -d , | tr -d '\n'
  echo ']}'
} | cmp - sent
