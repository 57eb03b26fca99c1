#!/bin/sh
# Requests that start together get the same plan, and finish no later than they do in turn.
# For a heavier load, run this by hand in an empty folder, with the numbers of logs and of requests.
set -eu

logs=${1:-50000}
requests=${2:-64}

# The other scripts run beside this one, and take a core or two.
if [ "$(nproc)" -lt 4 ]; then
  echo "this needs four cores" > "${SKIP_FILE:-/dev/stderr}"
  exit 0
fi

# To keep the calendar simple, a month has 28 days. The logs start in 2026, one each minute.
awk -v logs="$logs" '
  function backup(start, end,  day) {
    day = int(end / 1440)
    printf "{\"id\":\"%d\",\"branch\":\"main\",\"start\":%d,\"end\":%d,\"bytes\":10,", end, start, end
    printf "\"finished_at\":\"%d-%02d-%02dT%02d:%02d:00Z\"}\n",
      2026 + int(day / 336), int(day / 28) % 12 + 1, day % 28 + 1, int(end / 60) % 24, end % 60
  }
  BEGIN {
    print "{\"branches\":[{\"id\":\"main\"}],\"snapshots\":["
    backup(0, 0)
    print "],\"logs\":["
    for (i = 0; i < logs; i++) {
      if (i) printf ","
      backup(i, i + 1)
    }
    print "]}"
  }' > inventory

ask() { "$PROGRAM" inventory --branch main --target 2026-02-01T00:00:00Z; }
now_ms() { date +%s%3N; }

ask > plan
grep -q "\"total_bytes\": $((10 + 28 * 1440 * 10))," plan

start=$(now_ms)
for n in $(seq "$requests"); do ask | cksum > "sum.in_turn.$n"; done
middle=$(now_ms)
for n in $(seq "$requests"); do ask | cksum > "sum.together.$n" & done
wait
end=$(now_ms)

test "$(sort -u sum.*)" = "$(cksum < plan)"
echo "$requests requests took $((middle - start)) ms in turn, and $((end - middle)) ms together"
test $((end - middle)) -le $((middle - start))
