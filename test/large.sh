#!/bin/sh
# Plans through a long history: a log each minute and a bundle each hour, with a restore each day.
set -eu

days=${1:-336}

# To keep the calendar simple, a month has 28 days.
awk -v days="$days" '
  function time(minute,  day) {
    day = int(minute / 1440)
    return sprintf("%d-%02d-%02dT%02d:%02d:00+01:00",
      2001 + int(day / 336), int(day / 28) % 12 + 1, day % 28 + 1, int(minute / 60) % 24, minute % 60)
  }
  function backup(id, day, start, end, bytes) {
    return sprintf("{\"id\":\"%s\",\"branch\":\"b%d\",\"start\":%d,\"end\":%d,\"finished_at\":\"%s\",\"bytes\":%d}",
      id, day, start, end, time(end), bytes)
  }
  BEGIN {
    print "{\"branches\":[{\"id\":\"b0\"}"
    for (day = 1; day < days; day++)
      printf ",{\"id\":\"b%d\",\"fork\":{\"parent\":\"b%d\",\"position\":%d,\"restored_to\":\"%s\"}}\n",
        day, day - 1, day * 1440, time(day * 1440)
    print "],\"snapshots\":[" backup("first", 0, 0, 0, 1000) "],\"logs\":["
    for (minute = 0; minute < days * 1440; minute++) {
      day = int(minute / 1440)
      print (minute ? "," : "") backup("m" minute, day, minute, minute + 1, 10)

      # Every other bundle is cheaper than the 600 bytes of its parts.
      if (minute % 60 == 0)
        print "," backup("h" minute, day, minute, minute + 60, minute % 120 ? 601 : 500)
    }
    print "]}"
  }' > inventory

branch=b$((days - 1))
code=0
"$PROGRAM" inventory --branch "$branch" --target 2100-01-01T00:00:00Z > out || code=$?
test "$code" = 1
last=$(sed -n 's/.*"nearest_before": "\(.*\)".*/\1/p' out)

"$PROGRAM" inventory --branch "$branch" --target "$last" > out
grep -q "\"total_bytes\": $((1000 + days * 12 * (500 + 600)))," out
test "$(grep -c '"end"' out)" = $((days * 12 * 61))

# With the largest error, each log's range overlaps thousands of others.
sed '1s/{/{"time_error_ms":86400000,/' inventory > blurred
code=0
"$PROGRAM" blurred --branch "$branch" --target "$last" > out || code=$?
test "$code" = 1
grep -q '"reason": "not_archived"' out

# With an error of a millisecond, the last whole second is the one before the last log's.
sed '1s/{/{"time_error_ms":1,/' inventory > fractions
code=0
"$PROGRAM" fractions --branch "$branch" --target "$last" --whole-seconds > out || code=$?
test "$code" = 1
grep -q '"nearest_before": ".*T22:59:59Z"' out

# No log that ends on the second day is surely after its noon, so the plan goes on to the next fork.
"$PROGRAM" blurred --branch "$branch" --target 2001-01-02T12:00:00+01:00 > out
grep -q "\"total_bytes\": $((1000 + 2 * 12 * (500 + 600)))," out

# Each of many restores goes back to the same instant from the branch before, so all speak for b0.
awk 'BEGIN {
  print "{\"branches\":["
  for (n = 100000; n > 0; n--)
    printf "{\"id\":\"b%d\",\"fork\":{\"parent\":\"b%d\",\"position\":0,\"restored_to\":\"%s\"}},\n",
      n, n - 1, "2001-01-02T00:00:00Z"
  print "{\"id\":\"b0\"}],\"logs\":[],\"snapshots\":[{\"id\":\"first\",\"branch\":\"b0\","
  print "\"start\":0,\"end\":0,\"finished_at\":\"2001-01-01T00:00:00Z\",\"bytes\":1000}]}"
}' > inventory

"$PROGRAM" inventory --branch b0 --target 2001-01-02T00:00:00Z > out
grep -q '"total_bytes": 1000,' out

# Each of many restores goes back past all the forks before it, and only the last goes back as far as
# b0's snapshot. That rules it out for "retry", whether the chain is its ancestors or their relatives.
for parent in b0 b99999; do
  awk -v parent="$parent" '
    function fork(id, parent, position, at) {
      printf ",{\"id\":\"%s\",\"fork\":{\"parent\":\"%s\",\"position\":%d,\"restored_to\":\"%s\"}}\n",
        id, parent, position, "2001-01-01T" at "Z"
    }
    BEGIN {
      print "{\"branches\":[{\"id\":\"b0\"}"
      for (n = 1; n < 100000; n++)
        fork("b" n, "b" (n - 1), 200000 - n, sprintf("12:00:00.%06d", 200000 - n))
      fork("retry", parent, 100, "09:00:00")
      fork("again", "b99999", 200, "10:00:00")
      print "],\"logs\":[],\"snapshots\":[{\"id\":\"late\",\"branch\":\"b0\","
      print "\"start\":100,\"end\":100,\"finished_at\":\"2001-01-01T11:00:00Z\",\"bytes\":1000}]}"
    }' > inventory

  grep -v again inventory > unsuspected
  for case in inventory:no_snapshot unsuspected:not_archived; do
    code=0
    "$PROGRAM" "${case%:*}" --branch retry --target 2001-01-01T13:00:00Z > out || code=$?
    test "$code" = 1
    grep -q "\"reason\": \"${case#*:}\"" out
  done
done
