#!/bin/sh
# Runs the built program, $PROGRAM, with its Go half. It starts in an empty folder.
set -eu

# Runs the program, saves what it prints in the files out and err, and checks its exit code.
expect_exit() {
  expected_code=$1
  shift
  code=0
  "$PROGRAM" "$@" > out 2> err || code=$?
  if [ "$code" != "$expected_code" ]; then
    echo "$*: expected exit code $expected_code, but got $code: $(cat err)"
    exit 1
  fi
}

expect_text() {
  grep -qF -- "$2" "$1" || { echo "expected '$2' in $1, but got: $(cat "$1")"; exit 1; }
}

cat > inventory <<'JSON'
{"branches": [{"id": "main"}],
 "snapshots": [{"id": "s", "branch": "main", "start": 0, "end": 10,
                "finished_at": "2027-01-07T02:00:00Z", "bytes": 500}],
 "logs": [{"id": "a", "branch": "main", "start": 0, "end": 90,
           "finished_at": "2027-01-07T10:00:00+01:00", "bytes": 40}]}
JSON

expect_exit 0 inventory --branch main --target 2027-01-07T09:00:00Z
expect_text out '"total_bytes": 540'
mv out plan

# Neither the offset nor the machine's own zone changes the plan.
export TZ=Pacific/Auckland
expect_exit 0 - --branch main --target 2027-01-07T22:00:00+13:00 < inventory
diff plan out

expect_exit 1 inventory --branch main --target 2027-01-07T09:00:00.000000001Z
expect_text out '"nearest_before": "2027-01-07T09:00:00Z"'

sed 's/02:00:00Z/02:00:00.000000001Z/' inventory > fractions
expect_exit 1 fractions --branch main --target 2027-01-07T01:00:00Z --whole-seconds
expect_text out '"nearest_after": "2027-01-07T02:00:01Z"'

expect_exit 2 inventory --branch main --target 2027-01-07T09:00:00.0000000001Z
expect_text err 'more than 9 fractional digits'

expect_exit 2 inventory --branch main --target 2027-01-07T09:00:00
expect_text err 'needs an offset'

expect_exit 0 --help
expect_text out usage
expect_text out --whole-seconds
