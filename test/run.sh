#!/bin/sh
# Tests the output and exit codes of the built program, $PROGRAM. It runs in an empty folder.
set -eu

# Runs a command, saves what it prints in the files out and err, and checks its exit code.
expect_exit() {
  expected_code=$1
  shift
  code=0
  "$@" > out 2> err || code=$?
  if [ "$code" != "$expected_code" ]; then
    echo "$*: expected exit code $expected_code, but got $code: $(cat err)"
    exit 1
  fi
}

expect_text() {
  grep -qF -- "$2" "$1" || { echo "expected '$2' in $1, but got: $(cat "$1")"; exit 1; }
}

mkdir trial
cat > trial/plan.json <<'END'
{
  "name": "round-ups",
  "checkpoints": ["2020-01-10", "2020-01-20"],
  "planned_users": 400000,
  "observation_days": 7,
  "primary": {"name": "saved", "better": "higher", "before": "saved_before"},
  "guardrails": [{"name": "calls", "better": "lower"}]
}
END
expect_exit 0 "$PROGRAM" boundaries trial
expect_text out '400000      1.969'

expect_exit 2 "$PROGRAM" boundaries missing
expect_text err 'no such file or folder'

expect_exit 0 "$PROGRAM" --help
expect_text out usage
