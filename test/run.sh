#!/bin/sh
# Tests the output and exit codes of the built program, $PROGRAM. It runs in an empty folder.
set -eu

# Runs a command, saves what it prints in the files out and err, and checks its exit code.
expect_exit() {
  expected_code=$1
  shift
  code=0
  "$@" > out 2> err || code=$?
  if [ "$code" != "$expected_code" ]; then
    echo "$*: expected exit code $expected_code, but got $code: $(cat err)"
    exit 1
  fi
}

expect_text() {
  grep -qF -- "$2" "$1" || { echo "expected '$2' in $1, but got: $(cat "$1")"; exit 1; }
}

mkdir trial
cat > trial/plan.json <<'END'
{
  "name": "round-ups",
  "checkpoints": ["2020-01-10", "2020-01-20"],
  "planned_users": 400000,
  "observation_days": 7,
  "primary": {"name": "saved", "better": "higher", "before": "saved_before"},
  "guardrails": [{"name": "calls", "better": "lower", "margin": 0.004}]
}
END
expect_exit 0 "$PROGRAM" boundaries trial
expect_text out '400000      1.969'

# 200,000 users join for each checkpoint. The treatment adds 0.0125 to savings whose variance is 2
# after adjustment, so the first z is 0.0125 / sqrt(2 * 2 / 100,000), or 1.976, and the second 2.795.
write_exports() {
  awk -v lift="$1" 'BEGIN {
    print "user,group,assigned_on" > "trial/assignments.csv"
    print "user,measured_on,saved,saved_before,calls" > "trial/outcomes.csv"
    for (user = 0; user < 400000; user++) {
      pair = int(user / 2)
      group = user % 2 ? "treatment" : "control"
      date = user < 200000 ? "2020-01-02" : "2020-01-03"
      saved = pair % 10 + int(pair / 10) % 5 + user % 2 * lift
      print user "," group "," date > "trial/assignments.csv"
      print user ",2020-01-20," saved "," pair % 10 "," pair % 2 > "trial/outcomes.csv"
    }
  }'
}

write_exports 0.0125
expect_exit 0 "$PROGRAM" check trial
expect_text out 'Users: 100000 in control, 100000 in treatment'
expect_text out ' 1.976'
expect_text out 'calls: -0.0066 to 0.0066, not shown to be within its margin of 0.004'
expect_text out 'Decision: continue'

# The record stays small, yet two of the 200,000 can't swap groups unnoticed.
[ "$(wc -c < trial/record.json)" -lt 80000 ]
mv trial/assignments.csv assignments
sed 's/^0,control/0,treatment/; s/^1,treatment/1,control/' assignments > trial/assignments.csv
expect_exit 2 "$PROGRAM" check trial
expect_text err 'replaced or regrouped users'
mv assignments trial/assignments.csv

write_exports 0.5
expect_exit 2 "$PROGRAM" check trial
expect_text err 'have changed since checkpoint 1'
write_exports 0.0125

expect_exit 0 "$PROGRAM" check trial
expect_text out ' 2.795'
expect_text out 'calls: -0.0031 to 0.0031, within its margin of 0.004'
expect_text out 'Decision: stop for benefit'

cp trial/record.json recorded
expect_exit 1 "$PROGRAM" check trial
cmp recorded trial/record.json

expect_exit 0 "$PROGRAM" history trial
expect_text out 'checkpoint 1 of 2'
expect_text out 'checkpoint 2 of 2'

# One user in 50 has only zeros. Leaving their rows out changes nothing but the count of them.
mkdir full sparse
sed 's/"observation_days": 7,/& "absent_as_zero": true,/' trial/plan.json > sparse/plan.json
cp trial/plan.json trial/assignments.csv full
cp trial/assignments.csv sparse
sed 's/,0.0125,0,0$/,0,0,0/' trial/outcomes.csv > full/outcomes.csv
grep -v ',0,0,0$' full/outcomes.csv > sparse/outcomes.csv
for absent in 2000 4000; do
  expect_exit 0 "$PROGRAM" check full
  mv out written_out
  expect_exit 0 "$PROGRAM" check sparse
  grep -vx "Counted as 0, with no row: $absent in control, $absent in treatment" out | cmp - written_out
  expect_text out 'Counted as 0'
done

# A link within the folder is followed and kept, however it's spelled. One that leads out isn't.
mkdir linked
cp full/plan.json full/assignments.csv linked
ln -s ../full/outcomes.csv linked/outcomes.csv
expect_exit 2 "$PROGRAM" check linked
expect_text err 'access is denied'
cp full/outcomes.csv linked/latest.csv
ln -sf "$PWD/linked/latest.csv" linked/outcomes.csv
ln -s ../linked/kept.json linked/record.json
expect_exit 0 "$PROGRAM" check linked
expect_exit 0 "$PROGRAM" check linked
[ -L linked/record.json ]
cmp out written_out

# The outcomes are a pipe, so the command $1 runs when the check has read everything else.
mkdir large
cp full/plan.json full/assignments.csv large
mkfifo large/outcomes.csv
expect_refusal_after() {
  ln -sfn large current
  timeout 60 sh -c "exec > large/outcomes.csv; $1; cat full/outcomes.csv" &
  expect_exit 4 "$PROGRAM" check current
  wait
  [ ! -s out ]
  cmp recorded trial/record.json
}

expect_refusal_after 'ln -sfn trial current'
[ ! -e large/record.json ]
expect_refusal_after 'cp recorded large/record.json'
cmp recorded large/record.json

expect_exit 2 "$PROGRAM" boundaries missing
expect_text err 'no such file or folder'

expect_exit 0 "$PROGRAM" --help
expect_text out usage
