#!/bin/sh
# Tests the output and exit codes of the built program, $PROGRAM. It runs in an empty folder.
set -eu

# Runs a command, saves what it prints in the files out and err, and checks its exit code.
expect_exit() {
  expected_code=$1
  shift
  code=0
  "$@" > out 2> err || code=$?
  if [ "$code" != "$expected_code" ]; then
    echo "$*: expected exit code $expected_code, but got $code: $(cat err)"
    exit 1
  fi
}

expect_text() {
  grep -qF -- "$2" "$1" || { echo "expected '$2' in $1, but got: $(cat "$1")"; exit 1; }
}

# The largest numbers that a file may have.
cat > extreme.json <<'END'
{
  "opens": "00:00", "closes": "23:59", "limit": 1000000000,
  "analyzers": [
    {"name": "A", "kind": "conclusive", "detects": 1000000000, "minutes": 1,
     "control_every": 9223372036854775807, "repair_minutes": 1},
    {"name": "B", "kind": "quick", "detects": 0.01, "minutes": 1440}],
  "tankers": [{"name": "T", "arrives": "00:00", "compartments": [
    {"silo": "S", "farms": {"Vast": 9223372036854775806, "Tiny": 1}}]}],
  "simulation": {
    "farms": {"Vast": 1000000000, "Tiny": 1000000000}, "silos": {"S": 1000000000},
    "faults": [{"analyzer": "A", "from": "00:00", "reads": "high"}]}
}
END
expect_exit 1 "$PROGRAM" extreme.json
expect_text out 'Rejected   9,223,372,036,854,775,807 L'

# On the real clock, a pace changes nothing but how long the morning takes.
mv out unpaced
expect_exit 1 "$PROGRAM" extreme.json --pace 10ms
diff unpaced out

# The largest load fits the largest spare exactly.
most=9223372036854775807
list="{\"name\": \"S\", \"capacity\": 1}, {\"name\": \"X\", \"capacity\": $most}"
sed "s/\"tankers\"/\"silos\": [$list], &/" extreme.json > listed.json
sed 's/"Vast": 1000000000, "Tiny": 1000000000//' listed.json > clean.json
expect_exit 0 "$PROGRAM" clean.json
expect_text out '9,223,372,036,854,775,807 L of 9,223,372,036,854,775,807 L from T/1'

# The most kits there can be, with the longest batch.
sed "s/\"kind\"/\"kits\": $most, &/" clean.json > kits.json
expect_exit 0 "$PROGRAM" kits.json
expect_text out 'B: 0 of 9,223,372,036,854,775,807 used'

expect_exit 2 "$PROGRAM" missing
expect_text err 'no such file or folder'

expect_exit 0 "$PROGRAM" --help
expect_text out usage
