#!/bin/sh
# Tests the output and exit codes of the built program, $PROGRAM. It runs in an empty folder.
set -e

# Runs a command, saves what it prints in the files out and err, and checks its exit code.
expect_exit() {
  expected_code=$1
  shift
  code=0
  "$@" > out 2> err || code=$?
  if [ "$code" != "$expected_code" ]; then
    echo "$*: expected exit code $expected_code, but got $code: $(cat err)"
    exit 1
  fi
}

expect_text() {
  grep -qF -- "$2" "$1" || { echo "expected '$2' in $1, but got: $(cat "$1")"; exit 1; }
}

cat > policy <<'END'
{"delay_bands": [], "pointless_return": {"min_delay_minutes": 90, "stay_lost_percent": 50}}
END
cat > parties <<'END'
[{"reference": "A1", "travelers": 2, "outward": {"traveled": "canceled", "booked": [
  {"from_port": "Dover", "to_port": "Calais", "passage_fare": 99.5,
   "departs": "2027-03-01T08:00:00Z", "arrives": "2027-03-01T11:00:00+01:00"}]}}]
END
expect_exit 0 "$PROGRAM" --json policy parties
expect_text out '"total": 99.50'

if [ -w /dev/full ]; then
  expect_exit 3 sh -c '"$PROGRAM" policy parties > /dev/full'
  expect_text err 'the output is incomplete'
fi

expect_exit 1 "$PROGRAM" parties policy
expect_text err 'crossing-award: policy: '

# A port's name in each sample file, saved in Latin-1.
examples=$(dirname "$0")/../examples
for name in policy parties; do
  LC_ALL=C sed "s/IJmuiden/$(printf 'R\370dby')/" "$examples/$name.json" > "latin_$name"
done
expect_exit 1 "$PROGRAM" "$examples/policy.json" latin_parties
expect_text err 'crossing-award: parties: must be JSON in UTF-8, but has a bad byte at line 17'
expect_exit 1 "$PROGRAM" latin_policy "$examples/parties.json"
expect_text err 'crossing-award: policy: must be JSON in UTF-8, but has a bad byte at line 23'

expect_exit 2 "$PROGRAM" policy missing
expect_text err 'no such file or folder'

expect_exit 0 "$PROGRAM" --help
expect_text out usage

# README.md's example prints the statement that's shown below it.
fenced() { sed -n '/^```'"$1"'$/,/^```$/p' "$examples/../README.md" | sed '1d;$d'; }
fenced sh | sed 's|^tmp/main examples|"$PROGRAM" "$1"|' > example
expect_exit 0 sh example "$examples"
expect_text out 'Payable'
fenced text | diff - out
