#!/bin/sh
# Tests the output and exit codes of the built program, $PROGRAM. It runs in an empty folder.
set -eu

# Runs a command, saves what it prints in the files out and err, and checks its exit code.
expect_exit() {
  expected_code=$1
  shift
  code=0
  "$@" > out 2> err || code=$?
  if [ "$code" != "$expected_code" ]; then
    echo "$*: expected exit code $expected_code, but got $code: $(cat err)"
    exit 1
  fi
}

expect_text() {
  grep -qF -- "$2" "$1" || { echo "expected '$2' in $1, but got: $(cat "$1")"; exit 1; }
}

# Prints a problem with the given width, number of states and gap between every pair.
uniform() {
  echo "width $1"
  seq "$2" | sed 's/^/state S/'
  echo "apart * * $3"
}

uniform 8 16 4 > in
expect_exit 0 "$PROGRAM" in
expect_text out 'state S16 = 0x'

uniform 8 5 5 > in
expect_exit 1 "$PROGRAM" in
expect_text err 'no assignment exists'

# Nobody knows whether this code exists, and the real clock has to stop the search for it.
uniform 17 3000 4 > in
expect_exit 3 timeout 60 "$PROGRAM" in --time 500ms
expect_text err 'may still exist'

# A dozen states that each have their own gaps leave many pairs to widen one at a time.
{ uniform 64 12 4; for state in $(seq 12); do echo "apart S$state * $((state * 2))"; done; } > in
expect_exit 0 "$PROGRAM" in --time 1s
test ! -s err

# Guards make about a hundred more things to widen.
{ uniform 32 12 4; for state in $(seq 2 12); do echo "clear S$((state / 2)) -> S$state"; done; } > in
printf 'guard * 3\nguard S5 4\n' >> in
expect_exit 0 "$PROGRAM" in --time 1s
test ! -s err
expect_text out 'Weakest guards (10 of 110)'

{ uniform 32 1000 8; echo 'clear S1 -> S2'; echo 'guard * 2'; } > in
expect_exit 0 "$PROGRAM" in
test ! -s err
expect_text out 'Weakest guards (10 of 998)'

# The same number of states, with the room that firmware needs to correct a bit of each.
{ uniform 32 1000 7; echo 'tolerate * 1'; } > in
expect_exit 0 "$PROGRAM" in
test ! -s err
test "$(grep -c '^  within 1 bit of ' out)" -eq 1000

# As many keep their margins from blank states that no `apart` line covers.
{
  printf 'width 32\nstate IDLE = 0\nstate ERASED = 0xFFFFFFFF\nstate S0\n'
  for state in $(seq 999); do printf 'state S%s\napart S0 S%s 12\n' "$state" "$state"; done
} > in
expect_exit 0 "$PROGRAM" in --time 5m
if grep 'blank memory holds' out; then exit 1; fi

# This is far more states than any firmware has. Their constants have to be the same on every run,
# and stay as they are once they've shipped.
uniform 32 1000 8 > in
expect_exit 0 "$PROGRAM" in
test ! -s err  # The default time wasn't used up.
mv out first
expect_exit 0 "$PROGRAM" in --time 5m
cmp first out
grep '^  state' first > constants
test "$(wc -l < constants)" -eq 1000
{ echo 'width 32'; cat constants; echo 'state EXTRA'; echo 'apart * * 8'; } > in
expect_exit 0 "$PROGRAM" in --time 5m
grep '# shipped' out | sed 's/  # shipped//' | cmp - constants
expect_text out 'read as EXTRA'

# Only backtracking finds the Golay code, which fills its word exactly.
uniform 24 4096 8 > in
expect_exit 0 "$PROGRAM" in --time 5m
expect_text out '8 bits apart  8 required'

# No word is more than 4 bits from that code, so blank memory can't be any farther.
expect_text out 'holds 0x000000, which is only 4 bits from'
expect_text out 'holds 0xFFFFFF, which is only 4 bits from'
if grep 'which is only [1-3] bit\|which is read as' out; then exit 1; fi

expect_exit 2 "$PROGRAM" missing
expect_text err 'no such file or folder'

expect_exit 0 "$PROGRAM" --help
expect_text out usage

# Every write to /dev/full fails as it would on a full disk.
uniform 8 2 4 > in
for argument in in --help; do
  expect_exit 4 sh -c '"$0" "$1" > /dev/full' "$PROGRAM" "$argument"
  expect_text err 'output was lost'
done
