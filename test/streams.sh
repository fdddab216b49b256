#!/bin/sh
# Tries the built program, $PROGRAM, on real streams that fail, and on very large input.
set -eu

# Checks the last run, which left its exit code in $code and its output in the files out and err.
expect_run() {
  got="$code|$(cat out)|$(cat err)"
  [ "$got" = "$2" ] || { echo "$1: expected '$2', but got '$got'"; exit 1; }
  code=0
  : > out
}

# Runs the program on the file setup, and then on $2 lines that repeat those in $3. Checks that $4
# lists how often it gave each answer. $1 names the check.
expect_counts() {
  { cat setup; yes "$(printf "$3")" | head -n "$2"; } > many
  "$PROGRAM" < many > answers 2> err || code=$?
  sort answers | uniq -c | sed 's/^ *//' > out
  expect_run "$1" "0|$4|"
}

# Prints $2 copies of the character $1.
repeat() { head -c "$2" /dev/zero | tr '\0' "$1"; }

code=0
echo 'measure 49 100' > in

# The input that the program leaves unread is printed by cat.
{ "$PROGRAM" --help || code=$?; cat; } < in > out 2> err
expect_run 'an argument' '2|measure 49 100|usage'

"$PROGRAM" < . > out 2> err || code=$?
expect_run 'input that is a folder' '3||io'

"$PROGRAM" 0> write-only > out 2> err || code=$?
expect_run 'input that is not open for reading' '3||io'

"$PROGRAM" < in > /dev/full 2> err || code=$?
expect_run 'a full disk' '3||io'

printf 'measure 49 100' | "$PROGRAM" > /dev/full 2> err || code=$?
expect_run 'a full disk, for a last line with no LF' '3||io'

{ cat in; yes table | head -n 10000; } > tables
{ "$PROGRAM" < tables 2> err || echo $? > status; } | head -n 1 > out
code=$(cat status)
expect_run 'a reader that goes away' '3|ok|io'

long=50000000
{
  printf 'measure'; repeat ' ' $long; repeat 0 $long; echo '49 100'
  printf 'target '; repeat 9 $long; echo
  printf 'table '; yes 1 | head -c $long | tr '\n' ' '; echo
  repeat x $long; echo
  repeat '#' $long; echo
  echo 'inharm 49'
} | "$PROGRAM" > out 2> err || code=$?
expect_run 'very long lines' '0|ok
error range
error malformed
error unknown
49 100|'

# Every key is measured, and the settings change before each query.
seq 88 | sed 's/.*/measure & 100/' > setup
expect_counts 'a million lines' 1000000 'measure 88 100\ntarget 37' \
'500000 37 100 -1.212 219.846
500088 ok'

# Every key has a reading, and one of them changes before each query.
{ echo 'measure 49 0'; seq 88 | sed 's/.*/reading & 430000/'; } > setup
expect_counts 'a million lines of a pitch raise' 999999 'forget 88\nreading 88 430000\npull 49' \
'333333 49 -39.800 9.950 9.950 442.536
666755 ok'

# Every note is shifted, and one of the shifts changes before each query. A is the reference's note,
# so its shift raises C by 50 cents.
{ echo 'measure 49 0'; seq 88 | sed 's/.*/flatten & 50000/'; } > setup
expect_counts 'a million lines with shifts' 1000000 \
  'sharpen 88 1500\ntarget 40\nflatten 4 0\ntarget 40' \
'250000 40 0 50.000 269.292
250000 40 0 51.500 269.525
500089 ok'
