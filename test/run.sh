#!/bin/sh
# Tests the output and exit codes of the built program, $PROGRAM. It runs in an empty folder.
set -eu

printf 'robots a b c\nlink a -> b\nlink b -> c\nlink c -> a\n' > ring
"$PROGRAM" ring > out
grep -qF 'At the end, a leads in term 1.' out

code=0
echo 'robots a a' | "$PROGRAM" - 2> err || code=$?
test "$code" = 2
grep -qF 'line 1: two robots are named' err

code=0
"$PROGRAM" ring --seed x 2> err || code=$?
test "$code" = 2

if [ -w /dev/full ]; then
  code=0
  "$PROGRAM" ring > /dev/full 2> err || code=$?
  test "$code" = 3
  grep -qF 'the output is incomplete' err
fi

cp ring kept
code=0
"$PROGRAM" - --svg ring < ring > out 2> err || code=$?
cmp ring kept
test "$code" = 2
grep -qF 'would overwrite the scenario' err
