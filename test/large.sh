#!/bin/sh
# Runs a large fleet and a long mission through the built program, $PROGRAM.
set -eu

cat > fleet <<END
robots $(seq -f 'r%03g' -s ' ' 100)
link * -> * loss 50% delay 100ms..3s
at 5m crash r001
END
"$PROGRAM" fleet --svg fleet.svg > out
grep -qF 'At the end, r002 leads in term 2.' out
test "$(grep -o '<polyline' fleet.svg | wc -l)" -eq 100

# The others' preferences swing between the two deaf robots all week.
cat > week <<END
robots a b c d e
link * -> *
cut * -> a
cut * -> b
duration 7d
END
"$PROGRAM" week --svg week.svg > out
grep -qF 'stable for 0.0% of the run' out
test "$(wc -c < week.svg)" -lt 100000
