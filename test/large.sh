#!/bin/sh
# Runs a large fleet and a long mission through the built program, $PROGRAM.
set -eu

cat > fleet <<END
robots $(seq -f 'r%03g' -s ' ' 100)
link * -> * loss 50% delay 100ms..3s
at 5m crash r001
END
"$PROGRAM" fleet --svg fleet.svg > out
grep -qF 'At the end, r002 leads in term 2.' out
test "$(grep -o '<polyline' fleet.svg | wc -l)" -eq 100

# The others' preferences swing between the two deaf robots all week.
cat > week <<END
robots a b c d e
link * -> *
cut * -> a
cut * -> b
duration 7d
END
"$PROGRAM" week --svg week.svg > out
grep -qF 'stable for 0.0% of the run' out
test "$(wc -c < week.svg)" -lt 100000

# With a margin, a deaf robot stays out of favor, and two days away don't delay a new leader.
cat > margin <<END
robots a b c d e
link * -> *
duration 7d
accusation-margin 10
when-cut-off accuse-self
cut * -> e
at 1h crash b
at 2d restart b
at 49h crash c
at 4d restart c
at 97h crash d
at 6d restart d
at 145h crash a
END
"$PROGRAM" margin > out
grep -qE 'no stable leader was 0:[0-9.]+, from 145:00:00' out
grep -qF 'At the end, b leads in term 2.' out

# For a week, the links change every minute and a robot is replaced. No term is won twice,
# and the stable periods never go back to a lower one.
{
  printf 'robots r0 r1 r2\nduration 7d\naccusation-margin 2\nwhen-cut-off accuse-self\n'
  for minute in $(seq 0 9999); do
    echo "at ${minute}m cut * -> *"
    echo "at ${minute}m2s replace r$((minute % 3))"
    echo "at ${minute}m2s link r$((minute % 3)) <-> r$(((minute + 1) % 3))"
  done
} > spares
"$PROGRAM" spares > out
sed -n '/^Terms won/,/^$/p' out | awk '$1 + 0 > 0 { print $1 }' > terms
test "$(wc -l < terms)" -gt 1000
test -z "$(sort terms | uniq -d)"
sed -n '/^Stable periods/,/^$/p' out | awk '$1 + 0 > 0 { print $1 }' > stable
test "$(wc -l < stable)" -gt 1000
sort -nc stable
grep -qE 'At the end, r[01] leads in term' out
