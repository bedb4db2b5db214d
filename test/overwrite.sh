#!/bin/sh
# However the scenario and the picture are named, $PROGRAM never changes the scenario.
set -eu

echo 'robots a' > kept
cp kept plan
ln -s plan link
ln plan twin

for input in 'plan' 'link' 'twin' '- < plan' '- < link' '- < twin' '- <> plan' '/dev/stdin < plan'; do
  for output in plan ./plan "$PWD/plan" link twin; do
    echo "$input --svg $output"
    code=0
    eval "\"\$PROGRAM\" --svg \"\$output\" $input" > out 2> err || code=$?
    cmp plan kept
    test "$code" = 2
    grep -qF 'would overwrite the scenario' err
  done

  # A file that only has the same words in it may be replaced.
  cp kept other
  eval "\"\$PROGRAM\" --svg other $input" > out
  grep -qF '<svg' other
  grep -qF 'a leads in term 1' out
done

echo 'robots a' | "$PROGRAM" - --svg other > out
