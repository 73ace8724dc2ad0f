#!/bin/sh
# Lines up real submissions behind a busy one, with the built program, $PROGRAM, and kills one.
set -eu

echo 0 > take
"$PROGRAM" submit farm ball take --frames 1-4

# This stands for another shot's big scene, which is being copied.
exec 9>> farm/submit.lock
flock 9

submitters=
for take in 1 2 3 4 5 6 7 8; do
  echo $take > take$take
  "$PROGRAM" submit farm ball take$take --changed all 9>&- &
  if [ $take = 3 ]; then doomed=$!; else submitters="$submitters $!"; fi
  for _ in $(seq 600); do
    if [ "$(ls farm/.queues/ball | wc -l)" = $take ]; then break; fi
    sleep 0.1
  done
done

kill -KILL $doomed
exec 9>&-
for submitter in $submitters; do wait "$submitter"; done
test "$(cat farm/shots/ball/scenes/v* | xargs)" = "0 1 2 4 5 6 7 8"
test -z "$(ls farm/.queues/ball)"
