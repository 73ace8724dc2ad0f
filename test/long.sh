#!/bin/sh
# Renders a shot of a thousand frames with the built program, $PROGRAM, while it's being edited.
set -eu

printf '#!/bin/sh\ncat "$2" > "$5"\n' > render
chmod +x render
echo 0 > scene
"$PROGRAM" submit farm long scene --frames 1-1000 > /dev/null
"$PROGRAM" work farm --renderer ./render --on a --on b --on c 2> log &
worker=$!
trap 'kill $worker 2> /dev/null || true; wait' EXIT

# Edit N changes the frames from 20 N to the end, and a picture says which edit it's from.
for edit in $(seq 40); do
  sleep 0.1
  echo "$edit" > scene
  "$PROGRAM" submit farm long scene --changed "$((edit * 20))-1000" > /dev/null
done

for _ in $(seq 200); do
  if grep -q 'long v41: finished' log; then break; fi
  sleep 1
done
grep -q 'long v41: finished' log

cat farm/shots/long/final/*.png | awk '
  { last_edit = NR < 800 ? int(NR / 20) : 40 }
  $1 < last_edit { print "frame " NR " is from edit " $1; is_wrong = 1 }
  END { exit is_wrong || NR != 1000 }'
