#!/bin/sh
# Switches and joins real renders, with the built program, $PROGRAM. It runs in an empty folder.
set -eu
. "$(dirname "$0")/helpers.sh"

# A picture is its computer's name. The laptop's finals hang, and exit with 1 when they're stopped.
cat > render <<'END'
#!/bin/sh
if [ "$1 $4" = "laptop final" ]; then
  trap 'exit 1' TERM
  touch started
  sleep 100 &
  wait
fi
echo "$1" > "$5"
END
chmod +x render

echo scene > scene
"$PROGRAM" submit farm walk scene --frames 1
"$PROGRAM" computer farm tower --speed 120 --off
"$PROGRAM" computer farm laptop --speed 20
"$PROGRAM" work farm --renderer ./render --on laptop --on tower 2> log &
worker=$!
trap 'kill $worker 2> /dev/null || true; wait' EXIT
wait_for test -e started

# The command doesn't wait for the render, as it would if that had inherited the worker's lock.
timeout 30 "$PROGRAM" computer farm laptop --off
wait_for grep -q 'final 1 on laptop canceled' log
"$PROGRAM" status farm | grep -qx 'all done in unknown time'
test ! -e farm/logs/tower.log

rm started
"$PROGRAM" computer farm laptop --on
wait_for test -e started
"$PROGRAM" computer farm tower --on
wait_for grep -q 'walk v1: finished' log
wait_for awk '/final 1 on laptop canceled/ { count++ } END { exit count != 2 }' log
test "$(cat farm/shots/walk/final/0001.png)" = tower
if grep failed log; then exit 1; fi
test "$("$PROGRAM" status farm | tail -n 2)" = "laptop: speed 20, on
tower: speed 120, on"
