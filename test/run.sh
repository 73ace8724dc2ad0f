#!/bin/sh
# Tests the built program, $PROGRAM, with real files, processes and signals. It runs in an empty
# folder.
set -eu
. "$(dirname "$0")/helpers.sh"

# A picture is a copy of its scene. A scene that says "stuck" hangs in a child of the script.
cat > render <<'END'
#!/bin/sh
if grep -q stuck "$2"; then
  sh -c "trap 'touch stopped-$1; exit 1' TERM; touch started-$1; sleep 100 & wait"
  exit 1
fi
echo "$(cat "$2") $3 $4" > "$5"
END
chmod +x render

submit() {
  echo "$1" > 'my walk.blend'
  shift
  "$PROGRAM" submit farm walk 'my walk.blend' "$@"
}

submit first --frames 1-20 --due 2h
"$PROGRAM" work farm --renderer ./render --on a --on b 2> log &
worker=$!
trap 'kill $worker 2> /dev/null || true' EXIT
wait_for grep -q 'walk v1: finished' log

if "$PROGRAM" work farm --renderer ./render; then echo "a second worker started"; exit 1; fi

# An edit stops the outdated renders, along with what they started, and keeps the other frames.
submit stuck --changed 5-8 | grep -q 'kept 16 pictures, discarded 4'
wait_for test -e started-a -a -e started-b
submit third --changed 5-8
wait_for grep -q 'walk v3: finished' log
test -e stopped-a -a -e stopped-b
for frame in $(seq 20); do
  case $frame in 5|6|7|8) scene=third ;; *) scene=first ;; esac
  test "$(cat "farm/shots/walk/final/$(printf %04d "$frame").png")" = "$scene $frame final"
done
test "$(grep -c '^file final/' farm/shots/walk/play.ffconcat)" = 20
"$PROGRAM" status farm | grep -q '20/20.*finished'

# Submissions that arrive together each get a version.
submitters=
for frame in 1 2 3 4 5 6; do
  "$PROGRAM" submit farm walk 'my walk.blend' --changed $frame &
  submitters="$submitters $!"
done
for submitter in $submitters; do wait "$submitter"; done
wait_for grep -q 'walk v9: finished' log

# SIGTERM stops the renders too.
rm started-* stopped-*
submit stuck --changed all
wait_for test -e started-a -a -e started-b
kill -TERM $worker
status=0
wait $worker || status=$?
trap - EXIT
test $status = 143
test -e stopped-a -a -e stopped-b

status=0
"$PROGRAM" work farm --renderer ./missing 2> log || status=$?
test $status = 1
grep -q "can't run" log
