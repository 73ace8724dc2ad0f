#!/bin/sh
# Imports real files with the built program, $PROGRAM. It runs in an empty folder.
set -eu
. "$(dirname "$0")/helpers.sh"

# Every render hangs, and exits with 1 when it's stopped.
cat > render <<'END'
#!/bin/sh
trap 'exit 1' TERM
touch started
sleep 100 &
wait
END
chmod +x render

mkdir cloud
seq 5000 | awk '{ file = "cloud/walk_v1." $1 ".png"; print $1 > file; close(file) }'
mkfifo cloud/5001.png
ln -s ../scene cloud/5002.png
echo scene > scene
"$PROGRAM" submit farm walk scene --frames 1-5000
"$PROGRAM" work farm --renderer ./render 2> log &
worker=$!
trap 'kill $worker 2> /dev/null || true; wait' EXIT
wait_for test -e started

# The first import is killed, unless it's very quick, and the second one finishes the work.
"$PROGRAM" import farm walk cloud --version 1 &
importer=$!
wait_for test -e farm/import.lock
kill -KILL $importer 2> /dev/null || true
wait $importer || true
"$PROGRAM" status farm | grep -Eq ' (0|5000)/5000 '
"$PROGRAM" import farm walk cloud --version 1
wait_for grep -q 'walk v1: finished' log
wait_for grep -q 'rough 1 on local canceled' log
if grep failed log; then exit 1; fi
test ! -e farm/.importing
test "$(grep -c '^file final/' farm/shots/walk/play.ffconcat)" = 5000

# The shot has copies of its own.
test "$(cat cloud/walk_v1.*.png | sort -n)" = "$(seq 5000)"
echo spoiled >> cloud/walk_v1.7.png
rm -r cloud
test "$(cat farm/shots/walk/final/*.png)" = "$(seq 5000)"

# A link doesn't hide that a folder is the shot's own.
ln -s farm/shots/walk/final finals
status=0
"$PROGRAM" import farm walk finals --version 1 || status=$?
test $status = 2
