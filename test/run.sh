#!/bin/sh
# Tests the built program, $PROGRAM, with real files. It runs in an empty folder.
set -eu

echo first > walk.blend
"$PROGRAM" submit farm walk walk.blend --frames 1-20 --due 2h
echo second > walk.blend
"$PROGRAM" submit farm walk walk.blend --changed 5-8
grep -q first farm/shots/walk/scenes/v1-walk.blend
grep -q second farm/shots/walk/scenes/v2-walk.blend
