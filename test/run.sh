#!/bin/sh
# Tests the built program, $PROGRAM, on a real disk. It runs in an empty folder.
set -eu

mkdir site
echo '<p>Barn <img src=barn.jpg>' > site/a.html
mkfifo site/pipe.html
status=0
"$PROGRAM" check site || status=$?
test $status = 3

touch site/.build-complete
"$PROGRAM" check site > out
grep -qF 'new         #1 a.html:1 image "barn.jpg" has no description' out
grep -qF "skipped     pipe.html: it isn't a regular file" out
