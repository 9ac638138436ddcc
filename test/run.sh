#!/bin/sh
# Tests the built program, $PROGRAM, on a real disk. It runs in an empty folder.
set -eu

mkdir site
echo '<p>Barn <img src=barn.jpg>' > site/a.html
mkfifo site/pipe.html
status=0
"$PROGRAM" check site || status=$?
test $status = 3

touch site/.build-complete
"$PROGRAM" check site > out
grep -qF 'new         #1 a.html:1 image "barn.jpg" has no description' out
grep -qF "skipped     pipe.html: it isn't a regular file" out

"$PROGRAM" check site --audit clients/farm/audit > out
test -e clients/farm/audit/audit.json

ln -s site alias
if "$PROGRAM" check site --audit alias/audit 2> err; then exit 1; fi
grep -q "can't be kept inside the site" err
