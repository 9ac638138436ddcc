#!/bin/sh
# Runs the built watcher, $PROGRAM, while its folder is wiped and replaced in every usual way.
set -eu

broken='<p>Barn <img src=barn.jpg>'
mended='<p>Barn <img src=barn.jpg alt=Red>'

# wait_for TEXT FILE
wait_for() {
  for _ in $(seq 400); do
    if grep -qs -- "$1" "$2"; then return; fi
    sleep 0.05
  done
  echo "expected '$1' in $2"
  cat out log
  exit 1
}

# build FOLDER PAGE
build() { mkdir -p "$1"; echo "$2" > "$1/a.html"; touch "$1/.build-complete"; }

# expect_build NUMBER RETURNED FIXED
expect_build() { wait_for "^Build $1 .* 0 new, $2 returned, $3 fixed$" out; }

timeout 120 "$PROGRAM" watch client/site > out 2> log &
watcher=$!
trap 'kill $watcher' EXIT
wait_for 'has no .build-complete' log

build client/site "$broken"
wait_for '^Build 1 .* 1 new' out
"$PROGRAM" comment 1 'Say that it is red' --by ann

rm -r client/site
build client/site "$mended"
expect_build 2 0 1

rm -r client
build client/site "$broken"
expect_build 3 1 0

build next/site "$mended"
mv client previous
mv next client
expect_build 4 0 1

rm -r client/site
build client/one "$broken"
ln -s one client/site
expect_build 5 1 0

build client/two "$mended"
ln -sfn two client/site
expect_build 6 0 1

build client/site "$broken"
expect_build 7 1 0

# The marker has come too soon, while the part of the page with the problem is still to be written.
rm client/site
mkdir client/site
exec 3> client/site/a.html
echo '<p>Barn' >&3
touch client/site/.build-complete
wait_for '"a.html" is still open for writing' log
sleep 0.1
echo '<img src=barn.jpg>' >&3
exec 3>&-
wait_for '"a.html" has changed since' log
touch client/site/.build-complete
expect_build 8 0 0

"$PROGRAM" show 1 > shown
grep -q 'Say that it is red' shown
