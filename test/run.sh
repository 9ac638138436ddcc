#!/bin/sh
# Tests the built program, $PROGRAM, on a real disk. It runs in an empty folder.
set -eu

mkdir site
echo '<p>Barn <img src=barn.jpg>' > site/a.html
mkfifo site/pipe.html
status=0
"$PROGRAM" check site || status=$?
test $status = 3

touch site/.build-complete
"$PROGRAM" check site > out
grep -qF 'new         #1 a.html:1 image "barn.jpg" has no description' out
grep -qF "skipped     pipe.html: it isn't a regular file" out

"$PROGRAM" check site --audit clients/farm/audit > out
test -e clients/farm/audit/audit.json

# The marker never vouched for the page in a folder that's moved in after it.
mkdir site/blog staging
echo '<p>Cow <img src=cow.jpg>' > site/blog/a.html
touch site/.build-complete
"$PROGRAM" check site > out
cp audit/audit.json before
echo '<p>Cow' > staging/a.html
touch site/.build-complete
sleep 0.1
rm -r site/blog
mv staging site/blog
status=0
"$PROGRAM" check site || status=$?
test $status = 3
cmp before audit/audit.json

# A marker that's written after the move does, and a feed that's added later makes no difference.
sleep 0.1
touch site/.build-complete
sleep 0.1
touch site/blog/feed.xml
"$PROGRAM" check site > out
grep -qF 'fixed       #2 blog/a.html:1' out

# Some hosts want their pages compressed under the same name.
gzip < site/a.html > packed
mv packed site/a.html
touch site/.build-complete
"$PROGRAM" check site > out
grep -qF 'absent      #1 a.html:1' out

ln -s site alias
if "$PROGRAM" check site --audit alias/audit 2> err; then exit 1; fi
grep -q "can't be kept inside the site" err

# The list is sha256sum's own, with the names that it escapes and one that isn't UTF-8.
mkdir -p listed/blog
for name in 'a b' 'back\slash' "$(printf 'new\nline')" "$(printf 'caf\351')" blog/é; do
  echo '<img src=barn.jpg>' > "listed/$name.html"
done
gzip -k 'listed/a b.html'
(cd listed && find . -type f -iname '*.htm*' -exec sha256sum {} + > .build-complete)
sleep 0.1
chmod -R g+w listed
"$PROGRAM" check listed --audit listed-audit > out
grep -qF '5 pages: 5 new' out

: > listed/blog/é.html
chmod g-w listed/.build-complete
status=0
"$PROGRAM" check listed --audit listed-audit 2> err || status=$?
test $status = 3
grep -qF '"blog/é.html" is different' err
