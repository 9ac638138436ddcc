# Reviews

## 2027-01-07, at f7449ce

Tried on the built program: about 50 odd pages (ARIA, SVG, markup that only looks like a tag,
encodings), odd file names and command lines, shifted lines, 4,000 random histories of namesakes,
`--without` with groups and absent pages, and 24 scenarios for the watcher (wipes, moves, links, a
site inside another, a damaged audit). 40 comments made during builds were all kept. 30,000 pages
with 330,000 findings took 3 s. There was no panic and no lost data. Unreadable files weren't tried,
since the review ran as root.

In each example, the page is site/i.html, and a build is that page, a marker and `check site`.

### Bugs, worst first

**1. Removing or adding a section moves a number and its comments to another element of the same
name.** Build 1 gives #1 to the apples' picture and #2 to the pears'. Comment on both.

    <h2>Apples</h2><p>Crisp.</p><img src="soon.png">
    <h2>Pears</h2><p>Soft.</p><img src="soon.png">
    <p>Call us to order.</p>

Build 2 only removes the Pears line.

- Right: #1 stays open, and #2 is unconfirmed. The picture has #1's file, parents, heading and text
  before it, and NOTES.md says that the closest likeness wins. README.md lets a number pass only to
  a new lookalike, or between ones that are reordered.
- Seen: `unconfirmed #1`, though that problem is still there. #2 is open, `under Apples`, with the
  comment about pears. The report doesn't mention #2.

Three more of the same kind:

- Let the apples' picture have `alt="Apples"`, so that #1 is the pears'. Remove the Pears line, and
  in a third build remove that `alt`. It should be new, since "an element that passed beside a
  finding's element doesn't take over that finding". It's `returned #1`, with the pears' comment.
- Start without the Pears line, and then add it. The apples' picture should keep #1. It's reported
  as `new #2`, and #1 and its comment go to the pears.
- Take the Children line out of this form. #1 (Adults) becomes unconfirmed, and #2 goes to Adults.

      <form>Adults <input name="qty[]"><br>
      Children <input name="qty[]"><br>
      <button>Book</button></form>

**2. Labeling one of several nameless fields gives its number to the next.** Build 1 gives #1 and #2:

    <form>Code
    <input type="text">
    <input type="text">
    </form>

Build 2 mends the first in the usual way, with `<label for="a">Code</label>` and `id="a"`.

- Right: #1 is unconfirmed and #2 stays open. Both fields are still there in the same order, neither
  is new, and NOTES.md says that identical elements go by their order.
- Seen: `unconfirmed #2`, which is the one that still fails. #1 is open on line 3, with the first
  field's comment. With three fields, both of the others shift. So do three `<svg role="img">` icons
  in a row when the first becomes `<svg aria-hidden="true">`.

**3. A field that's labeled by its submit button can't be fixed.**

    <input name="q" aria-labelledby="go"><input id="go" type="submit" value="Search">

- Right: no finding. A screen reader says "Search". NOTES.md accepts `aria-labelledby`, and this
  isn't one of its exceptions. It passes with `<button id="go">Search</button>`.
- Seen: `field "q" has no label`, and an earlier finding stays open after this fix. The same goes for
  `<label><img src="s.png" title="Search"><input name="q"></label>`, though that picture passes as
  described.

**4. A watcher that's started inside the site never reattaches.** With a finished build in site/,
run `findings watch . --audit ../audit` there. From outside, `rm -r site` and build it again.

- Right: build 2 is audited. Rule 6 says so "however the output folder is wiped or replaced".
- Seen: `waiting: "." has no .build-complete`, and nothing more, while `check site` audits that build.
  After `mv site old` and a new build, it says nothing at all. `watch ../site` works after the wipe.

### For the owner to decide

Each of these was seen. Most are named in README.md or NOTES.md.

- **Should a page that's plainly broken fix its findings?** They're all called fixed if the page
  becomes just `Internal Server Error`, is cut short at `<!doctype html><html><he`, or only redirects
  by a script. A list doesn't help, since it's made from those bytes.
- **Should a marker that's nearly a list be refused?** One with a byte-order mark before its first
  line is silently a plain marker, so a page that differed from it was called fixed. Under a plain
  marker, a `chmod` of it also fixed a half-written page, and a stalled wipe passed for a build.
- **Should these count as fixes?** A label whose only words are in a `<span hidden>` or an SVG's
  `<metadata>`, an `<h2 role="tab">` put between an h1 and an h3, and an image moved into a shadow
  root's `<template>`. None of them helps a screen reader.
- **Should an audit remember its site?** Checking another client's site into the default audit/ fixed
  the first one's findings on index.html, and that can't be undone.
- **Should unnamed pictures be grouped?** Two different `<svg>`s in `<main>` on two pages became one
  group, for good. So did two forms' `email` fields.
- **Should a page that has no charset stay UTF-8 despite one bad byte?** With such a byte at its end,
  the heading "Погода" was read as "ÐŸÐ¾Ð³Ð¾Ð´Ð°", and got a new number without its comments.
- **Should comments follow a renamed page?** Moving a.html to a/index.html gives new numbers, and the
  old findings stay listed as absent.
- A left-out check's earlier findings are still listed and counted as open, even once they're mended.
  That question is already at the top of NOTES.md.

## 2027-01-07, at 589c82b

The code is as in the review above, so its four bugs stand. This one looked elsewhere.

Tried on the built program, with nothing wrong: unreadable pages, folders, markers and audits (with
root's file privileges dropped), audits saved by four older commits, a save that hits a size limit,
60 kills of the watcher beside comments, 500 checks while a page was being opened for writing, 300
builds under one watcher (no growth in memory or open files), paths over 4,096 bytes, and legacy
charsets declared late in the page. One page with 100,000 findings took 1 to 3 s. Also tried: about
50 more odd pages, and 20,000 random histories of elements that each have their own name. There was
no panic and no lost data. Two Unix users sharing an audit weren't tried, nor was a network disk.

The examples are built as in the review above.

### Bugs, worst first

**1. An `alt` on something that isn't an image gets a field called fixed.** Build 1 gives #1:

    <label for="q"><i class="icon-search"></i></label><input id="q">

Build 2 adds `alt="Search"` to the `<i>`, which is a common mistake.

- Right: #1 stays open. `alt` means nothing there, so the label still has no words, and SPEC.md
  allows a fix only when the page passes.
- Seen: `fixed #1`. With `<svg role="img" alt="Search">` as the icon, the program calls the field
  fixed while it still lists that icon as having no description. Adding `alt="Dark mode"` to the
  checkbox in `<label><input type="checkbox" name="c"><span></span></label>` is called a fix too.

**2. Two different pictures that trade places trade their numbers and comments.** Build 1 gives #1
to the barn and #2 to the cow. Comment "Say that the barn is red" on #1.

    <header><h1>Farm</h1><img src="barn.jpg"><p>Welcome</p></header>
    <main><h2>Visit</h2><img src="cow.jpg"><p>Open daily</p></main>

Build 2 only swaps the two `<img>` tags.

- Right: each number follows its file, or else both problems get new numbers. NOTES.md lets a renamed
  element keep its finding, but both files are still on the page, and "a name counts for more than
  surroundings". README.md lets a number pass only to a lookalike that's new, or one that's both
  reordered and edited.
- Seen: `0 new, 0 returned, 0 fixed`, and #1 is `image "cow.jpg"`, with the comment about the barn.
  Fields named `email` and `phone` do the same. If the barn's findings were a group, that group now
  has the cow in it, for good.

**3. The watcher says nothing of a page that comes after a marker that it has audited.** Start
`findings watch site`, and then act as a slow copy that brings a plain marker first:

    mkdir site; touch site/.build-complete; sleep 1
    echo '<img src="barn.jpg">' > site/i.html

- Right: it names i.html. README.md says "If a page is copied or touched after the marker ... the
  watcher names it and waits for the marker to be written again."
- Seen: `Build 1 ... 0 pages: 0 new`, and nothing more, so the site looks clean. `check site` does
  name the page, and so does the watcher if there's no pause. It's as silent when a build rewrites
  the pages and leaves the old marker untouched, whether that's plain or a list.

**4. A picture inside an SVG can't be fixed by its `<title>`.**

    <svg><g id="north" role="img"><title>North: 40%</title><rect/></g></svg>

- Right: no finding. That's SVG's own way to name a part of a chart, and NOTES.md accepts "an SVG's
  `<title>`" for anything with `role="img"`.
- Seen: `image "north" has no description`, and an earlier finding stays open after this fix. The
  same goes for a `<path role="img">`.

**5. A site that's a link can't be read if the link is in the audit's folder.** With a finished build
in out/, run `mkdir work; ln -s ../out work/site; cd work; findings check site --audit .`.

- Right: build 1, as without `--audit .`, or with it and a real folder. NOTES.md says that the site's
  own path may be a link, and only forbids an audit inside the site.
- Seen: exit 1, with `"site": access is denied` and advice to edit package.stet. `watch` fails in the
  same way, and one that's running stops auditing when its folder is replaced by such a link.

**6. A label inside a `<datalist>` doesn't count.** This is the fallback for older browsers:

    <datalist id="a"><label>or pick one: <select name="pick"><option>Cat</select></label></datalist>

- Right: no finding, since it has "a `<label>` with words", and NOTES.md makes no exception for this.
- Seen: `field "pick" has no label`.

### For the owner to decide

Each of these was seen. README.md or NOTES.md allows the first four.

- **Should a new picture take the number of one that's still on the page?** In bug 2's header, put a
  new picture in the barn's place, and move the barn to `<main>`, as a "photo of the day" would. The
  new one gets #1, and the barn is reported as new.
- **Should a gallery go by position when its files are renamed?** With three pictures in a row, remove
  the first, and convert the others to .webp. They get #1 and #2, which were their neighbors'.
- **Should a different picture count as a return?** Remove one from a gallery, and in a later build
  put another in that position. It's `returned`, under the removed one's number.
- **Should a placeholder address name a picture?** Different pictures with `src="blank.gif"` and their
  real files in `data-lazy-src` or a `<source>` are taken as identical. They're grouped for good
  across pages, and removing one passes its number on. `avatar.png?user=a` and `?user=b` are grouped
  too.
- **Should the watcher keep checking that its audit is outside the site?** Started with
  `--audit real/audit` before site exists, it goes on saving there after `ln -s real site`, where a
  wipe would take the audit.
- **Should `show` keep a comment's tabs and direction marks?** It prints each as `�`.
