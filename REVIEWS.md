# Reviews

## 2027-01-07, at f7449ce

Tried on the built program: about 50 odd pages (ARIA, SVG, markup that only looks like a tag,
encodings), odd file names and command lines, shifted lines, 4,000 random histories of namesakes,
`--without` with groups and absent pages, and 24 scenarios for the watcher (wipes, moves, links, a
site inside another, a damaged audit). 40 comments made during builds were all kept. 30,000 pages
with 330,000 findings took 3 s. There was no panic and no lost data. Unreadable files weren't tried,
since the review ran as root.

In each example, the page is site/i.html, and a build is that page, a marker and `check site`.

### Bugs, worst first

**1. Removing or adding a section moves a number and its comments to another element of the same
name.** Build 1 gives #1 to the apples' picture and #2 to the pears'. Comment on both.

    <h2>Apples</h2><p>Crisp.</p><img src="soon.png">
    <h2>Pears</h2><p>Soft.</p><img src="soon.png">
    <p>Call us to order.</p>

Build 2 only removes the Pears line.

- Right: #1 stays open, and #2 is unconfirmed. The picture has #1's file, parents, heading and text
  before it, and NOTES.md says that the closest likeness wins. README.md lets a number pass only to
  a new lookalike, or between ones that are reordered.
- Seen: `unconfirmed #1`, though that problem is still there. #2 is open, `under Apples`, with the
  comment about pears. The report doesn't mention #2.

Three more of the same kind:

- Let the apples' picture have `alt="Apples"`, so that #1 is the pears'. Remove the Pears line, and
  in a third build remove that `alt`. It should be new, since "an element that passed beside a
  finding's element doesn't take over that finding". It's `returned #1`, with the pears' comment.
- Start without the Pears line, and then add it. The apples' picture should keep #1. It's reported
  as `new #2`, and #1 and its comment go to the pears.
- Take the Children line out of this form. #1 (Adults) becomes unconfirmed, and #2 goes to Adults.

      <form>Adults <input name="qty[]"><br>
      Children <input name="qty[]"><br>
      <button>Book</button></form>

**2. Labeling one of several nameless fields gives its number to the next.** Build 1 gives #1 and #2:

    <form>Code
    <input type="text">
    <input type="text">
    </form>

Build 2 mends the first in the usual way, with `<label for="a">Code</label>` and `id="a"`.

- Right: #1 is unconfirmed and #2 stays open. Both fields are still there in the same order, neither
  is new, and NOTES.md says that identical elements go by their order.
- Seen: `unconfirmed #2`, which is the one that still fails. #1 is open on line 3, with the first
  field's comment. With three fields, both of the others shift. So do three `<svg role="img">` icons
  in a row when the first becomes `<svg aria-hidden="true">`.

**3. A field that's labeled by its submit button can't be fixed.**

    <input name="q" aria-labelledby="go"><input id="go" type="submit" value="Search">

- Right: no finding. A screen reader says "Search". NOTES.md accepts `aria-labelledby`, and this
  isn't one of its exceptions. It passes with `<button id="go">Search</button>`.
- Seen: `field "q" has no label`, and an earlier finding stays open after this fix. The same goes for
  `<label><img src="s.png" title="Search"><input name="q"></label>`, though that picture passes as
  described.

**4. A watcher that's started inside the site never reattaches.** With a finished build in site/,
run `findings watch . --audit ../audit` there. From outside, `rm -r site` and build it again.

- Right: build 2 is audited. Rule 6 says so "however the output folder is wiped or replaced".
- Seen: `waiting: "." has no .build-complete`, and nothing more, while `check site` audits that build.
  After `mv site old` and a new build, it says nothing at all. `watch ../site` works after the wipe.

### For the owner to decide

Each of these was seen. Most are named in README.md or NOTES.md.

- **Should a page that's plainly broken fix its findings?** They're all called fixed if the page
  becomes just `Internal Server Error`, is cut short at `<!doctype html><html><he`, or only redirects
  by a script. A list doesn't help, since it's made from those bytes.
- **Should a marker that's nearly a list be refused?** One with a byte-order mark before its first
  line is silently a plain marker, so a page that differed from it was called fixed. Under a plain
  marker, a `chmod` of it also fixed a half-written page, and a stalled wipe passed for a build.
- **Should these count as fixes?** A label whose only words are in a `<span hidden>` or an SVG's
  `<metadata>`, an `<h2 role="tab">` put between an h1 and an h3, and an image moved into a shadow
  root's `<template>`. None of them helps a screen reader.
- **Should an audit remember its site?** Checking another client's site into the default audit/ fixed
  the first one's findings on index.html, and that can't be undone.
- **Should unnamed pictures be grouped?** Two different `<svg>`s in `<main>` on two pages became one
  group, for good. So did two forms' `email` fields.
- **Should a page that has no charset stay UTF-8 despite one bad byte?** With such a byte at its end,
  the heading "Погода" was read as "ÐŸÐ¾Ð³Ð¾Ð´Ð°", and got a new number without its comments.
- **Should comments follow a renamed page?** Moving a.html to a/index.html gives new numbers, and the
  old findings stay listed as absent.
- A left-out check's earlier findings are still listed and counted as open, even once they're mended.
  That question is already at the top of NOTES.md.
