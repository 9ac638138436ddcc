# Notes

## Rules that must always hold
1. A finding is marked fixed only when its page is in a finished build and passes that check, and
   never because of an `alt` that a screen reader ignores. A page that's merely absent, or is a
   redirect, changes none of its findings.
2. Shifting line numbers never changes a finding's identity, and the only element with its name on a
   page keeps its finding wherever it moves there.
3. A build that's unfinished, or is replaced while it's being read, changes no findings. Under a
   list, findings change only when every page read has the listed bytes, and no listed page is
   missing. Under a plain marker, a page has to have been at its path when the marker was written.
4. A finding or a group keeps its number and its comments for good, and a group keeps its findings.
   No number is used twice.
5. Every problem that a finished build's checks find has an open finding of its own.
6. However the output folder is wiped or replaced, a running watcher audits the build that stays,
   once, if its marker vouches for its pages, as a list does in whatever order they came. While
   `check` would exit with 3, the watcher gives such a reason within ten seconds, and doesn't repeat it.
7. A build's new, fixed and returned rows are exactly the findings that it changed in that way. Only
   a build changes a status.
8. A grouped list or report accounts for each row of the plain one exactly once, and lists a group as
   fixed only when every one of its findings is. Grouping changes no finding.
9. A check that's left out gets no new finding and changes none of its own, nor what the other checks
   find or recognize.

## Other rules that a user would notice
Builds
- A page is a regular file whose name ends in .html or .htm, in any case. Links inside the site
  aren't followed, though the site's own path may be one. A link is reported as skipped unless it
  is a relative one to a file in the site, and isn't named like a page.
- A page that's empty, unreadable, not text or not a regular file is skipped, and so is an
  unreadable folder. A page that's cut short is present if its marker vouches for it.
- A redirect has a tag such as `<meta http-equiv="refresh" content="0; url=/new/">`, with an address
  and a delay of 0 or `0.0`. It's read as a browser reads it, so `url=` and quotes are optional, and
  it doesn't count in a comment, a `<template>` or a `<noscript>`. A redirect isn't counted among the
  pages, and has a `skipped` row only while one of its findings is unfixed.
- A build isn't finished while its marker is open for writing, where Linux can tell.
- A marker that can't be read is an error, unless it's too short to be a list.
- Writing the marker again makes another build, and so do a `chmod` of it and moving an older
  folder back. Otherwise `check` only prints a recorded build's report again, whatever `--without` says.
- One audit has one `watch` or `check` at a time.
- If an option is given twice, the last one counts.

Under a list
- A marker is a list if its first line is in `sha256sum`'s form, so `--tag` doesn't make one, nor does
  a site with no pages. `./` is optional, and lines for files that aren't pages are ignored.
- A list may have `sha256sum`'s escapes and `*`, capital hex digits and CR LF, and needs no last
  newline. A blank line is a bad one. A page with two digests is always different.
- A page that can be read has to be listed and match, even if it's empty or a redirect. One that
  can't is skipped, listed or not, and so is a listed page below an unreadable or linked folder.
- The reason for waiting names a page that's missing, different or unlisted, or a bad line's number.
- If a listed page that was skipped can be read later, that makes another build, with no new marker.

Under a plain marker
- A build isn't finished while a page is open for writing, where Linux can tell.
- A page has changed since the marker if its inode has. That includes a `chmod`, a new or removed
  hard link, and a `cp -r` or `rsync` that copies the marker first. A change within the same tick of
  the disk's clock as the marker counts as before it. The reason for waiting names the page or folder.
- A folder that holds pages looks moved if both it and its parent have changed since the marker. Other
  files may come and go in one of the two, but not in both. Moving the whole site changes its top
  folder, and so can creating the marker.
- A running watcher that has refused a marker for either reason goes on refusing it, even if the late
  page is removed and `check` would accept it.
- Pages that were removed after the marker, but before the read began, are reported as absent,
  unless that makes a folder look moved. So a slow wipe should remove the marker first.

The watcher
- The site's folder needn't exist yet. `watch` refuses any relative SITE that comes to just `.` or
  `..`s, such as `blog/..`. One that names the folder, such as `../site`, works from inside it too.
- Builds that come and go faster than they can be read aren't audited.
- It looks at an audited build's pages again about every five seconds. If it finds a reason for
  waiting, the recorded build stands. It says nothing when that reason goes away, and gives it again
  if it comes back.
- It retries when it can't read the site or save, and stops if its audit is damaged, removed or put
  back to an earlier build, or the audit's folder is replaced.

Checks
- They read the HTML as written, without scripts or styles. Hidden elements are checked, since a
  script may show them, but the contents of a `<template>` aren't, even if it's a shadow root.
- An image is an `<img>`, an image button, a linked `<area>` or anything with `role="img"`. It needs
  `alt`, `aria-label`, `aria-labelledby`, `title` or an SVG's `<title>`. One that isn't a control may
  instead be marked as decoration, by `alt=""`, its role or its own `aria-hidden`.
- A field is a `<select>`, a `<textarea>` or an `<input>` that's neither hidden nor a button. It needs
  a `<label>` with words, `aria-label`, `aria-labelledby` or `title`. A placeholder isn't a label.
- Words in an `aria-hidden="true"` element don't count inside a `<label>`, or inside anything that
  `aria-labelledby` names. A label or a named element that's hidden as a whole still counts.
- There, `alt` gives words only on an `<img>`, an image button or an `<area>`, and not on an `<img>`
  whose role is `none` or `presentation`. Nothing among a `<select>`'s options gives any.
- `aria-labelledby` doesn't count if it names an `<option>`, the `<body>` or a table's row group.
- A heading may be at most one level deeper than the one before it. A page's first may be any level.
  An element whose role is `none` or `presentation`, or that's itself `aria-hidden="true"`, isn't a
  heading, though the findings below it are still recognized by its words. So hiding the very
  heading that skips a level is a fix. One that's only inside a hidden element is still checked.

Leaving a check out
- A report's first line says what its build left out, and a list's says what the latest build did.
- The check's findings are reported as absent when their page leaves, and have their last status when
  it's back. One that has no group joins none until the check runs again.
- When the check runs again, they're matched against the page as it last saw it.

Findings
- A finding belongs to its page's path. If a page is renamed, its old findings are absent and its
  problems get new numbers.
- A name alone is enough only from one build that checks the page to the next, and only if no other
  element of that kind has it in either, even one that passes. A heading's name is its first 80 bytes.
- Otherwise an element keeps its finding if its name is the same and some of its surroundings are, or
  if its name has changed but the text on both sides hasn't. The closest likeness wins, and a name
  counts for more than surroundings. Where it fits several elements, or there's none, the problem gets
  a new number.
- If labels come between identical elements, they go by their order among the page's elements of that
  name, as long as there are as many as before.
- Among namesakes, even those that pass, one match may share only the text before, and another only
  the text after. The one under the same heading wins. If that's both or neither, a field goes by the
  text before, and anything else by the same parents and then by the text after.
- That heading is `under` in `show`, so it may be a row's first words, and two elements under no
  heading are under the same one. Having no text on a side counts as sharing it, in the same parents,
  but a field doesn't win by that alone.
- An element that passed beside a finding's element doesn't take over that finding. One that first
  appears as or after the other goes may, since that looks like a move or a rename.
- A problem that comes back is compared with its element as it last failed, and as it was last
  followed. A mended element is followed until its page lacks it, or its name and the heading above
  it change in one build. It's followed again once it fails, or is back just where it was as the only
  one with its name. Where it fits as well as one that has gone, the one that's followed wins.
- A finding is shown with the line, name and surroundings that it had when it last failed, even in
  an old build's report.

Groups
- Findings are compared as they last failed, once the build has updated them. The elements around one
  are its `inside` in `show`, which has the tags and ids of the six nearest.
- An image's address is first resolved from its page's folder, even if it's only a `?query` or a
  `#fragment`, so `../logo.png` in blog/a.html is `/logo.png`. `/` is the site's folder, `/a/../b.png`
  is `/b.png`, and `..` stops at the top. `<base>` and a picture's `?v=2` are ignored, but a host isn't.
- After each build, with or without `--grouped`, an open finding that has no group joins the
  lowest-numbered group that has an alike one, even a fixed or absent one. A new group takes all the
  open findings that are alike, even several on one page. An older audit has none until its next build.
- A group is open if any of its findings is, else unconfirmed if any is, else absent if any is. It's
  worded as its lowest-numbered open finding, or else as its lowest-numbered.
- Groups' rows come ahead of the others, and the first line counts findings. A group's row in a list
  counts its fixed findings even without `--all`. In a report it says how many changed in each way, as
  in `1 of 10`, by today's groups, sizes and wording.
- A row counts only its own comments, but `show` gives a finding's own and then its group's. `show G1`
  lists the findings by number, and its comments don't say `on G1`.
- A group is named by a capital G and digits. Anything else but a number is a wrong command line.
