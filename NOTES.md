# Notes

## Rules that must always hold
1. A finding is marked fixed only when its page is in a finished build and passes that check. A
   page that's merely absent, or is a redirect, changes none of its findings. Nor does a check
   that's left out.
2. Shifting line numbers never changes a finding's identity.
3. A build that's unfinished, or is replaced while it's being read, changes no findings. Under a
   list, findings change only when every page read has the listed bytes, and no listed page is
   missing. Under a plain marker, a page has to have been at its path when the marker was written.
4. A finding keeps its number and its comments for good, and no number is used twice.
5. Every problem that a finished build's checks find has an open finding of its own.
6. However the output folder is wiped or replaced, the build that stays there is audited, once, if
   its marker vouches for its pages (see below). One that matches its list and stays is
   audited, whatever order its files came in.
7. A build's new, fixed and returned rows are exactly the findings that it changed in that way. A
   comment changes no status.
8. A group is listed as fixed only when every one of its findings is fixed.
9. A group keeps its number, its findings and its comments for good.
10. A grouped list or report accounts for each row of the plain one exactly once, and grouping
    changes no finding's number, status or comments.
11. A problem gets a new finding only in a build that runs its check.
12. Leaving one check out doesn't change what the others find, or which earlier findings they
    recognize.
13. A field is never called fixed because of an `alt` that a screen reader ignores.
14. The only element with its name on a page keeps its number and comments wherever it moves there.
15. A running watcher audits the build that stays, or says why it's waiting. While `check` would exit
    with 3, it gives such a reason within ten seconds, and doesn't repeat it.

## Other rules that a user would notice
Builds
- A page is a regular file whose name ends in .html or .htm, in any case. Links inside the site
  aren't followed, though the site's own path may be one. A link is reported as skipped unless it
  is a relative one to a file in the site, and isn't named like a page.
- A page that's empty, unreadable, not text or not a regular file is skipped, and so is an
  unreadable folder. A page that's cut short is present if its marker vouches for it.
- A redirect's tag is read as a browser reads it, so `url=` and quotes are optional, and it doesn't
  count in a comment or a `<template>`. A delay of `0.0` is 0, but one of `0.5` isn't.
- A build isn't finished while its marker is open for writing, where Linux can tell.
- A marker that can't be read is an error, unless it's too short to be a list.
- Writing the marker again makes another build, and so do a `chmod` of it and moving an older
  folder back.
- Builds that come and go faster than they can be read aren't audited.
- The watcher says nothing when a reason for waiting goes away under an audited marker, and gives it
  again if it comes back.
- `watch` refuses any relative SITE that comes to just `.` or `..`s, such as `blog/..`. One that names
  the folder, such as `../site`, works from inside it too. `check` takes both.
- One audit has one `watch` or `check` at a time, and can't be kept inside the site.
- The watcher retries when it can't read the site or save, and stops if its audit is damaged,
  removed or put back to an earlier build, or the audit's folder is replaced.
- An audit doesn't remember its site. Checking another site into it fixes the findings of any page
  with the same path that passes.

Under a list
- A list may have `sha256sum`'s escapes and `*`, capital hex digits and CR LF, and needs no last
  newline. A blank line is a bad one, and `--tag` doesn't make a list. A page with two digests is
  always different.
- A page that can be read has to be listed and match, even if it's empty or a redirect. One that
  can't is skipped, listed or not, and so is a listed page below an unreadable or linked folder.
- If a listed page that was skipped can be read later, that makes another build, with no new marker.

Under a plain marker
- A build isn't finished while a page is open for writing, where Linux can tell.
- If a page has changed since the marker, the build waits for the marker to be written again. That
  goes by the inode's change time, so it includes a `chmod`, a new or removed hard link, and a
  `cp -r` or `rsync` that copies the marker before the pages.
- A running watcher that has refused a marker for that goes on refusing it, even if the late page is
  removed and `check` would accept it.
- It also waits if a folder that holds pages may have been moved in since the marker, which is when
  both that folder and its parent have changed. Other files may come and go in one of the two, but
  not in both. Moving the whole site changes its top folder, and so can creating the marker.
- A change within the same tick of the disk's clock as the marker counts as before it.
- Pages that were removed after the marker, but before the read began, are reported as absent,
  unless that makes a folder look moved. So a slow wipe should remove the marker first.

Checks
- They read the HTML as written, without scripts or styles. Hidden elements are checked, since a
  script may show them, but the contents of a `<template>` aren't, even if it's a shadow root.
- An image is an `<img>`, an image button, a linked `<area>` or anything with `role="img"`. It needs
  `alt`, `aria-label`, `aria-labelledby`, `title` or an SVG's `<title>`. One that isn't a control may
  instead be marked as decoration, by `alt=""`, its role or its own `aria-hidden`.
- A field is a `<select>`, a `<textarea>` or an `<input>` that's neither hidden nor a button. It needs
  a `<label>` with words, `aria-label`, `aria-labelledby` or `title`. A placeholder isn't a label.
- Words in an `aria-hidden="true"` element don't count inside a `<label>`, or inside anything that
  `aria-labelledby` names. A label or a named element that's hidden as a whole still counts.
- There, `alt` gives words only on an `<img>`, an image button or an `<area>`, and not on an `<img>`
  whose role is `none` or `presentation`. Nothing among a `<select>`'s options gives any.
- `aria-labelledby` doesn't count if it names an `<option>`, the `<body>` or a table's row group.
- A heading may be at most one level deeper than the one before it. A page's first may be any level.
  An element whose role is `none` or `presentation`, or that's itself `aria-hidden="true"`, isn't a
  heading, though the findings below it are still recognized by its words. So hiding the very
  heading that skips a level is a fix. One that's only inside a hidden element is still checked.

Leaving a check out
- Its earlier findings keep their status, and are listed and counted, until a build runs it again.
- They still go by their page. They're reported as absent when it leaves, are listed
  with their last status when it's back, and give a redirect its `skipped` row.
- They stay in their groups, but one that has none joins none until the check runs again.
- When the check runs again, they're matched against the page as it last saw it.
- `check` on a build that's already recorded prints its report, with what was left out then.
- If `--without` is given twice, the last one counts, as with any other option.

Findings
- A finding belongs to its page's path. If a page is renamed, its old findings are absent and its
  problems get new numbers.
- An element with no name of its own goes by its `id`, type or tag.
- A name alone is enough only from one build that checks the page to the next, and only if no other
  element has it in either, even one that passes. A heading's name is its first 80 bytes.
- Otherwise an element keeps its finding if its file, name or heading text is the same and some of its
  surroundings are, or if that has changed but the text on both sides hasn't. The closest likeness wins,
  and a name counts for more than surroundings. Where it fits several elements, or there's none, the
  problem gets a new number. Identical elements go by their order. If labels come between them, that's
  their order among the page's elements of that name, as long as there are as many as before.
- Between the text before and the text after (see README.md), the heading is `under` in `show`, so it
  may be a row's first words. Two elements under no heading are under the same one. Having no text
  on a side counts as sharing it, in the same parents, but a field doesn't win by that alone.
- An element that passed beside a finding's element doesn't take over that finding. One that first
  appears as or after the other goes may, since that looks like a move or a rename.
- A problem that comes back is compared with its element as it last failed, and as it was last
  followed. A mended element is followed until its page lacks it, or its name and the heading above
  it change in one build. It's followed again once it fails, or is back just where it was as the only
  one with its name. Where it fits as well as one that has gone, the one that's followed wins.
- A finding is shown with the line, name and surroundings that it had when it last failed, even in
  an old build's report.

Groups
- Findings are compared once the build has updated them. So when a grouped finding's element is
  renamed or moved and still fails, its group takes in what's alike to it now, and not as it was.
- A new group takes all the open findings that are alike, even several on one page.
- Checking the latest build again isn't another build, so it gives an older audit no groups.
- An address that starts with `/` is resolved too, so `/a/../b.png` is `/b.png`, and `..` stops at the
  top of the site. One that's only a `?query` or a `#fragment` is resolved from the folder.
- A group's row in a list counts its fixed findings even without `--all`. In a report, a group has
  its row even if only one of its findings changed, and `of 2000` is its size today.
- `show G1` lists the findings by number, and its comments don't say `on G1`.
- A group is named by a capital G and digits. Anything else but a number is a wrong command line.
