# Notes

## Open questions about the spec
- **What does "passes that check" mean when a page has several problems of one kind?** We take it
  literally: the page has no problem of that kind left. If one of two images gets its description,
  its finding is *unconfirmed*, and both are *fixed* once the other has one too. That is safe under
  either reading, since an element that we failed to recognize is never called fixed. The cost is
  that a real fix waits for its neighbors.
- **What is the completion marker?** We take it to be a file at the top of the output folder,
  `.build-complete` unless `--marker` names another, which the build writes last.

## Rules that must always hold
1. A finding is marked fixed only when its page is in a finished build and passes that check. A
   page that's merely absent changes none of its findings.
2. Shifting line numbers never changes a finding's identity.
3. A build that's unfinished, or is replaced while it's being read, changes no findings.
4. A finding keeps its number and its comments for good, and no number is used twice.
5. Every problem in a finished build has an open finding of its own.
6. However the output folder is wiped or replaced, the build that stays there is audited, once.
