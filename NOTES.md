# Notes

## Open questions
- SPEC.md doesn't say what the listing looks like. It's taken to be a size in bytes, a tab or a space, and a path on each line, as `find -printf` writes.
- Should a path that's listed twice count once? It counts each time, since listings from several servers may be joined.
- Is the share measured against the whole listing or the parent folder? It's the whole listing.

## Rules that must always hold
1. Every file in the listing is counted exactly once, whatever order it came in and however little memory there is.
2. A folder's descendants always come out together, even beside names that differ only by punctuation.
3. Each folder's total equals its files plus its subfolders.
4. Small entries folded into a remainder line still count exactly.
5. A folder is opened only if it's above the chosen share, and nothing above that share is hidden.
6. A listing that can't be read in full gives an error, and never a report that looks complete.
