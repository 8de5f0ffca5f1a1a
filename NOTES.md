# Notes

## Open questions
- Should a listing whose ctime never stops moving be refused? Endless chmods have to do no harm, and a mixture has to be refused (rule 13), but only the contents can tell chmods from rewrites that put the time back. For now, it passes once it has been read 8 more times with the same result. So a writer that kept in step with all nine readings could get a mixture through.

## Rules that must always hold
1. Every file in the listing is counted exactly once, whatever order it came in and however little memory there is.
2. A folder's descendants always come out together, even beside names that differ only by punctuation.
3. Each folder's total equals its files plus its subfolders.
4. Whatever is folded still counts exactly, in its remainder line and in every total above it.
5. A folder is opened only if it's above the chosen share, and nothing above that share is hidden.
6. A listing that can't be read in full gives an error, and never a report that looks complete.
7. A listing that stops partway through a line never gives a report or a list, wherever it was cut.
8. A good listing of whole lines is never said to be cut off, however it arrives.
9. Under `--since`, every folder's change, and the total's, is exactly its later total minus its earlier one, in bytes and in files, whatever the order of the lines and however little memory there is.
10. Under each opened folder of a comparison, the entries and the remainder add up to its grown, its freed and its files.
11. Growth never hides behind a deletion: no entry whose turnover is above the share is folded away, even where its folder's change is zero.
12. Leaving `--min-size` out is the same as giving 0, which changes no answer and costs no time.
13. A report or list is exactly right for one whole version of each listing. Otherwise the run is refused.
14. A listing that's seen to grow or shrink while it's being read never gives a report or a list, however it was passed.

## Other rules
- A line is a size in bytes, one tab or space, and a path.
- The first bad line stops the run, and its number is reported. Empty lines are skipped.
- Anything after the last ending is a bad line that has `no ending`, whatever else is wrong with it. If it holds the other kind of ending, the message also says to pass `--null` or to leave it out.
- Refusing a long line takes only the usual buffers and a few times the line's length. If `--null` was forgotten, the listing isn't held, but it's read up to a newline or its end, to see which comes first.
- A listing whose sizes add up to 8 EiB or more is refused.
- A path is any bytes but NUL, of any length and depth. A CR before the newline is part of the file's name.
- `a//b`, `a/./b` and `./a/b` are all `a/b`. `..` is an ordinary name, since links could make it lead anywhere. `/a` and `a` are different folders.
- A path that ends with a slash counts as a file inside that folder, and the report calls it `.`. A file and a folder may have the same name.
- A path that's listed twice counts each time, since listings from several servers may be joined.
- The share is of the whole listing, and not of the parent folder.
- The files of one folder may share an entry in a bucket, so only `--list files` and `--since` sort their names.
- Entries of equal size are shown in byte order of name, and copies of one path keep the listing's order.
- The top level is always opened. A folder at exactly the share isn't.
- An opened folder that holds nothing but one subfolder shares its line, as in `srv/www/`. One whose other entries were folded doesn't.
- An entry is small if its bytes, or under `--since` its change up or down, are less than `--min-size`. `--top` gives its places to the first entries that aren't small.
- A small entry that's above the share still gets its line, in the usual order, and is opened if it's a folder (rules 5 and 11). It takes none of `--top`'s places.
- In the report of one listing, each copy of a path is small or not by itself. Under `--since`, the copies are one entry.
- `--list` ignores `--min-size`, but still refuses a bad one.
- The report writes control characters, backslashes and bytes that aren't UTF-8 as `\xNN`. `--list` writes names as they are, and ends its lines as the listing does.
- `--list` prints as it goes, so if the temporary file can't be read back, it stops partway with exit code 2.
- If a listing that's a file is added to, rewritten, shortened or touched between being opened and being fully read, the run prints nothing, says which listing has changed and exits with 2. That holds even if it was empty, or gained only whole lines. For a report, it lasts until a few lines have been read a second time. A change is reported in place of a bad line, which it may have caused.
- A file that keeps its size and time is read again if its ctime has moved, and has to match its first reading. That's repeated if the ctime moves meanwhile. So a rename, a removal or a chmod does no harm. A rewrite that keeps the size and puts the time back is refused if it changed any lines that had been read, and otherwise gives the answer for the whole new version.
- A file on standard input gets the same checks as a named one, even if it's open for writing too or some of it has been read. The listing, and its line numbers, start at what's unread, and the run uses that up. If the file is now shorter than what had been read, it has changed.
- Such a file, if it's partly read or open for writing, has to be opened again through `/dev/stdin` and Linux's /proc. If that isn't allowed, it's read like a pipe, and refused if its size, its time or even its ctime moves. If the system won't describe `/dev/stdin` at all, it's taken for a pipe.
- A file that always says it's empty, as in /proc, is read like a pipe too, and refused in the same way.
- A rewrite that leaves even the ctime alone, as one through a mapping may, or a single write that was under way when the file was opened, is noticed only in the lines that a report reads twice.
- A piped listing can't be read twice, so its report keeps the names of the files that may be shown, which takes more memory: at 30 million files, 0.8 GB in folder order, and all of the default 2G if they're shuffled.
- `--memory` limits the stored paths and names only. The tree's nodes and the buffers take 80 to 240 MB more at 30 million paths on four cores. The report is held in memory too, so for every folder use `--list folders` and not `--share 0`.
- A link that leads out of /tmp or `$TMPDIR` isn't followed, to a listing or to the temporary file, and the run exits with 2.
- Space in the temporary file isn't reused, so with little memory it can grow larger than the listing. It's gone when the run ends.
- Under `--since`, both listings are opened at the start, so one that can't be opened is reported before any bad line. The earlier is then read to its end before the later is read at all.
- One pipe as both listings exits with 2 before anything is read, however it's named, since the later would seem empty. One ordinary file may be both, but standard input may not, and `/dev/stdin`, `/dev/fd/0` and `/proc/self/fd/0` count as that.
- A comparison exits with 2 if either listing changes before both have been read, apart from a rewrite of unread lines that keeps the size and puts the time back.
- A comparison keeps every file's name from both listings, so it takes more memory, or more of the temporary file, than a report of one.
