# Notes

## Rules that must always hold
1. Every file in the listing is counted exactly once, whatever order it came in and however little memory there is.
2. A folder's descendants always come out together, even beside names that differ only by punctuation.
3. Each folder's total equals its files plus its subfolders. Under `--since`, every folder's change, and the total's, is exactly its later total minus its earlier one, in bytes and in files.
4. Whatever is folded still counts exactly. Under each opened folder, the entries and the remainder add up to its bytes and files, or in a comparison to its grown, freed and files.
5. A folder is opened only if it's above the chosen share, and nothing above that share is hidden. A comparison goes by turnover, so growth never hides behind a deletion, even where a folder's change is zero.
6. A listing that can't be read in full, or that stops partway through a line, gives an error and never a report or a list. A good listing of whole lines is never said to be cut off, however it arrives.
7. A report or a list is exactly right for one whole version of each listing, or else the run is refused. A listing that's seen to grow or shrink is always refused, however it was passed. The only exceptions are under "Changes that can go unnoticed".

## Other rules
### Lines and paths
- The first bad line stops the run, and its number is reported. Empty lines are skipped.
- Anything after the last ending is a bad line that has `no ending`, whatever else is wrong with it. If it holds the other kind of ending, the message also says to pass `--null` or to leave it out.
- A listing whose sizes add up to 8 EiB or more is refused.
- A path is any bytes but NUL, of any length and depth. A CR before the newline is part of the file's name.
- `a//b`, `a/./b` and `./a/b` are all `a/b`. `..` is an ordinary name, since links could make it lead anywhere. `/a` and `a` are different folders.
- A path that ends with a slash counts as a file inside that folder, and the report calls it `.`. A file and a folder may have the same name.
- A path that's listed twice counts each time, since listings from several servers may be joined. In the report of one listing, each copy is an entry, and is small or not by itself. Under `--since`, the copies are one entry.

### Reports and lists
- Entries of equal size are shown in byte order of name, and copies of one path keep the listing's order.
- The top level is always opened.
- An opened folder that holds nothing but one subfolder shares its line, as in `srv/www/`. One whose other entries were folded doesn't.
- A small entry that's above the share keeps its usual order, is opened if it's a folder, and takes none of `--top`'s places.
- A bad `--min-size` is refused even under `--list`.
- The report writes control characters, backslashes and bytes that aren't UTF-8 as `\xNN`. `--list` writes names as they are, and ends its lines as the listing does.
- `--list` prints as it goes, so if the temporary file can't be read back, it stops partway with exit code 2.

### Two listings
- Both are opened at the start, so one that can't be opened is reported before any bad line. The earlier is then read to its end before the later is read at all.
- One pipe as both listings exits with 2 before anything is read, however it's named, since the later would seem empty. One ordinary file may be both, but standard input may not, and `/dev/stdin`, `/dev/fd/0` and `/proc/self/fd/0` count as that.

### A listing that changes
- A file has changed if its size or its modification time moves after it's opened, even if it was empty, gained only whole lines or was just touched. That lasts until all reading is done: of both listings in a comparison, and of the few lines that a report reads twice. The run then prints nothing and names the listing. A change is reported in place of a bad line, which it may have caused.
- If only its ctime has moved, the file is read again and has to match its first reading. That's repeated if the ctime moves meanwhile. So a rename, a removal or a chmod does no harm. A rewrite that keeps the size and puts the time back is refused if it changed any lines that had been read, and otherwise gives the answer for the whole new version.
- A file on standard input gets the same checks, even if it's open for writing too or some of it has been read. The listing, and its line numbers, start at what's unread, and the run uses that up. If the file is now shorter than what had been read, it has changed.
- Two kinds of file are read like a pipe, and so are refused even if just the ctime moves. One always says that it's empty, as in /proc. The other is on standard input, is partly read or open for writing, and can't be opened again through `/dev/stdin` and Linux's /proc.

### Changes that can go unnoticed
The owner accepts these limits, and the time that the checks take after a skipped heading.
- A listing whose ctime never stops moving passes after 8 more matching readings, so that endless chmods do no harm. A writer that put the time back and kept in step with all nine readings could get a mixture through.
- A rewrite that leaves even the ctime alone, as one through a mapping may, or a single write that was under way when the file was opened, is noticed only in the lines that a report reads twice.
- If the system won't describe `/dev/stdin` at all, a file there that's partly read or open for writing is taken for a pipe, and isn't checked.

### Memory and the temporary file
- `--memory` limits the stored paths and names only. The tree's nodes and the buffers take 80 to 240 MB more at 30 million paths on four cores. The report is held in memory too, so for every folder use `--list folders` and not `--share 0`.
- A piped listing can't be read twice, so its report keeps the names of the files that may be shown, which takes more memory: at 30 million files, 0.8 GB in folder order, and all of the default 2G if they're shuffled.
- Refusing a long line takes only the usual buffers and a few times the line's length. If `--null` was forgotten, the listing isn't held, but it's read up to a newline or its end, to see which comes first.
- Space in the temporary file isn't reused, so with little memory it can grow larger than the listing. It's gone when the run ends.
