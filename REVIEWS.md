# Reviews

## 2027-01-08, at e3bb430
### Bugs, worst first
**1. A later listing that's rewritten while the earlier is being read gives a wrong comparison, with exit code 0.**

    printf '100\tann/a\n100\tbob/b\n' > old.txt; cp old.txt new.txt
    { sleep 1; printf '900\tamy/c\n100\tann/a\n100\tbob/b\n' > new.txt; cat old.txt; } |
      tmp/main --since - new.txt --list files

- Right: no output and exit code 2. NOTES.md says "A comparison exits with 2 if either listing changes before both have been read."
- Seen: exit code 0, with `900 - 900 amy/c` and `-100 100 - bob/b`. The report agrees. So `bob/b` is called deleted, though both versions of new.txt have it.
- It needs no pipe. With two files of 31 million lines, I copied a listing with one more line at its top over the later one, 0.3 s into the run. Its last file was called deleted.
- It happened when the new listing had a line that ended at the old one's length. With `amy/cc` in place of `amy/c`, the run exits with 2. A rewrite that kept the size and put the time back was missed too, though NOTES.md says that this hides nothing.

**2. A file on standard input can be shortened unnoticed, if its first line has been read already,** as when a script skips a heading.

    python3 bench/hosting.py > L; n=$(head -n 20000000 L | wc -c)
    (read heading; tmp/main --share 100; echo $?) < L & sleep 0.2; truncate -s $n L; wait

- Right: no output and exit code 2, as NOTES.md gives for a file that's "rewritten, shortened or touched while it's being read". Without the `read`, that's what happens.
- Seen: exit code 0, and a report that looks complete, with 19,999,999 of the 30,812,931 files.

**3. One pipe is accepted as both listings, if one of the two is standard input.**

    mkfifo p; cat sample.txt > p & tmp/main --since p < p

- Right: exit code 2, as `--since p p` gives. NOTES.md says "Naming one pipe as both listings exits with 2, since the later would seem empty."
- Seen: exit code 0, and a report that all 7 files and 92.5 GiB were freed. So did `--since - p < p`, and `cat sample.txt | tmp/main --since /dev/fd/3 3<&0`.

### For the owner to decide
- **Should `--min-size` fold small entries that are above the share?** It doesn't, on purpose, so it may remove nothing on a quiet night. If 50 accounts each gain a log of 50,000 bytes, `--min-size 1M` still prints 102 lines.
- **Should it fold a folder whose large gain and loss cancel?** It does if the folder isn't above the share, as the ticket asks. Beside a gain of 2 TB, a folder that gained 5 GB and lost 5 GB went into `1 more` under `--min-size 1M`, with four places free.
- **Should a link that leads out of /tmp or `$TMPDIR` be followed?** A listing that's named by such a link is refused with exit code 2, "access is denied" and advice to edit package.stet. So is spilling, if `$TMPDIR` is a link out of /tmp. Links elsewhere work, and so does `< link`. Neither README.md nor NOTES.md says so.

### What else was tried, with nothing found
- About 16,700 runs on 1,190 generated pairs of listings matched a model that I wrote for this review. They covered both reports and all four lists, files and pipes, `--null`, `--memory` from 0 up, `--top` from 0 to 300 and `--min-size` at its edges. The listings had ties, copies, control bytes, untidy paths, huge sizes and names of up to 600 KB.
- At 31 million files, `--min-size` gave the same output in order or shuffled, piped or not, and with little memory. The slowest run took 32 s, at `--share 0`.
- Five million files in one folder, of one size, of one path or in a folder each, and paths 300,000 folders deep, each took under a second.
- Listings were rewritten, added to, shortened, replaced and removed at four points in a run. Only bug 1 came of that.
- Cut listings, a full output, a temporary file that can't grow, closed streams, slow named pipes, odd file names and SIZEs, totals just under 8 EiB, and piping the program into itself.

### What README.md calls proved
I read each sentence against its claims, and rewrote the section in plainer words. It now also says that:
- In both reports, it's only tested that the lines finally shown are the true `--top`, and that the cutoff comes from the right total. Each gap was given for just one report.
- What holds of the files that are folded unnamed, and of the entries that are dropped inside a shut folder, rests on checks at run time.
- Handing a sorted bucket on is only tested under `--since` and `--list files`.
