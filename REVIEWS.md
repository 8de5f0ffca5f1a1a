# Reviews

## 2027-01-08, at e3bb430
### Bugs, worst first
**1. A later listing that's rewritten while the earlier is being read gives a wrong comparison, with exit code 0.**

    printf '100\tann/a\n100\tbob/b\n' > old.txt; cp old.txt new.txt
    { sleep 1; printf '900\tamy/c\n100\tann/a\n100\tbob/b\n' > new.txt; cat old.txt; } |
      tmp/main --since - new.txt --list files

- Right: no output and exit code 2. NOTES.md says "A comparison exits with 2 if either listing changes before both have been read."
- Seen: exit code 0, with `900 - 900 amy/c` and `-100 100 - bob/b`. The report agrees. So `bob/b` is called deleted, though both versions of new.txt have it.
- It needs no pipe. With two files of 31 million lines, I copied a listing with one more line at its top over the later one, 0.3 s into the run. Its last file was called deleted.
- It happened when the new listing had a line that ended at the old one's length. With `amy/cc` in place of `amy/c`, the run exits with 2. A rewrite that kept the size and put the time back was missed too, though NOTES.md says that this hides nothing.

**2. A file on standard input can be shortened unnoticed, if its first line has been read already,** as when a script skips a heading.

    python3 bench/hosting.py > L; n=$(head -n 20000000 L | wc -c)
    (read heading; tmp/main --share 100; echo $?) < L & sleep 0.2; truncate -s $n L; wait

- Right: no output and exit code 2, as NOTES.md gives for a file that's "rewritten, shortened or touched while it's being read". Without the `read`, that's what happens.
- Seen: exit code 0, and a report that looks complete, with 19,999,999 of the 30,812,931 files.

**3. One pipe is accepted as both listings, if one of the two is standard input.**

    mkfifo p; cat sample.txt > p & tmp/main --since p < p

- Right: exit code 2, as `--since p p` gives. NOTES.md says "Naming one pipe as both listings exits with 2, since the later would seem empty."
- Seen: exit code 0, and a report that all 7 files and 92.5 GiB were freed. So did `--since - p < p`, and `cat sample.txt | tmp/main --since /dev/fd/3 3<&0`.

### For the owner to decide
- **Should `--min-size` fold small entries that are above the share?** It doesn't, on purpose, so it may remove nothing on a quiet night. If 50 accounts each gain a log of 50,000 bytes, `--min-size 1M` still prints 102 lines.
- **Should it fold a folder whose large gain and loss cancel?** It does if the folder isn't above the share, as the ticket asks. Beside a gain of 2 TB, a folder that gained 5 GB and lost 5 GB went into `1 more` under `--min-size 1M`, with four places free.
- **Should a link that leads out of /tmp or `$TMPDIR` be followed?** A listing that's named by such a link is refused with exit code 2, "access is denied" and advice to edit package.stet. So is spilling, if `$TMPDIR` is a link out of /tmp. Links elsewhere work, and so does `< link`. Neither README.md nor NOTES.md says so.

### What else was tried, with nothing found
- About 16,700 runs on 1,190 generated pairs of listings matched a model that I wrote for this review. They covered both reports and all four lists, files and pipes, `--null`, `--memory` from 0 up, `--top` from 0 to 300 and `--min-size` at its edges. The listings had ties, copies, control bytes, untidy paths, huge sizes and names of up to 600 KB.
- At 31 million files, `--min-size` gave the same output in order or shuffled, piped or not, and with little memory. The slowest run took 32 s, at `--share 0`.
- Five million files in one folder, of one size, of one path or in a folder each, and paths 300,000 folders deep, each took under a second.
- Listings were rewritten, added to, shortened, replaced and removed at four points in a run. Only bug 1 came of that.
- Cut listings, a full output, a temporary file that can't grow, closed streams, slow named pipes, odd file names and SIZEs, totals just under 8 EiB, and piping the program into itself.

### What README.md calls proved
I read each sentence against its claims, and rewrote the section in plainer words. It now also says that:
- In both reports, it's only tested that the lines finally shown are the true `--top`, and that the cutoff comes from the right total. Each gap was given for just one report.
- What holds of the files that are folded unnamed, and of the entries that are dropped inside a shut folder, rests on checks at run time.
- Handing a sorted bucket on is only tested under `--since` and `--list files`.

## 2027-01-08, a second review, at f591b4f
The code hasn't changed since the review above, and its three bugs still reproduce.

### Bug
**4. A listing that's edited in place, further on than it has been read, loses its last lines, with exit code 0.** This is akin to bug 1, but it needs no `--since`, so a cure for that alone would leave it.

    { yes '1 a/x' | head -n 100000000; echo '9 b/y'; } > L
    (tmp/main --list folders L; echo $?) & sleep 0.2
    printf '5 c/z\n9 b/y\n' | dd of=L bs=6 seek=100000000 conv=notrunc status=none; wait

This puts `5 c/z` in before the last line.

- Right: no output and exit code 2. NOTES.md gives that for a file that's "rewritten, shortened or touched while it's being read", and says that one that has grown is read again "to see that it was only added to".
- Seen, in three runs of three: exit code 0, with `a/` and `c/` but no `b/`. Both versions of L have `b/y`, so that's the answer for neither.
- The report does it too, and so does the earlier listing of a comparison. In a hosting listing of 31 million lines, I put a line in after the 30 millionth. The report left out the last file, of 900 GB, and gave a total of 2.3 TiB, where the two versions have 3.0 and 3.1.
- It happened when the new version had a line that ended at the old one's length. With a new line that was 2 bytes longer, or when I overwrote the file from its start, the run exited with 2.
- A test accepts such an answer. In src/loading.tests, "a listing that another task rewrites is loaded as the old one or the new one, or refused" allows a total of 8, but its two listings come to 4 and 10.

### For the owner to decide
- **Should a listing that's still being written give a report with no warning?** It does, on purpose, even though the program sees that the file has grown. While `bench/hosting.py 3000` was writing its 2,086,538 lines, six runs of six exited with 0 and said nothing, with 631,787 to 738,034 files. A later listing that was still empty when it was opened, and was complete before it was read, made `--since` report everything as freed. So a nightly job that starts before its listing is done gets a wrong report.
- **Should README.md warn about joining listings?** NOTES.md expects that, but a part that was cut partway through a line runs into the next part's first line, and the program can't tell. `500\tann/a\n90` and then `7000\tbob/b\n` gave `bob/b` 907,000 bytes, with exit code 0.
- **Should it warn that without `--null`, a customer can forge lines?** An empty file named `x\n999999999999\tbob`, listed by `find -printf '%s\t%p\n'`, put 931 GiB in the report. README.md's own command passes `--null`, but doesn't say that it's needed for this.
- **Should it say that its `find` command doesn't measure disk space?** That lists each file's length, once for each hard link. A folder with a sparse file and two links to another came to 1.0 TiB, where `du` gave 984K.
- **Is the gap for writes through a mapping acceptable?** It's as NOTES.md says. Swapping two lines that way during a report left the total 100,324 bytes short, with exit code 0. Few programs would write a listing like that.

### What else was tried, with nothing found
- 360 runs of both reports matched a new model line for line, on ten listings of 0.3 to 2.2 million files, which fill and split buckets of the real size. They had backups nested up to 200 deep, hashed and numbered names, names that differ only by punctuation, and folders that pass 65,536 files and 1 TiB. The runs used 4, 7 and 32 cores, files and pipes, and shares down to 0.
- Nine generated shapes, at 4 to 30 million files and `--memory 256M`, each took under 10 s and 0.5 GB for the report, `--list files` and `--since`.
- At 31 million files, the output was the same with `STET_CORES` at 1, 3 and 64. The slowest run was `--since` with `--memory 0`, at 81 s, and no temporary file passed 6.8 GB. `--share 0` took 44 s and about 5 GB, whatever `--memory` was, as NOTES.md warns.
- At 400,000 files, the output was the same under valgrind, which has no AVX-512.
- Streams that don't block, sockets, a connection that's reset at the end of a line, a terminal, signals while reading and printing, and stopping and resuming the program.
- Odd spellings of `--share` and `--top`, a dozen values of `$TMPDIR`, listings named by links, by `..` or by the descriptor of a deleted file, and a list appended to its own listing.
