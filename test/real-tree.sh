#!/bin/sh
# Lists real folders that have awkward names, and checks what the built program makes of them.
set -e

mkdir -p site/a/deep site/a-b site/a.b 'site/a b'
printf 1 > site/a/one
printf 22 > site/a-b/two
printf 4444 > site/a.b/four
printf 88888888 > "site/a/deep/$(printf 'line\nbreak\377')"
: > 'site/a b/empty'
find ./site -type f -printf '%s\t%p\0' > listing

printf '%s\t%s\0' 8 site/a/deep/ 9 site/a/ 0 'site/a b/' 2 site/a-b/ 4 site/a.b/ 15 site/ > expected
"$PROGRAM" --null --list folders listing > folders
cmp expected folders

cat listing | "$PROGRAM" --null > report
grep -qF 'line\x0abreak\xff' report

# Folders can nest far deeper than calls can.
awk 'BEGIN { for (n = 1; n <= 2; n++) { printf "%d ", n; for (i = 0; i < 300000; i++) printf "a/"; print n } }' > deep
"$PROGRAM" deep > report
test "$(wc -l < report)" -eq 5

# A file in /proc says that it's empty, and mustn't be taken at its word.
if test -r /proc/version; then
  "$PROGRAM" /proc/version 2>&1 | grep -q 'line 1: expected a size'

  # This is also a good listing of one file, since a shell's arguments each end with a NUL.
  bash -c 'exec -a "7 a/x" bash' <<'END' > folders
"$PROGRAM" --null --list folders /proc/$$/cmdline
"$PROGRAM" --null --list folders < /proc/$$/cmdline
END
  printf '7\ta/\0%.0s' 1 2 | cmp - folders
  (read -r first; "$PROGRAM" 2>&1) < /proc/meminfo | grep -q 'line 1: expected a size'
fi
