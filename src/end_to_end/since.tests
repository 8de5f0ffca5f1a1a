// The lists and the report of a comparison.
import server/scenarios { CommandResult, run_command }
import ../main { since, with_tool }

// --- Lists

test "each folder that differs is listed, with all of its bytes" with scenarios {
  with_tool(() => {
    scenarios.write_file(
      "new.txt",
      "4\ts/same/x\n0\ts/a.b/empty\n5\ts/a/t/two\n10\ts/a/keep\n2000\ts/a/new\n",
    )
    earlier = "10\ts/a/keep\n5\ts/a/t/one\n8\ts/a-b/x\n4\ts/same/x\n"
    expect run_command("--since - --list folders new.txt", input: earlier) == CommandResult {
      stdout: """
        0\t5\t5\ts/a/t/
        2000\t15\t2015\ts/a/
        -8\t8\t-\ts/a-b/
        0\t-\t0\ts/a.b/
        1992\t27\t2019\ts/

        """,
    }
  })
}

test "each file that differs is listed once, and never matches a folder" with scenarios {
  with_tool(() => {
    earlier = "7\ta\u{0}5\tb\u{0}6\tc\u{0}1\td\u{0}"
    later = "3\tb\u{0}7\ta/x\ny\u{0}2\tb\u{0}1\td\u{0}4\tc\u{0}"
    expect since(earlier, later, "--list files --null") == CommandResult {
      stdout: "-7\t7\t-\ta\u{0}7\t-\t7\ta/x\ny\u{0}0\t5\t5\tb\u{0}-2\t6\t4\tc\u{0}",
    }
  })
}

test "paths match however they're spelled, and one that ends with a slash is a file"
    with scenarios {
  with_tool(() => {
    (earlier, later) = ("1 ./a//x\n2 a/\n4 ./\n8 /a/x\n", "1 a/./x\n3 a//\n")
    expect since(earlier, later, "--list files").stdout
      == "-4\t4\t-\t./\n-8\t8\t-\t/a/x\n1\t2\t3\ta/\n"
    expect since(earlier, later, "--list folders").stdout
      == "-8\t8\t-\t/a/\n-8\t8\t-\t/\n1\t3\t4\ta/\n"
  })
}

// --- The report

test "growth shows even where a deletion cancels it out" with scenarios {
  with_tool(() => {
    earlier =
      "1000\tsrv/ann/logs/error.log\n5000\tsrv/bob/backup.tar\n70\tsrv/ann/index.php\n9\tsrv/cy/a\n"
    later = "9\tsrv/cy/a\n6000\t./srv//ann/logs/error.log\n70\tsrv/ann/index.php\n"
    expect since(earlier, later) == CommandResult {
      stdout: """
          change   share  grown  freed  files  name
             0 B  100.0%  5,000  5,000     -1  total
             0 B  100.0%  5,000  5,000     -1  └─ srv/
        +4.9 KiB   50.0%  5,000      0      0     ├─ ann/logs/
        +4.9 KiB   50.0%  5,000      0      0     │  └─ error.log
        -4.9 KiB   50.0%      0  5,000     -1     └─ bob/
        -4.9 KiB   50.0%      0  5,000     -1        └─ backup.tar

        """,
    }
  })
}

test "entries go by change, and one past the top is shown if its turnover is above the share"
    with scenarios {
  with_tool(() => {
    earlier = "250\tr/day1\n300\tgone/x\n100\tb/x\n50\tsame\n"
    later = "250\tr/day2\n200\ta-b/x\n200\ta/x\n300\tb/x\n100\tc\n0\tempty\n50\tsame\n"
    expect since(earlier, later, "--share 20 --top 1") == CommandResult {
      stdout: """
        change   share  grown  freed  files  name
        +400 B  100.0%    950    550     +3  total
        +200 B   13.3%    200      0     +1  ├─ a/
           0 B   33.3%    250    250      0  ├─ r/
        +250 B   16.7%    250      0     +1  │  ├─ day2
        -250 B   16.7%      0    250     -1  │  └… 1 more
        +200 B   53.3%    500    300     +2  └… 5 more

        """,
    }
  })
}

test "copies that add up to the same don't differ" with scenarios {
  with_tool(() => {
    earlier = "3\ta/x\n4\ta/x\n7\tb\n"
    later = "7\t./b\n5\ta/x\n2\ta/x\n"
    expect since(earlier, later) == CommandResult {
      stdout: """
        change  share  grown  freed  files  name
           0 B      -      0      0      0  total

        """,
    }
  })
}

test "turnover may be more than either listing can hold" with scenarios {
  with_tool(() => {
    earlier = "9223372036854775807\ta\n"
    later = "9223372036854775807\tb\n"
    expect since(earlier, later) == CommandResult {
      stdout: """
          change   share                      grown                      freed  files  name
             0 B  100.0%  9,223,372,036,854,775,807  9,223,372,036,854,775,807      0  total
        +8.0 EiB   50.0%  9,223,372,036,854,775,807                          0     +1  ├─ b
        -8.0 EiB   50.0%                          0  9,223,372,036,854,775,807     -1  └─ a

        """,
    }
  })
}

test "empty files differ, but have no turnover to open a folder with" with scenarios {
  with_tool(() => {
    earlier = "0 gone\n5 a/x\n"
    later = "0 a/b/new\n5 a/x\n"
    expect since(earlier, later) == CommandResult {
      stdout: """
        change  share  grown  freed  files  name
           0 B      -      0      0      0  total
           0 B      -      0      0     +1  ├─ a/
           0 B      -      0      0     -1  └─ gone

        """,
    }
  })
}

test "a remainder may have the widest cells" with scenarios {
  with_tool(() => {
    later = "0 a\n".repeat(999) + "999 a\n"
    expect since("0 a\n" + "1 b\n1 c\n".repeat(500), later, "-s 40 -n 0").stdout == """
       change   share  grown  freed   files  name
         -1 B  100.0%    999  1,000      -1  total
       +999 B   50.0%    999      0    +999  ├─ a
      -1000 B   50.0%      0  1,000  -1,000  └… 2 more

      """
  })
}
