// These run the real main on a simulated machine.
import tasks
import server/scenarios { CommandResult, run_command, start_command }
import ./samples { Sample, files_of, listing_of }

const sample = """
  300\tsrv/shop.old/dump.sql
  4000\tsrv/shop/media/intro.mp4
  7\tsrv/shop-dev/index.php
  20\tsrv/shop/index.php
  5600\tsrv/shop/media/tour.mp4
  3\tsrv/notes.txt
  70\tsrv/shop/lib/cart.php

  """

fn with_tool(scene: fn()) {
  scenarios.run(main, autostart: false, files: [("in", sample)], scene)
}

test "the report opens the heavy folders, and folds the rest" with scenarios {
  with_tool(() => {
    expect run_command("in --share 45 --top 2") == CommandResult {
      stdout: """
              size   share   bytes  files  name
           9.8 KiB  100.0%  10,000      7  total
           9.8 KiB  100.0%  10,000      7  └─ srv/
           9.5 KiB   96.9%   9,690      4     ├─ shop/
           9.4 KiB   96.0%   9,600      2     │  ├─ media/
           5.5 KiB   56.0%   5,600      1     │  │  ├─ tour.mp4
           3.9 KiB   40.0%   4,000      1     │  │  └─ intro.mp4
              70 B    0.7%      70      1     │  ├─ lib/
              20 B    0.2%      20      1     │  └… 1 more
             300 B    3.0%     300      1     ├─ shop.old/
              10 B    0.1%      10      2     └… 2 more

        """,
    }
  })
}

test "lone folders share a line, unless that would hide an empty file" with scenarios {
  with_tool(() => {
    expect run_command("-n 0", input: "5 /a/b/c/\n0 /a/x\n").stdout == """
            size   share  bytes  files  name
             5 B  100.0%      5      2  total
             5 B  100.0%      5      2  └─ /a/
             5 B  100.0%      5      1     ├─ b/c/
             5 B  100.0%      5      1     │  └─ .
             0 B    0.0%      0      1     └… 1 more

      """
  })
}

test "an empty listing has a total of nothing" with scenarios {
  with_tool(
    () => expect run_command("").stdout.ends_with("name\n       0 B       -      0      0  total\n")
  )
}

data Row { depth: Int, bytes: Int, files: Int }

fn parse_row(line: Str, name_column: Size) -> Row {
  numbers = line[..name_column].words().map(word => word.replace(",", "").to_int())
  [_, _, _, some(bytes), some(files)] = numbers else panic("a row has five words before its name")
  branch_at = line[name_column..].char_list().find_where(char => char is '├' | '└')
  Row { depth: branch_at.map(at => at / 3 + 1) else 0, bytes, files }
}

test "the printed lines under each folder add up to its own" (
  samples: List<Sample>,
  share: u8,
  top: u8,
  min_size: u8,
) with scenarios {
  files = files_of(samples)
  options = "-s {share % 40} -n {top % 4} --min-size {each(0, min_size)}"
  with_tool(() => {
    output = run_command(options, input: listing_of(files)).stdout
    name_column = output.find_bytes("name") else panic("there's a heading")
    rows = output.lines()[1..].map(line => parse_row(line, name_column))
    expect rows[0] == Row { depth: 0, bytes: files.sum(file => file.size), files: files.size }
    for at, row in rows {
      later = rows[at + 1..]
      inside = later[..later.find_where(other => other.depth <= row.depth) else later.size]
      children = inside.filter(other => other.depth == row.depth + 1)
      if inside.is_empty() { continue }
      expect at == 0 or row.bytes * 100 > rows[0].bytes * (share % 40)
      expect children.sum(child => child.bytes) == row.bytes
      expect children.sum(child => child.files) == row.files
    }
  })
}

test "files are listed with each folder's descendants together" with scenarios {
  with_tool(() => {
    expect run_command("in --list files") == CommandResult {
      stdout: """
        3\tsrv/notes.txt
        20\tsrv/shop/index.php
        70\tsrv/shop/lib/cart.php
        4000\tsrv/shop/media/intro.mp4
        5600\tsrv/shop/media/tour.mp4
        7\tsrv/shop-dev/index.php
        300\tsrv/shop.old/dump.sql

        """,
    }

    expect run_command("-z --list files -", input: "1 b\u{0}2 a\nb\u{0}").stdout
      == "2\ta\nb\u{0}1\tb\u{0}"
  })
}

test "every folder is listed with its total" with scenarios {
  with_tool(() => {
    expect run_command("in --list folders").stdout == """
      70\tsrv/shop/lib/
      9600\tsrv/shop/media/
      9690\tsrv/shop/
      7\tsrv/shop-dev/
      300\tsrv/shop.old/
      10000\tsrv/

      """
  })
}

test "spellings of one folder are joined, but / and a file of the same name stay apart"
    with scenarios {
  with_tool(() => {
    input = "1 ./a/x\n2 a//x\n4 a/\n8 /a/x\n16 a\n32 ./\n"
    expect run_command("--list folders", input: input).stdout == "8\t/a/\n8\t/\n7\ta/\n"
    expect run_command("--list files", input: input).stdout
      == "32\t./\n8\t/a/x\n16\ta\n4\ta/\n1\ta/x\n2\ta/x\n"
  })
}

fn refusal(exit_code: u8, message: Str) -> CommandResult {
  CommandResult { exit_code, stderr: "foldersizes: {message}\n" }
}

test "bad input gives an error and no output" with scenarios {
  with_tool(() => {
    expect run_command("", input: "1 a\n2 \n") == refusal(1, "line 2: the path is missing")
    expect run_command("", input: "9223372036854775807 a\n1 b\n")
      == refusal(1, "the sizes add up to 8 EiB or more")
    for options in ["-s 100.1", "-s -1", "-s x", "-n -1", "--list all", "-m lots"] {
      expect run_command("in {options}") is CommandResult { exit_code: 2, stdout: "", .. }
    }

    expect run_command("x") == refusal(2, "\"x\": no such file or folder")
  })
}

fn cut_off(line: Int, advice: Str = "") -> CommandResult {
  refusal(1, "line {line}: the line has no ending, so the listing may have been cut off{advice}")
}

test "a listing that stops partway through a line is refused" with scenarios {
  with_tool(() => {
    expect run_command("", input: "500\tsrv/ann/mail/1\n9000\tsrv/bo") == cut_off(2)
    expect run_command("--list files --memory 0", input: "500\tsrv/ann/a\n90") == cut_off(2)
    expect run_command("", input: "9223372036854775807 a\n1 b") == cut_off(2)
    scenarios.write_file("cut.txt", "500\tsrv/ann/a\n\n9000\tsrv/bob/")
    expect run_command("--list folders cut.txt") == cut_off(3)
  })
}

test "a listing with the other kind of ending is refused, with advice" with scenarios {
  with_tool(() => {
    expect run_command("--null", input: "500\tsrv/ann/a\n9000\tsrv/bob/b\n")
      == cut_off(1, ". If lines end with newlines, leave --null out")
    expect run_command("", input: "500\tsrv/ann/a\u{0}9000\tsrv/bob/b\u{0}")
      == cut_off(1, ". If lines end with NULs, pass --null")
  })
}

test "an earlier bad line is reported in place of the cut" with scenarios {
  with_tool(() => {
    expect run_command("", input: "500\tsrv/ann/a\nfind: denied\n9000\tsrv/bo")
      == refusal(1, "line 2: expected a size in bytes, and then a tab or a space")
  })
}

test "a listing may end with an empty line, and under --null a path with a newline" with scenarios {
  with_tool(() => {
    expect run_command("--list folders", input: "9000\tsrv/bob/b\n500\tsrv/ann/a\n\n")
      == CommandResult { stdout: "500\tsrv/ann/\n9000\tsrv/bob/\n9500\tsrv/\n" }
    expect run_command("--null --list files", input: "9000\tsrv/bob/b\n\u{0}500\tsrv/ann/a\u{0}")
      == CommandResult { stdout: "500\tsrv/ann/a\u{0}9000\tsrv/bob/b\n\u{0}" }
  })
}

test "a reader that goes away ends the tool with 141" with scenarios {
  with_tool(() => {
    process = start_command("in")
    process.close_output()
    expect process.wait_for_exit(1m) == 141
  })
}

test "with no memory to spare, the report is the same" with scenarios {
  with_tool(() => {
    expect run_command("in -m 0") == run_command("in")
    expect run_command("TMPDIR=gone in -m 0") == refusal(2, "\"gone\": no such file or folder")
  })
}

test "whatever fails, the report is right or the run says that it failed" with scenarios {
  with_tool(() => {
    expected = run_command("in")
    outcome = simulate(() => run_command("in -m 0"))
    if outcome.exit_code is 137 | 143
        or (outcome.exit_code == 2 and outcome.stderr.contains("standard output")) {
      // SIGKILL, SIGTERM or a failed print can come after some of the report has gone out.
      expect expected.stdout.starts_with(outcome.stdout)
    } else {
      expect outcome == expected or (outcome.exit_code == 2 and outcome.stdout == "")
    }
  })
}

test "whatever fails, a list is whole or the run says that it failed" with scenarios {
  list = each("files", "folders")
  with_tool(() => {
    expected = run_command("in --list {list}")
    outcome = simulate(() => run_command("-m 0 --list {list}", input: sample))
    expect expected.stdout.starts_with(outcome.stdout)
    expect outcome == expected or outcome.exit_code is 2 | 137 | 143
  })
}

// The later listing is piped.
fn since(earlier: Str, later: Str, options: Str = "") -> CommandResult {
  scenarios.write_file("old.txt", earlier)
  run_command("--since old.txt {options}", input: later)
}

test "each folder that differs is listed, with all of its bytes" with scenarios {
  with_tool(() => {
    scenarios.write_file(
      "new.txt",
      "4\ts/same/x\n0\ts/a.b/empty\n5\ts/a/t/two\n10\ts/a/keep\n2000\ts/a/new\n",
    )
    earlier = "10\ts/a/keep\n5\ts/a/t/one\n8\ts/a-b/x\n4\ts/same/x\n"
    expect run_command("--since - --list folders new.txt", input: earlier) == CommandResult {
      stdout: """
        0\t5\t5\ts/a/t/
        2000\t15\t2015\ts/a/
        -8\t8\t-\ts/a-b/
        0\t-\t0\ts/a.b/
        1992\t27\t2019\ts/

        """,
    }
  })
}

test "each file that differs is listed once, and never matches a folder" with scenarios {
  with_tool(() => {
    earlier = "7\ta\u{0}5\tb\u{0}6\tc\u{0}1\td\u{0}"
    later = "3\tb\u{0}7\ta/x\ny\u{0}2\tb\u{0}1\td\u{0}4\tc\u{0}"
    expect since(earlier, later, "--list files --null") == CommandResult {
      stdout: "-7\t7\t-\ta\u{0}7\t-\t7\ta/x\ny\u{0}0\t5\t5\tb\u{0}-2\t6\t4\tc\u{0}",
    }
  })
}

test "paths match however they're spelled, and one that ends with a slash is a file"
    with scenarios {
  with_tool(() => {
    (earlier, later) = ("1 ./a//x\n2 a/\n4 ./\n8 /a/x\n", "1 a/./x\n3 a//\n")
    expect since(earlier, later, "--list files").stdout
      == "-4\t4\t-\t./\n-8\t8\t-\t/a/x\n1\t2\t3\ta/\n"
    expect since(earlier, later, "--list folders").stdout
      == "-8\t8\t-\t/a/\n-8\t8\t-\t/\n1\t3\t4\ta/\n"
  })
}

test "a bad listing is named, and the earlier if both are bad" with scenarios {
  with_tool(() => {
    expect since("500\tsrv/ann/a\n9000\tsrv/bo", "find: denied\n") == refusal(
      1,
      "earlier listing: line 2: the line has no ending, so the listing may have been cut off",
    )
    expect since(sample, "1 a\n2 \n") == refusal(1, "later listing: line 2: the path is missing")

    huge = "9223372036854775807 a\n1 b\n"
    expect since(huge, huge) == refusal(1, "earlier listing: the sizes add up to 8 EiB or more")
    expect since(sample, huge) == refusal(1, "later listing: the sizes add up to 8 EiB or more")
    for options in ["--since x in", "--since in x"] {
      expect run_command(options) == refusal(2, "\"x\": no such file or folder")
    }
  })
}

test "both listings can't come from standard input" with scenarios {
  with_tool(() => {
    for names in ["-", "- -", "/dev/stdin", "/dev/fd/0", "- /dev/fd/0"] {
      expect run_command("--since {names}", input: "1\ta\n")
        == refusal(2, "only one listing can come from standard input")
    }
  })
}

test "growth shows even where a deletion cancels it out" with scenarios {
  with_tool(() => {
    earlier =
      "1000\tsrv/ann/logs/error.log\n5000\tsrv/bob/backup.tar\n70\tsrv/ann/index.php\n9\tsrv/cy/a\n"
    later = "9\tsrv/cy/a\n6000\t./srv//ann/logs/error.log\n70\tsrv/ann/index.php\n"
    expect since(earlier, later) == CommandResult {
      stdout: """
          change   share  grown  freed  files  name
             0 B  100.0%  5,000  5,000     -1  total
             0 B  100.0%  5,000  5,000     -1  └─ srv/
        +4.9 KiB   50.0%  5,000      0      0     ├─ ann/logs/
        +4.9 KiB   50.0%  5,000      0      0     │  └─ error.log
        -4.9 KiB   50.0%      0  5,000     -1     └─ bob/
        -4.9 KiB   50.0%      0  5,000     -1        └─ backup.tar

        """,
    }
  })
}

test "entries go by change, and one past the top is shown if its turnover is above the share"
    with scenarios {
  with_tool(() => {
    earlier = "250\tr/day1\n300\tgone/x\n100\tb/x\n50\tsame\n"
    later = "250\tr/day2\n200\ta-b/x\n200\ta/x\n300\tb/x\n100\tc\n0\tempty\n50\tsame\n"
    expect since(earlier, later, "--share 20 --top 1") == CommandResult {
      stdout: """
        change   share  grown  freed  files  name
        +400 B  100.0%    950    550     +3  total
        +200 B   13.3%    200      0     +1  ├─ a/
           0 B   33.3%    250    250      0  ├─ r/
        +250 B   16.7%    250      0     +1  │  ├─ day2
        -250 B   16.7%      0    250     -1  │  └… 1 more
        +200 B   53.3%    500    300     +2  └… 5 more

        """,
    }
  })
}

test "copies that add up to the same don't differ" with scenarios {
  with_tool(() => {
    earlier = "3\ta/x\n4\ta/x\n7\tb\n"
    later = "7\t./b\n5\ta/x\n2\ta/x\n"
    expect since(earlier, later) == CommandResult {
      stdout: """
        change  share  grown  freed  files  name
           0 B      -      0      0      0  total

        """,
    }
  })
}

test "turnover may be more than either listing can hold" with scenarios {
  with_tool(() => {
    earlier = "9223372036854775807\ta\n"
    later = "9223372036854775807\tb\n"
    expect since(earlier, later) == CommandResult {
      stdout: """
          change   share                      grown                      freed  files  name
             0 B  100.0%  9,223,372,036,854,775,807  9,223,372,036,854,775,807      0  total
        +8.0 EiB   50.0%  9,223,372,036,854,775,807                          0     +1  ├─ b
        -8.0 EiB   50.0%                          0  9,223,372,036,854,775,807     -1  └─ a

        """,
    }
  })
}

test "empty files differ, but have no turnover to open a folder with" with scenarios {
  with_tool(() => {
    earlier = "0 gone\n5 a/x\n"
    later = "0 a/b/new\n5 a/x\n"
    expect since(earlier, later) == CommandResult {
      stdout: """
        change  share  grown  freed  files  name
           0 B      -      0      0      0  total
           0 B      -      0      0     +1  ├─ a/
           0 B      -      0      0     -1  └─ gone

        """,
    }
  })
}

test "a remainder may have the widest cells" with scenarios {
  with_tool(() => {
    later = "0 a\n".repeat(999) + "999 a\n"
    expect since("0 a\n" + "1 b\n1 c\n".repeat(500), later, "-s 40 -n 0").stdout == """
       change   share  grown  freed   files  name
         -1 B  100.0%    999  1,000      -1  total
       +999 B   50.0%    999      0    +999  ├─ a
      -1000 B   50.0%      0  1,000  -1,000  └… 2 more

      """
  })
}

test "an earlier listing that's rewritten while the later is awaited gives an error"
    with scenarios {
  with_tool(() => {
    process = start_command("--since in")
    _ = tasks.sleep(1s)
    scenarios.main_host().edit_disk(disk => disk.files["in"] = copy "1 a\n".bytes)
    process.close_input()
    expect process.wait_for_exit(1m) == 2
    expect process.stdout() == "" and process.stderr().contains("changed")
  })
}

test "whatever fails, a comparison is whole or the run says that it failed" with scenarios {
  output = each("--share 1", "--list files", "--list folders")
  later = sample.replace("4000", "4100").replace("shop.old", "shop.older")
  with_tool(() => {
    expected = run_command("--since in {output}", input: later)
    outcome = simulate(() => run_command("--since in -m 0 {output}", input: later))
    expect expected.exit_code == 0 and expected.stdout.starts_with(outcome.stdout)
    expect outcome == expected or outcome.exit_code is 2 | 137 | 143
  })
}

const with_trifles = """
  900000\tann/backup.tar
  1024\tann/exact
  1023\tann/under
  600\tann/tmp/a
  600\tann/tmp/b
  0\tann/empty
  5\tnote

  """

test "entries under --min-size are folded, and a folder goes by its total" with scenarios {
  with_tool(() => {
    expect run_command("--min-size 1K", input: with_trifles) == CommandResult {
      stdout: """
              size   share    bytes  files  name
         882.1 KiB  100.0%  903,252      7  total
         882.1 KiB  100.0%  903,247      6  ├─ ann/
         878.9 KiB   99.6%  900,000      1  │  ├─ backup.tar
           1.2 KiB    0.1%    1,200      2  │  ├─ tmp/
           1.0 KiB    0.1%    1,024      1  │  ├─ exact
            1023 B    0.1%    1,023      2  │  └… 2 more
               5 B    0.0%        5      1  └… 1 more

        """,
    }
  })
}

test "a --min-size of 0 is the default, and passes over nothing" with scenarios {
  with_tool(() => {
    expect run_command("--min-size 0", input: with_trifles) == CommandResult {
      stdout: """
              size   share    bytes  files  name
         882.1 KiB  100.0%  903,252      7  total
         882.1 KiB  100.0%  903,247      6  ├─ ann/
         878.9 KiB   99.6%  900,000      1  │  ├─ backup.tar
           1.2 KiB    0.1%    1,200      2  │  ├─ tmp/
           1.0 KiB    0.1%    1,024      1  │  ├─ exact
            1023 B    0.1%    1,023      1  │  ├─ under
               0 B    0.0%        0      1  │  └─ empty
               5 B    0.0%        5      1  └─ note

        """,
    }

    expect run_command("", input: with_trifles) == run_command("--min-size 0", input: with_trifles)
  })
}

test "folding may leave just a remainder, and doesn't make a subfolder a lone one" with scenarios {
  with_tool(() => {
    scenarios.write_file(
      "list.txt",
      "400\tsess/a\n400\tsess/b\n400\tsess/c\n1500\twww/media/film\n10\twww/index\n",
    )
    expect run_command("--min-size 500 --share 25 list.txt") == CommandResult {
      stdout: """
              size   share  bytes  files  name
           2.6 KiB  100.0%  2,710      5  total
           1.5 KiB   55.7%  1,510      2  ├─ www/
           1.5 KiB   55.4%  1,500      1  │  ├─ media/
           1.5 KiB   55.4%  1,500      1  │  │  └─ film
              10 B    0.4%     10      1  │  └… 1 more
           1.2 KiB   44.3%  1,200      3  └─ sess/
           1.2 KiB   44.3%  1,200      3     └… 3 more

        """,
    }
  })
}

test "the total and a remainder are printed however little they hold" with scenarios {
  with_tool(() => {
    expect run_command("--min-size 1", input: "0\ta/x\n0\tb\n") == CommandResult {
      stdout: """
              size   share  bytes  files  name
               0 B       -      0      2  total
               0 B       -      0      2  └… 2 more

        """,
    }
  })
}

test "places pass over small changes, up or down, and go to larger losses" with scenarios {
  with_tool(() => {
    earlier =
      "100\tann/log\n100\tbob/log\n100\tcy/log\n5000\tdee/old.tar\n1024\teve/x\n1023\tfay/x\n"
    later = "900100\tann/log\n150\tbob/log\n140\tcy/log\n"
    expect since(earlier, later, "--min-size 1K --top 3") == CommandResult {
      stdout: """
            change   share    grown  freed  files  name
        +872.1 KiB  100.0%  900,090  7,047     -3  total
        +878.9 KiB   99.2%  900,000      0      0  ├─ ann/
        +878.9 KiB   99.2%  900,000      0      0  │  └─ log
          -1.0 KiB    0.1%        0  1,024     -1  ├─ eve/
          -4.9 KiB    0.6%        0  5,000     -1  ├─ dee/
            -933 B    0.1%       90  1,023     -1  └… 3 more

        """,
    }
  })
}

test "a folder is small by its change, and not by its turnover" with scenarios {
  with_tool(() => {
    scenarios.write_file("new.txt", "70\tshop/b.php\n50010\tlog\n0\tlock\n")
    expect since("70\tshop/a.php\n10\tlog\n", "", "--min-size 1 new.txt") == CommandResult {
      stdout: """
           change   share   grown  freed  files  name
        +48.8 KiB  100.0%  50,070     70     +1  total
        +48.8 KiB   99.7%  50,000      0      0  ├─ log
              0 B    0.3%      70     70     +1  └… 2 more

        """,
    }
  })
}

test "no --min-size hides what's above the share" with scenarios {
  with_tool(() => {
    expect run_command("--min-size 1G --share 25", input: "60 a/x\n15 a/y\n25 b\n")
      == CommandResult {
        stdout: """
                size   share  bytes  files  name
               100 B  100.0%    100      3  total
                75 B   75.0%     75      2  ├─ a/
                60 B   60.0%     60      1  │  ├─ x
                15 B   15.0%     15      1  │  └… 1 more
                25 B   25.0%     25      1  └… 1 more

          """,
      }
  })
}

test "growth shows inside a folder whose change is small, and that folder takes no place"
    with scenarios {
  with_tool(() => {
    earlier = "5000 logs/old\n2000 gone\n3000 lost\n"
    later = "5000 logs/new\n"
    expect since(earlier, later, "--min-size 1K --share 25 --top 1") == CommandResult {
      stdout: """
          change   share  grown   freed  files  name
        -4.9 KiB  100.0%  5,000  10,000     -2  total
             0 B   66.7%  5,000   5,000      0  ├─ logs/
        +4.9 KiB   33.3%  5,000       0     +1  │  ├─ new
        -4.9 KiB   33.3%      0   5,000     -1  │  └─ old
        -2.0 KiB   13.3%      0   2,000     -1  ├─ gone
        -2.9 KiB   20.0%      0   3,000     -1  └… 1 more

        """,
    }
  })
}

test "lists ignore --min-size" with scenarios {
  with_tool(() => {
    input = "400\tsess/a\n400\tsess/b\n400\tsess/c\n1500\twww/media/film\n10\twww/index\n"
    expect run_command("--min-size 10M --list folders", input: input)
      == CommandResult { stdout: "1200\tsess/\n1500\twww/media/\n1510\twww/\n" }
    for options in ["--list files", "--since in --list files", "--since in --list folders"] {
      expect run_command("--min-size 10M {options}", input: input)
        == run_command(options, input: input)
    }
  })
}

test "--min-size is in the help, and a bad one is refused by name" with scenarios {
  with_tool(() => {
    expect run_command("--help").stdout.contains("--min-size SIZE")
    for size in ["lots", "-1", "0.5", "8E", "9223372036854775808", "lots --list files"] {
      expect run_command("--min-size {size}", input: "1\ta\n")
        == refusal(2, "--min-size: must be a size, such as 512M (see --help)")
    }
  })
}

const ann_and_bob = "100\tann/a\n100\tbob/b\n"

test "a listing that holds still is read, even if it's empty or it's both listings" with scenarios {
  with_tool(() => {
    scenarios.write_file("new", "900\tamy/c\n" + ann_and_bob)
    expect run_command("--since - new --list files", input: ann_and_bob)
      == CommandResult { stdout: "900\t-\t900\tamy/c\n" }

    scenarios.write_file("L", "1 a/x\n1 a/x\n1 a/x\n5 c/z\n9 b/y\n")
    expect run_command("--list folders L") == CommandResult { stdout: "3\ta/\n9\tb/\n5\tc/\n" }

    scenarios.write_file("new", "")
    expect run_command("--since - new --list folders", input: ann_and_bob)
      == CommandResult { stdout: "-100\t100\t-\tann/\n-100\t100\t-\tbob/\n" }

    scenarios.write_file("old", ann_and_bob)
    expect run_command("--since old old") == CommandResult {
      stdout: """
        change  share  grown  freed  files  name
           0 B      -      0      0      0  total

        """,
    }
  })
}

test "a heading that wasn't skipped is a bad line" with scenarios {
  with_tool(() => {
    expect run_command("--list folders", input: "size path\n1 a/x\n")
      == refusal(1, "line 1: expected a size in bytes, and then a tab or a space")
  })
}

// The later listing is written to after it has been opened, while the earlier is awaited.
fn since_while_written(at_first: Str, at_last: Str, options: Str) -> CommandResult {
  scenarios.write_file("new", at_first)
  process = start_command("--since - new {options}")
  _ = tasks.sleep(1s)
  scenarios.main_host().edit_disk(disk => disk.write_file("new", at_last))
  process.type_text(ann_and_bob)
  process.close_input()
  exit_code = process.wait_for_exit(1m) else panic("the run ends with its input")
  CommandResult { exit_code, stdout: process.stdout(), stderr: process.stderr() }
}

test "a listing that's still being written is refused by name, even if it was empty"
    with scenarios {
  (at_first, options) = (each("", "100\tann/a\n"), each("", "--list files", "--list folders"))
  with_tool(() => {
    expect since_while_written(at_first, ann_and_bob, options)
      == refusal(2, "\"new\": it has changed since it was read")
  })
}

test "so is a later listing that gains a line at its top while the earlier is read" with scenarios {
  with_tool(() => {
    expect since_while_written(ann_and_bob, "900\tamy/c\n" + ann_and_bob, "--list files")
      == refusal(2, "\"new\": it has changed since it was read")
  })
}

const untidy =
  "1 a.b/x\n64 ./a//z\n2 a-b/x\n4 a/../y\n8 /a/x\n16 a\n32 a/./z\n128 a b/x\n256 a0/x\n"

test "both lists keep a folder together, however it's spelled and whatever is beside it"
    with scenarios {
  with_tool(() => {
    expect run_command("--list files", input: untidy) == CommandResult {
      stdout: "8\t/a/x\n16\ta\n4\ta/../y\n64\ta/z\n32\ta/z\n128\ta b/x\n2\ta-b/x\n1\ta.b/x\n256\ta0/x\n",
    }

    scenarios.write_file("L", untidy)
    expect run_command("--list folders L") == CommandResult {
      stdout: "8\t/a/\n8\t/\n4\ta/../\n100\ta/\n128\ta b/\n2\ta-b/\n1\ta.b/\n256\ta0/\n",
    }
  })
}

test "folders at exactly the share stay shut, and tie by name" with scenarios {
  with_tool(() => {
    input = "125\tat/x\n126\tover/only/x\n125\tat-b/x\n624\tbig\n"
    expect run_command("--share 12.5 --top 3", input: input) == CommandResult {
      stdout: """
              size   share  bytes  files  name
            1000 B  100.0%  1,000      4  total
             624 B   62.4%    624      1  ├─ big
             126 B   12.6%    126      1  ├─ over/only/
             126 B   12.6%    126      1  │  └─ x
             125 B   12.5%    125      1  ├─ at/
             125 B   12.5%    125      1  └… 1 more

        """,
    }
  })
}

test "the report escapes names that could act on a terminal" with scenarios {
  with_tool(() => {
    scenarios.write_file(
      "L",
      "40\tann/\u{1b}[2Jx\n30\tann/dos\r\n20\tann/a\\b\n6\tann/café\n4\tann/\n",
    )
    expect run_command("L") == CommandResult {
      stdout: """
              size   share  bytes  files  name
             100 B  100.0%    100      5  total
             100 B  100.0%    100      5  └─ ann/
              40 B   40.0%     40      1     ├─ \\x1b[2Jx
              30 B   30.0%     30      1     ├─ dos\\x0d
              20 B   20.0%     20      1     ├─ a\\x5cb
               6 B    6.0%      6      1     ├─ café
               4 B    4.0%      4      1     └─ .

        """,
    }
  })
}

test "a listing that can't be opened is reported before the other's bad line" with scenarios {
  with_tool(() => {
    expect since("find: denied\n", "", "absent") == refusal(2, "\"absent\": no such file or folder")
  })
}
