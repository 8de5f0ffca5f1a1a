// What --min-size does to each output.
import server/scenarios { CommandResult, run_command }
import ../main { refusal, since, with_tool }

// --- The report of one listing

const with_trifles = """
  900000\tann/backup.tar
  1024\tann/exact
  1023\tann/under
  600\tann/tmp/a
  600\tann/tmp/b
  0\tann/empty
  5\tnote

  """

test "entries under --min-size are folded, and a folder goes by its total" with scenarios {
  with_tool(() => {
    expect run_command("--min-size 1K", input: with_trifles) == CommandResult {
      stdout: """
              size   share    bytes  files  name
         882.1 KiB  100.0%  903,252      7  total
         882.1 KiB  100.0%  903,247      6  ├─ ann/
         878.9 KiB   99.6%  900,000      1  │  ├─ backup.tar
           1.2 KiB    0.1%    1,200      2  │  ├─ tmp/
           1.0 KiB    0.1%    1,024      1  │  ├─ exact
            1023 B    0.1%    1,023      2  │  └… 2 more
               5 B    0.0%        5      1  └… 1 more

        """,
    }
  })
}

test "a --min-size of 0 is the default, and passes over nothing" with scenarios {
  with_tool(() => {
    expect run_command("--min-size 0", input: with_trifles) == CommandResult {
      stdout: """
              size   share    bytes  files  name
         882.1 KiB  100.0%  903,252      7  total
         882.1 KiB  100.0%  903,247      6  ├─ ann/
         878.9 KiB   99.6%  900,000      1  │  ├─ backup.tar
           1.2 KiB    0.1%    1,200      2  │  ├─ tmp/
           1.0 KiB    0.1%    1,024      1  │  ├─ exact
            1023 B    0.1%    1,023      1  │  ├─ under
               0 B    0.0%        0      1  │  └─ empty
               5 B    0.0%        5      1  └─ note

        """,
    }

    expect run_command("", input: with_trifles) == run_command("--min-size 0", input: with_trifles)
  })
}

test "folding may leave just a remainder, and doesn't make a subfolder a lone one" with scenarios {
  with_tool(() => {
    scenarios.write_file(
      "list.txt",
      "400\tsess/a\n400\tsess/b\n400\tsess/c\n1500\twww/media/film\n10\twww/index\n",
    )
    expect run_command("--min-size 500 --share 25 list.txt") == CommandResult {
      stdout: """
              size   share  bytes  files  name
           2.6 KiB  100.0%  2,710      5  total
           1.5 KiB   55.7%  1,510      2  ├─ www/
           1.5 KiB   55.4%  1,500      1  │  ├─ media/
           1.5 KiB   55.4%  1,500      1  │  │  └─ film
              10 B    0.4%     10      1  │  └… 1 more
           1.2 KiB   44.3%  1,200      3  └─ sess/
           1.2 KiB   44.3%  1,200      3     └… 3 more

        """,
    }
  })
}

test "the total and a remainder are printed however little they hold" with scenarios {
  with_tool(() => {
    expect run_command("--min-size 1", input: "0\ta/x\n0\tb\n") == CommandResult {
      stdout: """
              size   share  bytes  files  name
               0 B       -      0      2  total
               0 B       -      0      2  └… 2 more

        """,
    }
  })
}

test "no --min-size hides what's above the share" with scenarios {
  with_tool(() => {
    expect run_command("--min-size 1G --share 25", input: "60 a/x\n15 a/y\n25 b\n")
      == CommandResult {
        stdout: """
                size   share  bytes  files  name
               100 B  100.0%    100      3  total
                75 B   75.0%     75      2  ├─ a/
                60 B   60.0%     60      1  │  ├─ x
                15 B   15.0%     15      1  │  └… 1 more
                25 B   25.0%     25      1  └… 1 more

          """,
      }
  })
}

// --- A comparison

test "places pass over small changes, up or down, and go to larger losses" with scenarios {
  with_tool(() => {
    earlier =
      "100\tann/log\n100\tbob/log\n100\tcy/log\n5000\tdee/old.tar\n1024\teve/x\n1023\tfay/x\n"
    later = "900100\tann/log\n150\tbob/log\n140\tcy/log\n"
    expect since(earlier, later, "--min-size 1K --top 3") == CommandResult {
      stdout: """
            change   share    grown  freed  files  name
        +872.1 KiB  100.0%  900,090  7,047     -3  total
        +878.9 KiB   99.2%  900,000      0      0  ├─ ann/
        +878.9 KiB   99.2%  900,000      0      0  │  └─ log
          -1.0 KiB    0.1%        0  1,024     -1  ├─ eve/
          -4.9 KiB    0.6%        0  5,000     -1  ├─ dee/
            -933 B    0.1%       90  1,023     -1  └… 3 more

        """,
    }
  })
}

test "a folder is small by its change, and not by its turnover" with scenarios {
  with_tool(() => {
    scenarios.write_file("new.txt", "70\tshop/b.php\n50010\tlog\n0\tlock\n")
    expect since("70\tshop/a.php\n10\tlog\n", "", "--min-size 1 new.txt") == CommandResult {
      stdout: """
           change   share   grown  freed  files  name
        +48.8 KiB  100.0%  50,070     70     +1  total
        +48.8 KiB   99.7%  50,000      0      0  ├─ log
              0 B    0.3%      70     70     +1  └… 2 more

        """,
    }
  })
}

test "growth shows inside a folder whose change is small, and that folder takes no place"
    with scenarios {
  with_tool(() => {
    earlier = "5000 logs/old\n2000 gone\n3000 lost\n"
    later = "5000 logs/new\n"
    expect since(earlier, later, "--min-size 1K --share 25 --top 1") == CommandResult {
      stdout: """
          change   share  grown   freed  files  name
        -4.9 KiB  100.0%  5,000  10,000     -2  total
             0 B   66.7%  5,000   5,000      0  ├─ logs/
        +4.9 KiB   33.3%  5,000       0     +1  │  ├─ new
        -4.9 KiB   33.3%      0   5,000     -1  │  └─ old
        -2.0 KiB   13.3%      0   2,000     -1  ├─ gone
        -2.9 KiB   20.0%      0   3,000     -1  └… 1 more

        """,
    }
  })
}

// --- The option itself

test "lists ignore --min-size" with scenarios {
  with_tool(() => {
    input = "400\tsess/a\n400\tsess/b\n400\tsess/c\n1500\twww/media/film\n10\twww/index\n"
    expect run_command("--min-size 10M --list folders", input: input)
      == CommandResult { stdout: "1200\tsess/\n1500\twww/media/\n1510\twww/\n" }
    for options in ["--list files", "--since in --list files", "--since in --list folders"] {
      expect run_command("--min-size 10M {options}", input: input)
        == run_command(options, input: input)
    }
  })
}

test "--min-size is in the help, and a bad one is refused by name" with scenarios {
  with_tool(() => {
    expect run_command("--help").stdout.contains("--min-size SIZE")
    for size in ["lots", "-1", "0.5", "8E", "9223372036854775808", "lots --list files"] {
      expect run_command("--min-size {size}", input: "1\ta\n")
        == refusal(2, "--min-size: must be a size, such as 512M (see --help)")
    }
  })
}
