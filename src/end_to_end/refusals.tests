// Which listings and command lines are refused, and with what message.
import server/scenarios { CommandResult, run_command }
import ../main { refusal, sample, since, with_tool }

// --- One listing

test "bad input gives an error and no output" with scenarios {
  with_tool(() => {
    expect run_command("", input: "1 a\n2 \n") == refusal(1, "line 2: the path is missing")
    expect run_command("", input: "9223372036854775807 a\n1 b\n")
      == refusal(1, "the sizes add up to 8 EiB or more")
    for options in ["-s 100.1", "-s -1", "-s x", "-n -1", "--list all", "-m lots"] {
      expect run_command("in {options}") is CommandResult { exit_code: 2, stdout: "", .. }
    }

    expect run_command("x") == refusal(2, "\"x\": no such file or folder")
  })
}

test "a heading that wasn't skipped is a bad line" with scenarios {
  with_tool(() => {
    expect run_command("--list folders", input: "size path\n1 a/x\n")
      == refusal(1, "line 1: expected a size in bytes, and then a tab or a space")
  })
}

fn cut_off(line: Int, advice: Str = "") -> CommandResult {
  refusal(1, "line {line}: the line has no ending, so the listing may have been cut off{advice}")
}

test "a listing that stops partway through a line is refused" with scenarios {
  with_tool(() => {
    expect run_command("", input: "500\tsrv/ann/mail/1\n9000\tsrv/bo") == cut_off(2)
    expect run_command("--list files --memory 0", input: "500\tsrv/ann/a\n90") == cut_off(2)
    expect run_command("", input: "9223372036854775807 a\n1 b") == cut_off(2)
    scenarios.write_file("cut.txt", "500\tsrv/ann/a\n\n9000\tsrv/bob/")
    expect run_command("--list folders cut.txt") == cut_off(3)
  })
}

test "a listing with the other kind of ending is refused, with advice" with scenarios {
  with_tool(() => {
    expect run_command("--null", input: "500\tsrv/ann/a\n9000\tsrv/bob/b\n")
      == cut_off(1, ". If lines end with newlines, leave --null out")
    expect run_command("", input: "500\tsrv/ann/a\u{0}9000\tsrv/bob/b\u{0}")
      == cut_off(1, ". If lines end with NULs, pass --null")
  })
}

test "an earlier bad line is reported in place of the cut" with scenarios {
  with_tool(() => {
    expect run_command("", input: "500\tsrv/ann/a\nfind: denied\n9000\tsrv/bo")
      == refusal(1, "line 2: expected a size in bytes, and then a tab or a space")
  })
}

test "a listing may end with an empty line, and under --null a path with a newline" with scenarios {
  with_tool(() => {
    expect run_command("--list folders", input: "9000\tsrv/bob/b\n500\tsrv/ann/a\n\n")
      == CommandResult { stdout: "500\tsrv/ann/\n9000\tsrv/bob/\n9500\tsrv/\n" }
    expect run_command("--null --list files", input: "9000\tsrv/bob/b\n\u{0}500\tsrv/ann/a\u{0}")
      == CommandResult { stdout: "500\tsrv/ann/a\u{0}9000\tsrv/bob/b\n\u{0}" }
  })
}

// --- Two listings

test "a bad listing is named, and the earlier if both are bad" with scenarios {
  with_tool(() => {
    expect since("500\tsrv/ann/a\n9000\tsrv/bo", "find: denied\n") == refusal(
      1,
      "earlier listing: line 2: the line has no ending, so the listing may have been cut off",
    )
    expect since(sample, "1 a\n2 \n") == refusal(1, "later listing: line 2: the path is missing")

    huge = "9223372036854775807 a\n1 b\n"
    expect since(huge, huge) == refusal(1, "earlier listing: the sizes add up to 8 EiB or more")
    expect since(sample, huge) == refusal(1, "later listing: the sizes add up to 8 EiB or more")
    for options in ["--since x in", "--since in x"] {
      expect run_command(options) == refusal(2, "\"x\": no such file or folder")
    }
  })
}

test "a listing that can't be opened is reported before the other's bad line" with scenarios {
  with_tool(() => {
    expect since("find: denied\n", "", "absent") == refusal(2, "\"absent\": no such file or folder")
  })
}

test "both listings can't come from standard input" with scenarios {
  with_tool(() => {
    for names in ["-", "- -", "/dev/stdin", "/dev/fd/0", "- /dev/fd/0"] {
      expect run_command("--since {names}", input: "1\ta\n")
        == refusal(2, "only one listing can come from standard input")
    }
  })
}
