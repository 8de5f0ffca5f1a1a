// Runs that lose their reader, have no memory, or meet a failing disk.
import server/scenarios { run_command, start_command }
import ../main { refusal, sample, with_tool }

test "a reader that goes away ends the tool with 141" with scenarios {
  with_tool(() => {
    process = start_command("in")
    process.close_output()
    expect process.wait_for_exit(1m) == 141
  })
}

test "with no memory to spare, the report is the same" with scenarios {
  with_tool(() => {
    expect run_command("in -m 0") == run_command("in")
    expect run_command("TMPDIR=gone in -m 0") == refusal(2, "\"gone\": no such file or folder")
  })
}

test "whatever fails, the report is right or the run says that it failed" with scenarios {
  with_tool(() => {
    expected = run_command("in")
    outcome = simulate(() => run_command("in -m 0"))
    if outcome.exit_code is 137 | 143
        or (outcome.exit_code == 2 and outcome.stderr.contains("standard output")) {
      // SIGKILL, SIGTERM or a failed print can come after some of the report has gone out.
      expect expected.stdout.starts_with(outcome.stdout)
    } else {
      expect outcome == expected or (outcome.exit_code == 2 and outcome.stdout == "")
    }
  })
}

test "whatever fails, a list is whole or the run says that it failed" with scenarios {
  list = each("files", "folders")
  with_tool(() => {
    expected = run_command("in --list {list}")
    outcome = simulate(() => run_command("-m 0 --list {list}", input: sample))
    expect expected.stdout.starts_with(outcome.stdout)
    expect outcome == expected or outcome.exit_code is 2 | 137 | 143
  })
}

test "whatever fails, a comparison is whole or the run says that it failed" with scenarios {
  output = each("--share 1", "--list files", "--list folders")
  later = sample.replace("4000", "4100").replace("shop.old", "shop.older")
  with_tool(() => {
    expected = run_command("--since in {output}", input: later)
    outcome = simulate(() => run_command("--since in -m 0 {output}", input: later))
    expect expected.exit_code == 0 and expected.stdout.starts_with(outcome.stdout)
    expect outcome == expected or outcome.exit_code is 2 | 137 | 143
  })
}
