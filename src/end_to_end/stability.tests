// What the command prints for a listing that holds still, and for one that doesn't.
import tasks
import server/scenarios { CommandResult, run_command, start_command }
import ../main { refusal, with_tool }

const ann_and_bob = "100\tann/a\n100\tbob/b\n"

test "a listing that holds still is read, even if it's empty or it's both listings" with scenarios {
  with_tool(() => {
    scenarios.write_file("new", "900\tamy/c\n" + ann_and_bob)
    expect run_command("--since - new --list files", input: ann_and_bob)
      == CommandResult { stdout: "900\t-\t900\tamy/c\n" }

    scenarios.write_file("L", "1 a/x\n1 a/x\n1 a/x\n5 c/z\n9 b/y\n")
    expect run_command("--list folders L") == CommandResult { stdout: "3\ta/\n9\tb/\n5\tc/\n" }

    scenarios.write_file("new", "")
    expect run_command("--since - new --list folders", input: ann_and_bob)
      == CommandResult { stdout: "-100\t100\t-\tann/\n-100\t100\t-\tbob/\n" }

    scenarios.write_file("old", ann_and_bob)
    expect run_command("--since old old") == CommandResult {
      stdout: """
        change  share  grown  freed  files  name
           0 B      -      0      0      0  total

        """,
    }
  })
}

// The later listing is written to after it has been opened, while the earlier is awaited.
fn since_while_written(at_first: Str, at_last: Str, options: Str) -> CommandResult {
  scenarios.write_file("new", at_first)
  process = start_command("--since - new {options}")
  _ = tasks.sleep(1s)
  scenarios.main_host().edit_disk(disk => disk.write_file("new", at_last))
  process.type_text(ann_and_bob)
  process.close_input()
  exit_code = process.wait_for_exit(1m) else panic("the run ends with its input")
  CommandResult { exit_code, stdout: process.stdout(), stderr: process.stderr() }
}

test "a listing that's still being written is refused by name, even if it was empty"
    with scenarios {
  (at_first, options) = (each("", "100\tann/a\n"), each("", "--list files", "--list folders"))
  with_tool(() => {
    expect since_while_written(at_first, ann_and_bob, options)
      == refusal(2, "\"new\": it has changed since it was read")
  })
}

test "a later listing that gains a line at its top while the earlier is read is refused"
    with scenarios {
  with_tool(() => {
    expect since_while_written(ann_and_bob, "900\tamy/c\n" + ann_and_bob, "--list files")
      == refusal(2, "\"new\": it has changed since it was read")
  })
}

test "an earlier listing that's rewritten while the later is awaited gives an error"
    with scenarios {
  with_tool(() => {
    process = start_command("--since in")
    _ = tasks.sleep(1s)
    scenarios.main_host().edit_disk(disk => disk.files["in"] = copy "1 a\n".bytes)
    process.close_input()
    expect process.wait_for_exit(1m) == 2
    expect process.stdout() == "" and process.stderr().contains("changed")
  })
}
