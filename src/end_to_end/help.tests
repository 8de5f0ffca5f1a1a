import server/scenarios { CommandResult, run_command }
import ../main { with_tool }

test "the help says that --since only reads, and that --top depends on --min-size" with scenarios {
  flag = each("--help", "-h")
  with_tool(() => {
    help = run_command(flag)
    expect help is CommandResult { exit_code: 0, stderr: "", .. }
    expect help.stdout.contains("since this earlier listing (- for standard input)\n")
    expect help.stdout.contains("at least N entries of an opened folder, if N reach --min-size")
  })
}
