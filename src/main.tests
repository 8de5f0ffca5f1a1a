// These run the real main on a simulated machine.
import server/scenarios { CommandResult, run_command, start_command }

const sample = """
  300\tsrv/shop.old/dump.sql
  4000\tsrv/shop/media/intro.mp4
  7\tsrv/shop-dev/index.php
  20\tsrv/shop/index.php
  5600\tsrv/shop/media/tour.mp4
  3\tsrv/notes.txt
  70\tsrv/shop/lib/cart.php
  """

fn with_tool(scene: fn()) {
  scenarios.run(main, autostart: false, files: [("in", sample)], scene)
}

test "files are listed with each folder's descendants together" with scenarios {
  with_tool(() => {
    expect run_command("in --list files") == CommandResult {
      stdout: """
        3\tsrv/notes.txt
        20\tsrv/shop/index.php
        70\tsrv/shop/lib/cart.php
        4000\tsrv/shop/media/intro.mp4
        5600\tsrv/shop/media/tour.mp4
        7\tsrv/shop-dev/index.php
        300\tsrv/shop.old/dump.sql

        """,
    }

    expect run_command("-z --list files -", input: "1 b\u{0}2 a\nb").stdout
      == "2\ta\nb\u{0}1\tb\u{0}"
  })
}

test "every folder is listed with its total" with scenarios {
  with_tool(() => {
    expect run_command("in --list folders").stdout == """
      70\tsrv/shop/lib/
      9600\tsrv/shop/media/
      9690\tsrv/shop/
      7\tsrv/shop-dev/
      300\tsrv/shop.old/
      10000\tsrv/

      """
  })
}

test "spellings of one folder are joined, but / and a file of the same name stay apart"
    with scenarios {
  with_tool(() => {
    input = "1 ./a/x\n2 a//x\n4 a/\n8 /a/x\n16 a\n32 ./\n"
    expect run_command("--list folders", input: input).stdout == "8\t/a/\n8\t/\n7\ta/\n"
    expect run_command("--list files", input: input).stdout
      == "32\t./\n8\t/a/x\n16\ta\n4\ta/\n1\ta/x\n2\ta/x\n"
  })
}

fn refusal(exit_code: u8, message: Str) -> CommandResult {
  CommandResult { exit_code, stderr: "foldersizes: {message}\n" }
}

test "bad input gives an error and no output" with scenarios {
  with_tool(() => {
    expect run_command("", input: "1 a\n2 \n") == refusal(1, "line 2: the path is missing")
    expect run_command("", input: "9223372036854775807 a\n1 b")
      == refusal(1, "the sizes add up to 8 EiB or more")
    expect run_command("x") == refusal(2, "\"x\": no such file or folder")
  })
}

test "a reader that goes away ends the tool with 141" with scenarios {
  with_tool(() => {
    process = start_command("in")
    process.close_output()
    expect process.wait_for_exit(1m) == 141
  })
}
