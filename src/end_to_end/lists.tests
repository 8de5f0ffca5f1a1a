// --list files and --list folders, of one listing.
import server/scenarios { CommandResult, run_command }
import ../main { with_tool }

test "files are listed with each folder's descendants together" with scenarios {
  with_tool(() => {
    expect run_command("in --list files") == CommandResult {
      stdout: """
        3\tsrv/notes.txt
        20\tsrv/shop/index.php
        70\tsrv/shop/lib/cart.php
        4000\tsrv/shop/media/intro.mp4
        5600\tsrv/shop/media/tour.mp4
        7\tsrv/shop-dev/index.php
        300\tsrv/shop.old/dump.sql

        """,
    }

    expect run_command("-z --list files -", input: "1 b\u{0}2 a\nb\u{0}").stdout
      == "2\ta\nb\u{0}1\tb\u{0}"
  })
}

test "every folder is listed with its total" with scenarios {
  with_tool(() => {
    expect run_command("in --list folders").stdout == """
      70\tsrv/shop/lib/
      9600\tsrv/shop/media/
      9690\tsrv/shop/
      7\tsrv/shop-dev/
      300\tsrv/shop.old/
      10000\tsrv/

      """
  })
}

test "spellings of one folder are joined, but / and a file of the same name stay apart"
    with scenarios {
  with_tool(() => {
    input = "1 ./a/x\n2 a//x\n4 a/\n8 /a/x\n16 a\n32 ./\n"
    expect run_command("--list folders", input: input).stdout == "8\t/a/\n8\t/\n7\ta/\n"
    expect run_command("--list files", input: input).stdout
      == "32\t./\n8\t/a/x\n16\ta\n4\ta/\n1\ta/x\n2\ta/x\n"
  })
}

const untidy =
  "1 a.b/x\n64 ./a//z\n2 a-b/x\n4 a/../y\n8 /a/x\n16 a\n32 a/./z\n128 a b/x\n256 a0/x\n"

test "both lists keep a folder together, however it's spelled and whatever is beside it"
    with scenarios {
  with_tool(() => {
    expect run_command("--list files", input: untidy) == CommandResult {
      stdout: "8\t/a/x\n16\ta\n4\ta/../y\n64\ta/z\n32\ta/z\n128\ta b/x\n2\ta-b/x\n1\ta.b/x\n256\ta0/x\n",
    }

    scenarios.write_file("L", untidy)
    expect run_command("--list folders L") == CommandResult {
      stdout: "8\t/a/\n8\t/\n4\ta/../\n100\ta/\n128\ta b/\n2\ta-b/\n1\ta.b/\n256\ta0/\n",
    }
  })
}
