// The report of one listing.
import server/scenarios { CommandResult, run_command }
import ../main { with_tool }
import ../samples { Sample, files_of, listing_of }

test "the report opens the heavy folders, and folds the rest" with scenarios {
  with_tool(() => {
    expect run_command("in --share 45 --top 2") == CommandResult {
      stdout: """
              size   share   bytes  files  name
           9.8 KiB  100.0%  10,000      7  total
           9.8 KiB  100.0%  10,000      7  └─ srv/
           9.5 KiB   96.9%   9,690      4     ├─ shop/
           9.4 KiB   96.0%   9,600      2     │  ├─ media/
           5.5 KiB   56.0%   5,600      1     │  │  ├─ tour.mp4
           3.9 KiB   40.0%   4,000      1     │  │  └─ intro.mp4
              70 B    0.7%      70      1     │  ├─ lib/
              20 B    0.2%      20      1     │  └… 1 more
             300 B    3.0%     300      1     ├─ shop.old/
              10 B    0.1%      10      2     └… 2 more

        """,
    }
  })
}

test "folders at exactly the share stay shut, and tie by name" with scenarios {
  with_tool(() => {
    input = "125\tat/x\n126\tover/only/x\n125\tat-b/x\n624\tbig\n"
    expect run_command("--share 12.5 --top 3", input: input) == CommandResult {
      stdout: """
              size   share  bytes  files  name
            1000 B  100.0%  1,000      4  total
             624 B   62.4%    624      1  ├─ big
             126 B   12.6%    126      1  ├─ over/only/
             126 B   12.6%    126      1  │  └─ x
             125 B   12.5%    125      1  ├─ at/
             125 B   12.5%    125      1  └… 1 more

        """,
    }
  })
}

test "lone folders share a line, unless that would hide an empty file" with scenarios {
  with_tool(() => {
    expect run_command("-n 0", input: "5 /a/b/c/\n0 /a/x\n").stdout == """
            size   share  bytes  files  name
             5 B  100.0%      5      2  total
             5 B  100.0%      5      2  └─ /a/
             5 B  100.0%      5      1     ├─ b/c/
             5 B  100.0%      5      1     │  └─ .
             0 B    0.0%      0      1     └… 1 more

      """
  })
}

test "an empty listing has a total of nothing" with scenarios {
  with_tool(
    () => expect run_command("").stdout.ends_with("name\n       0 B       -      0      0  total\n")
  )
}

test "the report escapes names that could act on a terminal" with scenarios {
  with_tool(() => {
    scenarios.write_file(
      "L",
      "40\tann/\u{1b}[2Jx\n30\tann/dos\r\n20\tann/a\\b\n6\tann/café\n4\tann/\n",
    )
    expect run_command("L") == CommandResult {
      stdout: """
              size   share  bytes  files  name
             100 B  100.0%    100      5  total
             100 B  100.0%    100      5  └─ ann/
              40 B   40.0%     40      1     ├─ \\x1b[2Jx
              30 B   30.0%     30      1     ├─ dos\\x0d
              20 B   20.0%     20      1     ├─ a\\x5cb
               6 B    6.0%      6      1     ├─ café
               4 B    4.0%      4      1     └─ .

        """,
    }
  })
}

data Row { depth: Int, bytes: Int, files: Int }

fn parse_row(line: Str, name_column: Size) -> Row {
  numbers = line[..name_column].words().map(word => word.replace(",", "").to_int())
  [_, _, _, some(bytes), some(files)] = numbers else panic("a row has five words before its name")
  branch_at = line[name_column..].char_list().find_where(char => char is '├' | '└')
  Row { depth: branch_at.map(at => at / 3 + 1) else 0, bytes, files }
}

test "the printed lines under each folder add up to its own" (
  samples: List<Sample>,
  share: u8,
  top: u8,
  min_size: u8,
) with scenarios {
  files = files_of(samples)
  options = "-s {share % 40} -n {top % 4} --min-size {each(0, min_size)}"
  with_tool(() => {
    output = run_command(options, input: listing_of(files)).stdout
    name_column = output.find_bytes("name") else panic("there's a heading")
    rows = output.lines()[1..].map(line => parse_row(line, name_column))
    expect rows[0] == Row { depth: 0, bytes: files.sum(file => file.size), files: files.size }
    for at, row in rows {
      later = rows[at + 1..]
      inside = later[..later.find_where(other => other.depth <= row.depth) else later.size]
      children = inside.filter(other => other.depth == row.depth + 1)
      if inside.is_empty() { continue }
      expect at == 0 or row.bytes * 100 > rows[0].bytes * (share % 40)
      expect children.sum(child => child.bytes) == row.bytes
      expect children.sum(child => child.files) == row.files
    }
  })
}
