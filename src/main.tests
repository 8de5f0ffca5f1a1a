// What the tests in end_to_end/ share. They run the real main on a simulated machine.
import server/scenarios { CommandResult, run_command }

pub const sample = """
  300\tsrv/shop.old/dump.sql
  4000\tsrv/shop/media/intro.mp4
  7\tsrv/shop-dev/index.php
  20\tsrv/shop/index.php
  5600\tsrv/shop/media/tour.mp4
  3\tsrv/notes.txt
  70\tsrv/shop/lib/cart.php

  """

// The machine has the sample in the file "in".
pub fn with_tool(scene: fn()) {
  scenarios.run(main, autostart: false, files: [("in", sample)], scene)
}

pub fn refusal(exit_code: u8, message: Str) -> CommandResult {
  CommandResult { exit_code, stderr: "foldersizes: {message}\n" }
}

// The later listing is piped.
pub fn since(earlier: Str, later: Str, options: Str = "") -> CommandResult {
  scenarios.write_file("old.txt", earlier)
  run_command("--since old.txt {options}", input: later)
}
