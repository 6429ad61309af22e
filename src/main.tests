// These tests run the real main on a simulated machine.
import server/scenarios { CommandResult, run_command, start_command }

const demo_suite: [u8] = embed "../demo/suite.txt"

fn with_demo(scene: fn()) {
  scenarios.run(main, autostart: false, files: [("suite", demo_suite.utf8_lossy())], scene)
}

fn lines(each_line: [Str]) -> Text { each_line.map(line => "{line}\n").join("") }

test "maps the demo" with scenarios {
  with_demo(() => {
    expect run_command("map suite") == CommandResult {
      stdout: lines([
        "smoke contains mount",
        "write-small contains smoke",
        "write-small contains mount",
        "write-large contains smoke",
        "write-large contains mount",
        "write-large contains write-small",
        "write-large-v2 equals write-large",
        "rename contains mount",
        "stress contains mount",
        "stress contains rename",
        "resize contains mount",
      ]),
    }
  })
}

test "finds the demo's redundant tests" with scenarios {
  common = [
    "mount is covered by smoke",
    "write-small is covered by write-large",
    "write-large-v2 is covered by write-large",
  ]

  with_demo(() => {
    expect run_command("redundant suite")
      == CommandResult { stdout: lines(common), stderr: "redundant: 3 of 8 tests, 55s of 27m5s\n" }

    // Once stress counts as reliable, it can replace rename.
    expect run_command("redundant suite --flake-limit 15%").stdout
      == lines(common) + "rename is covered by stress\n"
    expect run_command("redundant suite --flake-limit 15").exit_code == 2
  })
}

test "a suite can come from standard input, and be empty" with scenarios {
  with_demo(() => {
    expect run_command("map -", input: "a 1s 0% optional x\nb 1s 0% optional")
      == CommandResult { stdout: "a contains b\n" }
    expect run_command("map -", input: "") == CommandResult {}
  })
}

test "a bad suite prints no answer, and exits with 2" with scenarios {
  with_demo(() => {
    expect run_command("map x")
      == CommandResult { exit_code: 2, stderr: "covers: \"x\": no such file or folder\n" }
    expect run_command("map -", input: "a 1s 0% optional x\na 1s 0% optional x\n")
      == CommandResult { exit_code: 2, stderr: "covers: -:2: an earlier test has the same name\n" }
  })
}

test "a reader that goes away ends the tool with 141" with scenarios {
  with_demo(() => {
    process = start_command("map suite")
    process.close_output()
    expect process.wait_for_exit(1m) == 141
  })
}
