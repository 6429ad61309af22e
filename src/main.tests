// These tests run the real main on a simulated machine.
import server/scenarios { CommandResult, run_command, start_command }

const demo_suite: [u8] = embed "../demo/suite.txt"

fn with_demo(scene: fn()) {
  scenarios.run(main, autostart: false, files: [("suite", demo_suite.utf8_lossy())], scene)
}

fn lines(each_line: [Str]) -> Text { each_line.map(line => "{line}\n").join("") }

test "maps the demo" with scenarios {
  with_demo(() => {
    expect run_command("map suite") == CommandResult {
      stdout: lines([
        "smoke contains mount",
        "write-small contains smoke",
        "write-small contains mount",
        "write-large contains smoke",
        "write-large contains mount",
        "write-large contains write-small",
        "write-large-v2 equals write-large",
        "rename contains mount",
        "stress contains mount",
        "stress contains rename",
        "resize contains mount",
      ]),
    }
  })
}

test "finds the demo's redundant tests" with scenarios {
  common = [
    "mount is covered by smoke",
    "write-small is covered by write-large",
    "write-large-v2 is covered by write-large",
  ]

  with_demo(() => {
    expect run_command("redundant suite")
      == CommandResult { stdout: lines(common), stderr: "redundant: 3 of 8 tests, 55s of 27m5s\n" }

    // Once stress counts as reliable, it can replace rename.
    expect run_command("redundant suite --flake-limit 15%").stdout
      == lines(common) + "rename is covered by stress\n"
    expect run_command("redundant suite --flake-limit 15").exit_code == 2
  })
}

const demo_changes: [u8] = embed "../demo/changes.txt"

test "selects a run for the demo's patch" with scenarios {
  with_demo(() => {
    expect run_command("select suite -", input: demo_changes.utf8_lossy()) == CommandResult {
      exit_code: 1,
      stdout: lines([
        "run smoke 2s required",
        "run write-small 4s",
        "run rename 3s",
        "run stress 20s unreliable",
        "covered inode.c:57 by write-small",
        "covered namei.c:21 by rename",
        "covered journal.c:9 by stress unreliable",
        "skipped resize.c:130 needs resize 25m0s",
        "untested xattr.c:7",
      ]),
      stderr: lines([
        "run: 4 tests, 29s of 10m0s",
        "changed branches: 3 covered, 1 skipped for time, 1 untested",
      ]),
    }
  })
}

test "select exits with 0 only if every change is covered within the budget" with scenarios {
  with_demo(() => {
    expect run_command("select suite - --budget 25m2s", input: "resize.c:130").exit_code == 0
    expect run_command("select suite - --budget 25m1s", input: "resize.c:130").exit_code == 1
    expect run_command("select suite -", input: "xattr.c:7").exit_code == 1
    expect run_command("select suite -", input: "").exit_code == 0
    expect run_command("select suite - --budget 1s", input: "inode.c:12") == CommandResult {
      exit_code: 1,
      stdout: lines(["run smoke 2s required", "covered inode.c:12 by smoke"]),
      stderr: lines([
        "run: 1 test, 2s of 1s (the required tests alone are over the budget)",
        "changed branches: 1 covered, 0 skipped for time, 0 untested",
      ]),
    }
  })
}

test "select takes the flake limit that it's given" with scenarios {
  with_demo(() => {
    expect run_command("select suite - --flake-limit 0%", input: "inode.c:57").stdout == lines([
      "run smoke 2s required",
      "run write-large-v2 50s",
      "covered inode.c:57 by write-large-v2",
    ])
  })
}

test "select refuses bad arguments" with scenarios {
  with_demo(() => {
    result = run_command(each("select - -", "select suite x", "select suite - --budget=-1s"))
    expect result.exit_code == 2 and result.stdout == ""
  })
}

test "a suite can come from standard input, and be empty" with scenarios {
  with_demo(() => {
    expect run_command("map -", input: "a 1s 0% optional x\nb 1s 0% optional")
      == CommandResult { stdout: "a contains b\n" }
    expect run_command("map -", input: "") == CommandResult {}
  })
}

test "a bad suite prints no answer, and exits with 2" with scenarios {
  with_demo(() => {
    expect run_command("map x")
      == CommandResult { exit_code: 2, stderr: "covers: \"x\": no such file or folder\n" }
    expect run_command("map -", input: "a 1s 0% optional x\na 1s 0% optional x\n")
      == CommandResult { exit_code: 2, stderr: "covers: -:2: an earlier test has the same name\n" }
  })
}

test "a reader that goes away ends the tool with 141" with scenarios {
  with_demo(() => {
    process = start_command("map suite")
    process.close_output()
    expect process.wait_for_exit(1m) == 141
  })
}
