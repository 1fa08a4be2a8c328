// These tests run the real main, and the real C code, on a simulated machine.
import server/scenarios { CommandResult, run_command, start_command }
import ./scripts { run_file, short_pipe }

const example: [u8] = embed "../examples/mill-lane.run"
const example_report: [u8] = embed "../examples/mill-lane.txt"

fn with_tool(scene: fn()) {
  scenarios.run(main, autostart: false, files: [("in", example)], scene)
}

test "the example is read from a file or from standard input" with scenarios {
  with_tool(() => {
    expected = CommandResult { stdout: example_report.utf8_lossy() }
    expect run_command("in") == expected
    expect run_command("", input: example) == expected
  })
}

test "a run with nothing to report" with scenarios {
  with_tool(() => {
    expect run_command(
      "",
      input: run_file("{short_pipe}; survey A; +9; start a; end a; +991"),
    ).stdout
      == "Distances are in metres from manhole A.\nDefects that differ: 0 of 1\nUnseen: nothing\n"
  })
}

test "each warning has its line, and names can't reach the terminal" with scenarios {
  script = "{short_pipe}; survey A; -5; start \u{1b}x; end \u{1b}x; +205; at J1; at J2; +50"
    + "; start a; end a; +50; -70; at J1; +40; start b; end b"
  expected = """
    Distances are in metres from manhole A.
    Defects that differ: 2 of 3

    defect  logger     from      to  length
    \u{fffd}x      old (A)  -0.005  -0.005   0.000
    \u{fffd}x      new       0.000   0.000   0.000
    b       old (A)   0.270   0.270   0.000
    b       new       0.250   0.250   0.000

    Unseen: 0.300 to 1.000 (0.700 m)
    Warning: line 8: the cable puts \u{fffd}x outside the pipe, so it was moved to the manhole
    Warning: line 9: the cable puts \u{fffd}x outside the pipe, so it was moved to the manhole
    Warning: line 12: J2 doesn't fit the joints met before it, so it wasn't used here
    Warning: line 20: b was only partly corrected, or it would have passed an earlier mark
    Warning: line 21: b was only partly corrected, or it would have passed an earlier mark

    """
  with_tool(() => {
    expect run_command("", input: run_file(script)) == CommandResult { stdout: expected }
  })
}

test "each way of failing has its exit code" with scenarios {
  with_tool(() => {
    expect run_command("", input: "pipe 5\nwheel 1\nsurvey C\n")
      == CommandResult { exit_code: 1, stderr: "downpipe: line 3: a survey starts from A or B\n" }
    expect run_command("x")
      == CommandResult { exit_code: 2, stderr: "downpipe: \"x\": no such file or folder\n" }
    expect run_command("--fast").exit_code == 2
    expect run_command("--help").stdout.contains("usage")
  })
}

test "a reader that goes away ends the tool with 141" with scenarios {
  with_tool(() => {
    process = start_command("in")
    process.close_output()
    expect process.wait_for_exit(1m) == 141
  })
}
