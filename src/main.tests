// These tests run the real main, and the real C code, on a simulated machine. This file has the
// options, the input and the exit codes. command/ has what's printed, with a file for each subject.
import server/scenarios { CommandResult, run_command, start_command }
import ./scripts { run_file, short_pipe }

const example: [u8] = embed "../examples/mill-lane.run"
const example_report: [u8] = embed "../examples/mill-lane.txt"
const example_log: [u8] = embed "../examples/mill-lane-log.txt"

// The machine has the example in a file called "in".
pub fn with_tool(scene: fn()) {
  scenarios.run(main, autostart: false, files: [("in", example)], scene)
}

// Gives the script's run as standard input, and expects just that output, with exit code 0.
pub fn expect_output(options: Str, script: [Str], expected: Str) {
  input = run_file(script.join("; "))
  with_tool(() => {
    expect run_command(options, input: input) == CommandResult { stdout: expected }
  })
}

test "the example is read from a file or from standard input" with scenarios {
  with_tool(() => {
    expected = CommandResult { stdout: example_report.utf8_lossy() }
    expect run_command("in") == expected
    expect run_command("", input: example) == expected
  })
}

test "the example's log is printed from a file or from standard input" with scenarios {
  with_tool(() => {
    expected = CommandResult { stdout: example_log.utf8_lossy() }
    expect run_command("--log in") == expected
    expect run_command("--log", input: example) == expected
  })
}

test "a run with nothing to report" with scenarios {
  with_tool(() => {
    expect run_command(
      "",
      input: run_file("{short_pipe}; survey A; +9; start a; end a; +991"),
    ).stdout
      == "Distances are in metres from manhole A.\nDefects that differ: 0 of 1\nUnseen: nothing\n"
  })
}

test "raw pulses are read, with CR LF and a jump of both channels" with scenarios {
  lines = [
    "pipe 5",
    "wheel 7.5",
    "survey A",
    "pulses 0 1320*25 1",
    "start crack",
    "pulses 2 0132*10 # Both channels change at first.",
    "pulses 3102*2 0132*2",
    "end crack",
    "pulses 0132*5",
  ]
  expected = """
    Distances are in metres from manhole A.
    Defects that differ: 1 of 1

    defect  logger    from     to  length
    crack   old (A)  0.757  1.177   0.420
    crack   new      0.757  1.057   0.300

    Unseen: 1.207 to 5.000 (3.793 m)

    """
  with_tool(() => {
    expect run_command("", input: lines.join("\r\n") + "\r\n") == CommandResult { stdout: expected }
  })
}

test "the help explains the log" with scenarios {
  with_tool(() => {
    expect run_command("--help").stdout.contains("--log     print the corrected log")
  })
}

test "the help explains tenths" with scenarios {
  with_tool(() => {
    expect run_command("--help").stdout.contains("--tenths  print distances and lengths")
  })
}

test "each way of failing has its exit code" with scenarios {
  with_tool(() => {
    expect run_command("", input: "pipe 5\nwheel 1\nsurvey C\n")
      == CommandResult { exit_code: 1, stderr: "downpipe: line 3: a survey starts from A or B\n" }
    expect run_command("x")
      == CommandResult { exit_code: 2, stderr: "downpipe: \"x\": no such file or folder\n" }
    expect run_command("--fast").exit_code == 2
    expect run_command("--help").stdout.contains("usage")
  })
}

test "a bad run gets no log" with scenarios {
  with_tool(() => {
    expect run_command("--log", input: "pipe 20\nwheel 10\nsurvey A\npulses 0 1320*25\nend crack\n")
      == CommandResult {
        exit_code: 1,
        stderr: "downpipe: line 5: that defect wasn't started in this survey\n",
      }

    expect run_command("--log x") == run_command("x")
  })
}

test "tenths change nothing about a bad run or a missing file" with scenarios {
  with_tool(() => {
    expect run_command("--tenths", input: "pipe 0\n") == run_command("", input: "pipe 0\n")
    expect run_command("--tenths x") == run_command("x")
  })
}

test "a joint that wasn't declared is a mistake in the run" with scenarios {
  input = run_file("pipe 20; wheel 10; joint J1 10; survey A; +1000; at J2")
  with_tool(() => {
    expect run_command("--tenths", input: input)
      == CommandResult { exit_code: 1, stderr: "downpipe: line 6: no joint has that name\n" }
  })
}

test "a reader that goes away ends the tool with 141" with scenarios {
  with_tool(() => {
    process = start_command("in")
    process.close_output()
    expect process.wait_for_exit(1m) == 141
  })
}
