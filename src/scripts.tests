// Lets a test write a run on one line, with moves in place of pulses.
import ./run { Run }

// Turns a script into a run file. A script has "; " between its lines, and a line such as "+500" or
// "-20" turns the wheel by that many steps.
pub fn run_file(script: Str) -> Text {
  var file = "", phase = 0
  for line in script.split_text("; ") {
    steps = line.to_int() else {
      file.add("{line}\n")
      continue
    }

    file.add("pulses ")
    for turned in 0..=steps.abs() {
      file.push("0132"[(phase + turned * steps.sign()).floor_mod(4)])
    }

    file.add("\n")
    phase += steps
  }

  file
}

// A pipe of one metre with a step of one millimetre, so that steps and distances can be compared.
pub const short_pipe = "pipe 1; wheel 1; joint J1 0.2; joint J2 0.4; joint J3 0.6"

pub fn short_run(script: Str) -> Run { run.parse(run_file("{short_pipe}; {script}")) }

// A pipe of 20 metres, long enough for two marks to be more than a metre apart. A step is 100 mm.
pub fn long_run(script: Str) -> Run { run.parse(run_file("pipe 20; wheel 100; {script}")) }
