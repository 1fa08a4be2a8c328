// Lets a test write a run on one line, with moves in place of pulses.
import ./run { Run }

// Turns a script into a run file, line for line. A script has "; " between its lines. One such as
// "+500" or "-20" turns the wheel by that many steps, and "rock 30" turns it a step back and a step
// forward, 30 times.
pub fn run_file(script: Str) -> Text {
  var file = "", phase = 0
  for line in script.split_text("; ") {
    if line.strip_prefix("rock ") is some(times) {
      file.add("pulses {sample_at(phase)} {sample_at(phase - 1)}{sample_at(phase)}*{times}\n")
      continue
    }

    steps = line.to_int() else {
      file.add("{line}\n")
      continue
    }

    file.add("pulses ")
    for turned in 0..=steps.abs() { file.push_char(sample_at(phase + turned * steps.sign())) }

    file.add("\n")
    phase += steps
  }

  file
}

fn sample_at(phase: Int) -> Char { Char("0132"[phase.floor_mod(4)]) }

// A pipe of one metre with a step of one millimetre, so that steps and distances can be compared.
pub const short_pipe = "pipe 1; wheel 1; joint J1 0.2; joint J2 0.4; joint J3 0.6"

pub fn short_run(script: Str) -> Run { run.parse(run_file("{short_pipe}; {script}")) }

// A pipe of 20 metres, long enough for two marks to be more than a metre apart. A step is 100 mm.
pub fn long_run(script: Str) -> Run { run.parse(run_file("pipe 20; wheel 100; {script}")) }
