// Lets a test write a run on one line, with moves in place of pulses, and take it through the first
// stages of the program.
import ./defects { Findings }
import ./placing { Placement }
import ./run { Run }
import ./track { Track }

// Turns a script into a run file, line for line. A script has "; " between its lines. One such as
// "+500" or "-20" turns the wheel by that many steps, and "rock 30" turns it a step back and a step
// forward, 30 times.
pub fn run_file(script: Str) -> Text {
  var file = "", phase = 0
  for line in script.split_text("; ") {
    if line.strip_prefix("rock ") is some(times) {
      file.add("pulses {sample_at(phase)} {sample_at(phase - 1)}{sample_at(phase)}*{times}\n")
      continue
    }

    steps = line.to_int() else {
      file.add("{line}\n")
      continue
    }

    file.add("pulses ")
    for turned in 0..=steps.abs() { file.push_char(sample_at(phase + turned * steps.sign())) }

    file.add("\n")
    phase += steps
  }

  file
}

fn sample_at(phase: Int) -> Char { Char("0132"[phase.floor_mod(4)]) }

// A pipe of one metre with a step of one millimetre, so that steps and distances can be compared.
pub const short_pipe = "pipe 1; wheel 1; joint J1 0.2; joint J2 0.4; joint J3 0.6"

pub fn short_run(script: Str) -> Run { run.parse(run_file("{short_pipe}; {script}")) }

// A pipe of 20 metres, long enough for two marks to be more than a metre apart. A step is 100 mm.
pub fn long_run(script: Str) -> Run { run.parse(run_file("pipe 20; wheel 100; {script}")) }

// Returns the script of one survey from A.
pub fn from_a(lines: [Text]) -> Text { "survey A; {lines.join("; ")}" }

// Follows a script's first survey, in the short pipe.
pub fn track_of(script: Str) -> Track {
  inspected = short_run(script)
  track.follow(inspected.surveys[0], inspected.pipe_length, inspected.wheel)
}

// Places a script's first survey, in the short pipe.
pub fn placed(script: Str) -> Placement { placing.place_all(short_run(script))[0] }

// Places all of a run's surveys, and puts their defects together.
pub fn gathered(inspected: Run) -> Findings {
  defects.gather(placing.place_all(inspected), inspected.defect_names.size, inspected.pipe_length)
}
