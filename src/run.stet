// A run is the record of one pipe's inspection: its known joints, and what happened in each survey.
// README.md describes the file.
import ./decoder { Sample }
import ./pipe { Distance, Manhole, Wheel }

// An index into a Run's `defect_names`.
pub type DefectId = Size

// A few bytes can stand for any number of samples, so this keeps counts of them from overflowing.
const max_samples = 10_000_000_000

pub type Repeats = Int where 1 <= it <= max_samples

pub data Burst { pattern: List<Sample>, repeats: Repeats }
pub type Edge = start | end

pub type Action =
  | pulses(Burst)
  | reset
  | at_joint(name: Text, distance: Distance)
  | mark(DefectId, Edge)

// Pulses may run on over several lines, and then `line` is the first.
pub data Event { line: Int, action: Action }

// A defect's first mark in a survey is always its start.
pub data Survey { entry: Manhole, events: List<Event> }

pub data Run {
  pipe_length: Distance,
  wheel: Wheel,
  joints: Map<Text, Distance>,  // In the order they were declared.
  defect_names: List<Text>,
  surveys: List<Survey>,
}

pub table Problem   | message: LogLine {
  not_utf8          | "the line isn't UTF-8"
  unknown_line      | "expected pipe, wheel, joint, survey, pulses, at, start, end or reset, with its values"
  bad_pipe          | "the pipe's length has to be from 0.001 to 1000000 metres, with up to 3 decimals"
  bad_wheel         | "the wheel's step has to be from 0.001 to 1000 millimetres, with up to 3 decimals"
  given_twice       | "that was already given"
  no_pipe           | "the pipe's length has to be given first"
  no_wheel          | "the wheel's step has to be given first"
  bad_joint         | "a joint has to be inside the pipe, in metres from A with up to 3 decimals"
  bad_manhole       | "a survey starts from A or B"
  no_survey         | "a survey has to be started first"
  bad_samples       | "pulses are the digits 0 to 3"
  bad_repeats       | "pulses can be repeated from 1 to 10000000000 times"
  too_many_samples  | "a run can have at most 10000000000 samples"
  unknown_joint     | "no joint has that name"
  end_without_start | "that defect wasn't started in this survey"
}

pub data BadLine { line: Int, problem: Problem }

pub fn parse(input: [u8]) -> Run {
  var parser = Parser {}
  for line in input.split('\n') {
    parser.line += 1
    parser.read_line(line) catch problem { fail BadLine { line: parser.line, problem } }
  }

  Run {
    pipe_length: parser.pipe_length else fail BadLine { line: parser.line, problem: :no_pipe },
    wheel: parser.wheel else fail BadLine { line: parser.line, problem: :no_wheel },
    joints: take parser.joints,
    defect_names: parser.defect_ids.keys(),
    surveys: take parser.surveys,
  }
}

type Parser {
  line: Int = 0,
  samples: Int = 0,
  pipe_length: Distance? = none,
  wheel: Wheel? = none,
  joints: Map<Text, Distance> = Map(),
  defect_ids: Map<Text, DefectId> = Map(),
  started_in_survey: Set<DefectId> = Set(),
  surveys: List<Survey> = [],
}

fn Parser.read_line(edit self, line: [u8]) {
  text = line.strip_prefix("\u{feff}") else line

  // Four words are enough to tell the kinds of line apart, and a line of pulses may have millions.
  var words = List<Str>()
  for word in text.words() {
    if is_comment(word) { break }
    checked = word.utf8() else fail Problem.not_utf8
    if words.size < 4 { words.push(checked) }
  }

  match words {
    [] => {}
    ["pipe", metres] => @set_pipe_length(metres)
    ["wheel", millimetres] => @set_wheel(millimetres)
    ["joint", name, metres] => @add_joint(name, metres)
    ["survey", label] => @start_survey(label)
    ["pulses", _, ..] => @add_pulses(text.trim_start()["pulses".size..])
    ["reset"] => @record(:reset)
    ["at", name] => @record(:at_joint(name, @joints.get(name) else fail Problem.unknown_joint))
    ["start", name] => @start_defect(name)
    ["end", name] => @end_defect(name)
    else => fail Problem.unknown_line
  }
}

fn is_comment(word: [u8]) -> Bool { word.starts_with("#") }

fn Parser.set_pipe_length(edit self, metres: Str) {
  if @pipe_length is not none { fail Problem.given_twice }
  length = Distance.of(parse_thousandths(metres) else fail Problem.bad_pipe)
  if length is none or length == 0 { fail Problem.bad_pipe }
  @pipe_length = length
}

fn Parser.set_wheel(edit self, millimetres: Str) {
  if @wheel is not none { fail Problem.given_twice }
  micrometres = parse_thousandths(millimetres) else fail Problem.bad_wheel
  @wheel = Wheel.of(micrometres) else fail Problem.bad_wheel
}

fn Parser.add_joint(edit self, name: Str, metres: Str) {
  pipe_length = @pipe_length else fail Problem.no_pipe
  if @joints.has(name) { fail Problem.given_twice }
  distance = parse_thousandths(metres) else fail Problem.bad_joint
  if not (0 <= distance <= pipe_length) { fail Problem.bad_joint }
  @joints[name] = distance
}

fn Parser.start_survey(edit self, label: Str) {
  if @pipe_length is none { fail Problem.no_pipe }
  if @wheel is none { fail Problem.no_wheel }
  entry = Manhole.all.first_where(manhole => manhole.label == label) else fail Problem.bad_manhole
  @surveys.push(Survey { entry, events: [] })
  @started_in_survey = Set()
}

fn Parser.add_pulses(edit self, text: [u8]) {
  for word in text.words() {
    if is_comment(word) { break }
    @add_burst(parse_burst(word))
  }
}

fn Parser.add_burst(edit self, take burst: Burst) {
  if burst.pattern.size > (max_samples - @samples) / burst.repeats { fail Problem.too_many_samples }
  size = burst.pattern.size * burst.repeats
  @samples += size

  // An event costs far more than a few samples, so a short burst joins the one before it.
  if size <= max_joined_samples
      and edit @surveys.last() is some(survey)
      and edit survey.events.last() is some(event)
      and edit event.action is :pulses(earlier)
      and earlier.repeats == 1
      and earlier.pattern.size < samples_per_batch {
    for _ in 0..burst.repeats { earlier.pattern.extend(burst.pattern) }
  } else {
    @record(:pulses(burst))
  }
}

// Written out, this many samples take about as much memory as an event.
const max_joined_samples = 64

fn Parser.start_defect(edit self, name: Str) {
  next_id = @defect_ids.size
  defect = @defect_ids.get_or_insert(name, next_id)
  @started_in_survey.add(defect)
  @record(:mark(defect, :start))
}

fn Parser.end_defect(edit self, name: Str) {
  defect = @defect_ids.get(name) else fail Problem.end_without_start
  if not @started_in_survey.has(defect) { fail Problem.end_without_start }
  @record(:mark(defect, :end))
}

fn Parser.record(edit self, take action: Action) {
  edit survey = @surveys.last() else fail Problem.no_survey
  survey.events.push(Event { line: @line, action })
}

type Thousandths = Decimal(3)

fn parse_thousandths(word: Str) -> Int? { Thousandths.read(word)?.units }

// Reads samples such as "0132", or "1320*25" for 25 turns of the same ones.
fn parse_burst(word: [u8]) -> Burst {
  (digits, times) = word.cut('*')
  if digits.is_empty() { fail Problem.bad_samples }

  var pattern = List<Sample>()
  for digit in digits {
    pattern.push(Sample(digit.to_digit(4) else fail Problem.bad_samples))
  }

  count = (times else "1".bytes).parse_digits(10) else fail Problem.bad_repeats
  Burst { pattern, repeats: Repeats.of(count) else fail Problem.bad_repeats }
}

// Passes on the burst's samples in order, a batch at a time, since each call into C has a cost.
pub fn Burst.each_batch(self, handle: fn([Sample])) {
  var batch = List<Sample>()
  for _ in 0..@repeats {
    if batch.size >= samples_per_batch {
      handle(batch)
      batch.clear()
    }

    batch.extend(@pattern)
  }

  handle(batch)
}

const samples_per_batch = 16_384
