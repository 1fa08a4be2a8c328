const header = "pipe 30\nwheel 2.5\njoint J1 10.25\n"

const every_kind_of_line = header
  + "\nsurvey B  # upstream\r\npulses 0 1320*25\nat J1\nstart crack\nreset\nend crack\nstart roots"

test "every kind of line is read" {
  events: List<Event> = [
    Event { line: 6, action: :pulses(Burst { pattern: [0], repeats: 1 }) },
    Event { line: 6, action: :pulses(Burst { pattern: [1, 3, 2, 0], repeats: 25 }) },
    Event { line: 7, action: :at_joint("J1", 10_250) },
    Event { line: 8, action: :mark(0, :start) },
    Event { line: 9, action: :reset },
    Event { line: 10, action: :mark(0, :end) },
    Event { line: 11, action: :mark(1, :start) },
  ]

  expect parse(each("", "\u{feff}") + every_kind_of_line) == Run {
    pipe_length: 30_000,
    wheel: 2500,
    joints: Map.of_pairs([("J1", 10_250)]),
    defect_names: ["crack", "roots"],
    surveys: [Survey { entry: :b, events }],
  }
}

// Returns a word that doesn't begin with #, though it often has one.
fn word_of(letters: [Char?]) -> Text {
  var word = "n"
  for letter in letters {
    word.push_char(if letter is some(drawn) and not drawn.is_space() { drawn } else { '#' })
  }

  word
}

test "a name is read whole, and a comment after any space is left out" (
  words: List<List<Char?>>,
  remark: List<u8>,
) {
  names = Set.of(words.map(word => word_of(word))).keys()
  comment = concat(["#", remark.filter(byte => byte != '\n'), "\n"])
  space = each(" ", "\t", "\r", "\u{c}", "\n")

  var input = concat([each("", "\u{feff}"), comment, "pipe 30\nwheel 1\nsurvey A\n"])
  var actions = List<Action>()
  for id, name in names {
    for line in ["joint {name} 5", "at {name}", "start {name}", "end {name}"] {
      input += concat([line, space, comment])
    }

    actions.extend([:at_joint(name, 5000), :mark(id, :start), :mark(id, :end)])
  }

  parsed = parse(input)
  expect parsed.defect_names == names
  expect parsed.surveys[0].events.map(event => event.action) == actions
}

fn refusal(text: [u8]) -> (Int, Problem)? {
  _ = parse(text) catch e { return (e.line, e.problem) }
  none
}

test "a bad header is refused with its line" {
  expect refusal("") == (1, :no_pipe)
  expect refusal("pipe 30") == (1, :no_wheel)
  expect refusal("joint J1 1\npipe 30") == (1, :no_pipe)
  expect refusal("pipe 30\nsurvey A\nwheel 1") == (2, :no_wheel)
  expect refusal("pipe " + each("0", "-1", "1.0005", "1000000.001", "far")) == (1, :bad_pipe)
  expect refusal("wheel " + each("0", "0.0001", "1000.001")) == (1, :bad_wheel)
  expect refusal(header + each("pipe 30", "wheel 1", "joint J1 5")) == (4, :given_twice)
  expect refusal(header + "joint J2 " + each("30.001", "-0.001", "x")) == (4, :bad_joint)
  expect refusal(header + "survey C") == (4, :bad_manhole)
  expect refusal(header + each("reset", "pulses 0", "at J1", "start x")) == (4, :no_survey)
  expect refusal([0xff]) == (1, :not_utf8)
}

test "a bad survey is refused with its line" {
  survey = header + "survey A\n"
  expect refusal(survey + each("walk", "pulses", "start", "reset 5")) == (5, :unknown_line)
  expect refusal(survey + "pulses " + each("0134", "*2", "é")) == (5, :bad_samples)
  expect refusal(survey + "pulses 01*" + each("", "0", "-1", "10000000001", "2*2"))
    == (5, :bad_repeats)
  expect refusal(survey + "pulses 01*5000000000") is none
  expect refusal(survey + "pulses 01*5000000000\npulses 0") == (6, :too_many_samples)
  expect refusal(survey + "at J2") == (5, :unknown_joint)
  expect refusal(survey + "end crack") == (5, :end_without_start)
  expect refusal(survey + "start crack\nsurvey B\nend crack") == (7, :end_without_start)
}

test "damaged input is read or refused, without a panic" (position: u16, new_byte: u8?) {
  var input = copy every_kind_of_line.bytes
  index = Int(position) % input.size
  if new_byte is some(byte) { input[index] = byte } else { input.truncate(index) }
  _ = refusal(input)
}

test "batches hold every sample once, in order" {
  repeats = each(1, 5461, 5462, 5463, 20_000)
  var samples = List<Sample>()
  Burst { pattern: [1, 3, 2], repeats }.each_batch(batch => samples.extend(batch))
  expect samples.size == 3 * repeats
  expect samples.chunks(3).all(chunk => chunk == [1, 3, 2])
}

type Times = Int where 1 <= it <= 12
type Separator = space | tab | line | comment
data Word { first: Sample, second: Sample?, times: Times?, separator: Separator }

// Each batch is a call into C, and each event has at least one.
test "short words make few batches, however they're laid out" (words: List<Word>) {
  var input = header + "survey A\npulses 0", expected: List<Sample> = [0]
  for Word { first, second, times, separator } in words {
    input.add(match separator {
      :space => " "
      :tab => "\t"
      :line => "\r\npulses "
      :comment => " # 12\n\npulses "
    })

    var pattern: List<Sample> = [first]
    if second is some(sample) { pattern.push(sample) }
    for sample in pattern { input.add("{sample}") }
    if times is some(count) { input.add("*{count}") }
    for _ in 0..(times else 1) { expected.extend(pattern) }
  }

  var batches = List<List<Sample>>()
  for event in parse(input).surveys[0].events {
    :pulses(burst) = event.action else panic("there are only pulses")
    burst.each_batch(batch => batches.push(batch))
  }

  expect batches.flat_map(batch => batch) == expected
  expect batches.size <= 1 + expected.size / 1000
}
