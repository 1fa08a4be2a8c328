// Compares both reports of wild runs in tenths with the exact ones, rounded digit by digit.
import ./comparison
import ./crew_log
import ./report
import ./scripts { short_run }
import ./wild_runs { Line, script_of }

// Rounds a word such as "+1.309" as the crew did by hand, from its digits. Other words stay.
fn rounded_by_hand(word: Str) -> Text {
  (before, some(decimals)) = word.cut('.') else return word
  if decimals.size != 3 { return word }
  whole = before.trim_chars(ascii_set("(+-"))
  kept = "{whole}{decimals[..1]}".to_int() else panic("only a number has three decimals")
  tenths = if decimals[1] >= '5' { kept + 1 } else { kept }
  "{before.trim_suffix(whole)}{tenths / 10}.{tenths % 10}"
}

// `zero` is what takes the place of a minus zero.
fn expect_only_rounding(exact: Str, in_tenths: Str, zero: Str) {
  var expected = List<Text>()
  for line in exact.lines() {
    var words = List<Text>()
    for word in line.words() {
      is_unseen_end = line.starts_with("Unseen") and not word.starts_with("(")
      stays = is_unseen_end and not word.ends_with("00")
      rounded: Text = if stays { word } else { rounded_by_hand(word) }
      words.push(if rounded == "-0.0" { zero } else { rounded })
    }

    expected.push(words.join(" "))
  }

  expect in_tenths.lines().map(line => line.words().list().join(" ")) == expected
}

test "tenths round the comparison's numbers, and change nothing else" (lines: List<Line>) {
  inspected = short_run(script_of(lines).join("; "))
  compared = comparison.compare(inspected)
  expect_only_rounding(
    report.format(compared, inspected.defect_names, :millimetres),
    report.format(compared, inspected.defect_names, :tenths),
    zero: "0.0",
  )
}

test "tenths round the log's numbers, and change nothing else" (lines: List<Line>) {
  inspected = short_run(script_of(lines).join("; "))
  log = crew_log.compile(inspected)
  expect_only_rounding(
    report.format_log(log, inspected.defect_names, :millimetres),
    report.format_log(log, inspected.defect_names, :tenths),
    zero: "+0.0",  // Only an offset can be negative here.
  )
}
