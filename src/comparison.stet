// Replays a run through the old logger and the new positioning, and keeps what they disagree about.
import ./coverage
import ./defects { Defect, Pass }
import ./old_logger
import ./pipe { Distance, Manhole, Stretch }
import ./placing { Placement }
import ./run { DefectId, Run }
import ./warning { Warning }

// One survey's entry in the old logger, as distances from A. The crew had to turn an entry from B
// around by hand, so that's done here too. It may be outside the pipe.
pub data OldSpan { entry: Manhole, from: Int, to: Int, is_ended: Bool }

pub data Difference { defect: DefectId, old_spans: List<OldSpan>, new_parts: List<Pass> }

pub data Comparison { differences: List<Difference>, unseen: Stretch?, warnings: List<Warning> }

pub fn compare(run: Run) -> Comparison {
  claim every difference in result.differences {
    every part in difference.new_parts { part.stretch.to <= run.pipe_length }
  }

  placements = placing.place_all(run)
  compare_placed(placements, old_spans_by_defect(run), run.pipe_length)
}

// `old_spans` has a list for each defect.
fn compare_placed(
  placements: [Placement],
  old_spans: [List<OldSpan>],
  pipe_length: Distance,
) -> Comparison {
  proved require every placement in placements { placement.reach <= pipe_length }
  claim result.unseen == coverage.unseen(placements, pipe_length)
  claim if defects.gather(placements, old_spans.size, pipe_length) returns found {
    result.warnings == found.warnings
      and result.differences == find_differences(old_spans, found.defects)
  }

  claim every difference in result.differences {
    every part in difference.new_parts { part.stretch.to <= pipe_length }
  }

  found = defects.gather(placements, old_spans.size, pipe_length)
  Comparison {
    differences: find_differences(old_spans, found.defects),
    unseen: coverage.unseen(placements, pipe_length),
    warnings: found.warnings,
  }
}

fn find_differences(old_spans: [List<OldSpan>], found: [Defect]) -> List<Difference> {
  require old_spans.size == found.size

  // A defect is listed exactly when the loggers disagree, once, and with what each of them has.
  claim every id, defect in found {
    (any difference in result { difference.defect == id })
      == disagree(old_spans[id], defect.parts())
  }

  claim every later in 0..result.size {
    every earlier in 0..later { result[earlier].defect < result[later].defect }
  }

  claim every difference in result {
    difference.defect < found.size
      and difference.old_spans == old_spans[difference.defect]
      and difference.new_parts == found[difference.defect].parts()
  }

  var differences = List<Difference>()
  for defect, spans in old_spans {
    new_parts = found[defect].parts()
    if not agree(spans, new_parts) {
      differences.push(Difference { defect, old_spans: spans, new_parts })
    }
  }

  differences
}

// Whether either logger has an entry whose position and length the other doesn't have.
spec fn disagree(spans: [OldSpan], parts: [Pass]) -> Bool {
  old_entries = spans.map(span => (span.from, span.to - span.from))
  new_entries = parts.map(part => (Int(part.stretch.from), part.stretch.to - part.stretch.from))
  (any entry in old_entries { not new_entries.has(entry) })
    or any entry in new_entries { not old_entries.has(entry) }
}

fn old_spans_by_defect(run: Run) -> List<List<OldSpan>> {
  var spans = List.filled(run.defect_names.size, List<OldSpan>())
  for survey in run.surveys {
    for logged in old_logger.replay(survey, run.wheel) {
      start = survey.entry.convert(run.pipe_length, logged.start)
      end = survey.entry.convert(run.pipe_length, logged.end)
      spans[logged.defect].push(OldSpan {
        entry: survey.entry,
        from: min(start, end),
        to: max(start, end),
        is_ended: not logged.is_open,
      })
    }
  }

  spans
}

// The old logger has an entry for each survey, so several may match one part.
fn agree(spans: [OldSpan], parts: [Pass]) -> Bool {
  claim result == not disagree(spans, parts)

  spans.all(span => parts.any(part => is_same_place(span, part)))
    and parts.all(part => spans.any(span => is_same_place(span, part)))
}

fn is_same_place(span: OldSpan, part: Pass) -> Bool {
  span.from == part.stretch.from and span.to == part.stretch.to
}
