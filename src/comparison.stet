// Replays a run through the old logger and the new positioning, and keeps what they disagree about.
import ./coverage
import ./defects { Pass }
import ./old_logger
import ./pipe { Manhole, Stretch }
import ./placing { Warning }
import ./run { DefectId, Run }

// One survey's entry in the old logger, as distances from A. The crew had to turn an entry from B
// around by hand, so that's done here too. It may be outside the pipe.
pub data OldSpan { entry: Manhole, from: Int, to: Int, is_ended: Bool }

pub data Difference { defect: DefectId, old_spans: List<OldSpan>, new_parts: List<Pass> }
pub data Comparison { differences: List<Difference>, unseen: Stretch?, warnings: List<Warning> }

pub fn compare(run: Run) -> Comparison {
  placements = run.surveys.map(survey => placing.place(survey, run.pipe_length, run.wheel))
  found = defects.gather(placements, run.defect_names.size, run.pipe_length)

  var differences = List<Difference>()
  for defect, old_spans in old_spans_by_defect(run) {
    new_parts = found.defects[defect].parts()
    if not agree(old_spans, new_parts) {
      differences.push(Difference { defect, old_spans, new_parts })
    }
  }

  Comparison {
    differences,
    unseen: coverage.unseen(placements, run.pipe_length),
    warnings: found.warnings,
  }
}

fn old_spans_by_defect(run: Run) -> List<List<OldSpan>> {
  var spans = List.filled(run.defect_names.size, List<OldSpan>())
  for survey in run.surveys {
    for logged in old_logger.replay(survey, run.wheel) {
      start = survey.entry.convert(run.pipe_length, logged.start)
      end = survey.entry.convert(run.pipe_length, logged.end)
      spans[logged.defect].push(OldSpan {
        entry: survey.entry,
        from: min(start, end),
        to: max(start, end),
        is_ended: not logged.is_open,
      })
    }
  }

  spans
}

// The old logger has an entry for each survey, so several may match one part.
fn agree(spans: [OldSpan], parts: [Pass]) -> Bool {
  spans.all(span => parts.any(part => is_same_place(span, part)))
    and parts.all(part => spans.any(span => is_same_place(span, part)))
}

fn is_same_place(span: OldSpan, part: Pass) -> Bool {
  span.from == part.stretch.from and span.to == part.stretch.to
}
