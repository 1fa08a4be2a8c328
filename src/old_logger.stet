// Replays a survey through the older logger, faults and all. old_logger.c answers the port with
// legacy/logger.c.
import ./decoder { Sample }
import ./pipe { Wheel }
import ./run { DefectId, Survey }

// A defect as the old logger has it, in millimetres on its counter. It may be outside the pipe.
pub data Entry { defect: DefectId, start: Int, end: Int, is_open: Bool }

pub foreign type Logger

pub port OldLogging {
  Logger.open(wheel: Wheel) -> Logger
  Logger.read_samples(edit self, samples: [Sample])
  Logger.reset_counter(edit self)
  Logger.start_defect(edit self, defect: DefectId)
  Logger.end_defect(edit self, defect: DefectId)
  Logger.entries(self) -> List<Entry>
}

// Returns an entry for each defect that the survey started.
pub fn replay(survey: Survey, wheel: Wheel) -> List<Entry> {
  // The logger has a slot for every number up to the highest, so each survey numbers its own.
  var logger = Logger.open(wheel), numbers = Map<DefectId, Size>()
  for event in survey.events {
    match event.action {
      :pulses(burst) => burst.each_batch(samples => logger.read_samples(samples))
      :reset => logger.reset_counter()
      :at_joint(_, _) => {}
      :mark(defect, edge) => {
        next_number = numbers.size
        number = numbers.get_or_insert(defect, next_number)
        if edge is :start { logger.start_defect(number) } else { logger.end_defect(number) }
      }
    }
  }

  defects = numbers.keys()
  logger.entries().map(entry => Entry { ..entry, defect: defects[entry.defect] })
}
