// downpipe [--log] [--tenths] [RUN]
//
// Replays a sewer inspection through the old logger and the new positioning, and prints the defects
// that they disagree about and the pipe that nobody saw. With --log, it prints the corrected log
// instead.
import cli
import io
import ./comparison
import ./crew_log
import ./precision { Precision }
import ./report
import ./run

// Replays a run through the old and new loggers, and prints the defects whose positions or lengths
// differ. With --log, it prints every defect, what to measure it from and whether the joints bear
// it out, and then the slip in each section and the damaged, clear and unseen pipe.
// With --tenths, each number is rounded by itself, and a half goes away from zero. The rows, their
// order and their notes are the same, and the ends of unseen pipe stay exact.
data Options {
  file: cli.File?,  // the run, or standard input if there's none
  log: Bool,        // print the corrected log for a repair crew, in place of the comparison
  tenths: Bool,     // print distances and lengths to the nearest tenth of a metre
}

Options is cli.Cli { file as "RUN" }

fn main() -> u8 {
  options = cli.read<Options>("downpipe") catch e { return cli.report(e) }
  input = io.reader_or_stdin(options.file?.path()).read_all() catch e {
    return io.report(2, "downpipe: {e}")
  }

  inspected = run.parse(input) catch e {
    return io.report(1, "downpipe: line {e.line}: {e.problem.message}")
  }

  precision: Precision = if options.tenths { :tenths } else { :millimetres }
  output = if options.log {
    report.format_log(crew_log.compile(inspected), inspected.defect_names, precision)
  } else {
    report.format(comparison.compare(inspected), inspected.defect_names, precision)
  }

  io.with_stdout(add => add(output)) catch e {
    return io.report(3, "downpipe: the output is incomplete: {e}")
  }

  0
}
