// downpipe [RUN]
//
// Replays a sewer inspection through the old logger and the new positioning, and prints the defects
// that they disagree about and the pipe that nobody saw.
import cli
import io
import ./comparison
import ./report
import ./run

// Replays a run through the old and new loggers, and prints the defects whose positions or lengths
// differ.
data Options {
  file: cli.File?,  // the run, or standard input if there's none
}

Options is cli.Cli { file as "RUN" }

fn main() -> u8 {
  options = cli.read<Options>("downpipe") catch e { return cli.report(e) }
  input = io.reader_or_stdin(options.file?.path()).read_all() catch e {
    return io.report(2, "downpipe: {e}")
  }

  inspected = run.parse(input) catch e {
    return io.report(1, "downpipe: line {e.line}: {e.problem.message}")
  }

  output = report.format(comparison.compare(inspected), inspected.defect_names)
  io.with_stdout(add => add(output)) catch e {
    return io.report(3, "downpipe: the output is incomplete: {e}")
  }

  0
}
