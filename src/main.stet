// The command: it reads events, runs them undisturbed and disturbed, and compares the results.
import cli
import io
import ./arrivals { max_arrival_tick }
import ./compare
import ./generate
import ./input { Input, Problem }
import ./options { Command, GenerateOptions, RunOptions, SlowPace, UnknownNode, with_range }
import ./report { Legend, Sections }
import ./run

// Prints the report, and returns whether the two runs published the same results.
fn run_and_compare(input: Input, options: RunOptions) -> Bool {
  // A pipeline that's right never makes the results differ, so no test can show that the verdict
  // means anything. These say that it compares the undisturbed run with a later one, and that what
  // it finds is what's reported.
  claim before compare.differences(expected, _) {
    last run.undisturbed returned outcome and expected == outcome.published
  }

  claim before compare.differences(_, actual) {
    (after run.undisturbed returned _ { run.disturbed returned _ })
      and last run.disturbed returned outcome
      and actual == outcome.published
  }

  claim before report.verdict(shown, _) {
    last compare.differences returned found and identical(shown, found)
  }

  claim if succeeds {
    last compare.differences returned found and result == found.is_empty()
  }

  job = options.job(input.events)
  expected = run.undisturbed(job)
  disturbances = options.disturbances(job, expected.ticks)
  actual = run.disturbed(job, disturbances, options.faults(), options.seed, options.autoscale)
  differences = compare.differences(expected.published, actual.published)

  legend = Legend(input, options.window)
  sections = Sections { timeline: not options.quiet, results: options.results }
  io.write_stdout(report.whole(expected, actual, differences, legend, sections))

  differences.is_empty()
}

fn run_file(file: cli.File?, options: RunOptions) -> u8 {
  claim (result == 0) == (run_and_compare returned true)
  claim (result == 1) == (run_and_compare returned false)

  var input = Input(), line_number = 0
  io.reader_or_stdin(file?.path()).each_line(line => {
    line_number += 1
    input.add_line(line)
  }) catch e {
    return match e {
      Problem(problem) => io.report(2, "restream: line {line_number}: {problem.message}")
      io.Error(reason) => io.report(2, "restream: {reason}")
    }
  }

  are_same = run_and_compare(input, options) catch e {
    return match e {
      SlowPace(slow) => report_slow_pace(slow)
      UnknownNode(unknown) =>
        io.report(2, "restream: --crash names {unknown.node}, which this run doesn't have")
      io.Error(error) => report_lost_output(error)
    }
  }

  if are_same { 0 } else { 1 }
}

fn print_events(options: GenerateOptions) -> u8 {
  GenerateOptions { events, sources, customers, seed } = options
  io.with_stdout(add => generate.lines(events, sources, customers, seed, add)) catch e {
    return report_lost_output(e)
  }

  0
}

fn report_slow_pace(slow: SlowPace) -> u8 {
  reason: LogLine = "an event arrives at tick {slow.last_tick}, and the limit is {max_arrival_tick}"
  io.report(2, "restream: --pace is too slow for this input: {reason}")
}

fn report_lost_output(error: io.Error) -> u8 { io.report(3, "restream: output was lost: {error}") }

fn main() -> u8 {
  claim after cli.read<Command> returned :run(_, _) { run_file returned _ }
  claim every run_file returned code { result == code }

  command = cli.read<Command>("restream") catch e { return cli.report(with_range(e)) }
  match command {
    :run(file, options) => run_file(file, options)
    :generate(options) => print_events(options)
  }
}
