// The command: it reads events, runs them undisturbed and disturbed, and compares the results.
import cli
import io
import ./arrivals { Pace, max_arrival_tick }
import ./autoscale { WorkerRange }
import ./chaos
import ./compare
import ./generate
import ./input { Input, Problem }
import ./job { Job }
import ./network { Delay, Faults, Percent, longest_delay }
import ./protocol { Node }
import ./quiet { IdleTicks, max_idle_ticks }
import ./report
import ./run { Disturbance }
import ./ticks { Tick }
import ./windows { Positive, Time, Width, Windowing, WorkerCount, max_time, max_workers }

// Simulates a stream pipeline that counts events per customer, as it crashes and is resized.
type Command =
  | run(file: cli.File?, RunOptions)  // count lines of SOURCE CUSTOMER TIME, and check the results
  | generate(GenerateOptions)         // print made-up events

data GenerateOptions {
  events: Size = 2000,       // how many events
  sources: Positive = 3,     // how many sources they come from
  customers: Positive = 12,  // how many customers they belong to
  seed: Int = 1,             // decides all that's random
}

data RunOptions {
  window: Width = 60,                 // the length of a window, in the events' time
  lateness: Time = 10,                // how far an event may trail its source's newest
  workers: WorkerCount = 2,           // how many workers to start with
  checkpoint_every: Positive = 20,    // the pause between checkpoints
  resize: List<(Tick, WorkerCount)>,  // change the number of workers (1 to 1000)
  crash: List<(Tick, Node)>,          // crash the coordinator, the publisher, source-N or worker-N
  chaos: chaos.Count = 0,             // add this many crashes and resizes at random
  max_delay: Delay = 3,               // the longest that a packet takes
  loss: Percent = 0,                  // how many packets are lost
  repeats: Percent = 0,               // how many packets come twice
  seed: Int = 1,                      // decides all that's random
  results: Bool,                      // list the published results
  quiet: Bool,                        // leave out the timeline
  // pass N units of the events' time in each tick, with no arrival after tick 10000000
  pace: Pace?,
  // let the load choose the workers, which needs --pace (1 <= MIN <= MAX <= 1000)
  autoscale: WorkerRange?,
  // have a source follow the clock after this long without an event, which needs --pace
  idle: IdleTicks?,
}
  where autoscale is none or pace is not none, "--autoscale needs --pace",
    idle is none or pace is not none, "--idle needs --pace"

Command is cli.Cli

RunOptions is cli.Cli {
  checkpoint_every as "--checkpoint-every TICKS",
  resize as "--resize TICK=WORKERS",
  crash as "--crash TICK=NODE",
  max_delay as "--max-delay TICKS",
  loss as "--loss PERCENT",
  repeats as "--repeats PERCENT",
  autoscale as "--autoscale MIN..MAX",
  idle as "--idle TICKS",
  quiet as "-q --quiet"
}

type SlowPace { last_tick: Int }

fn check_pace(job: Job) {
  last_tick = job.arrivals()?.last_tick() else return
  if last_tick > max_arrival_tick { fail SlowPace { last_tick } }
}

type UnknownNode { node: Node }

// A crash of a node that the run never has is a mistake, which mustn't pass for a clean recovery.
fn check_nodes(job: Job, disturbances: [Disturbance], range: WorkerRange?) {
  var most_workers = max(job.workers, range?.most else job.workers)
  for disturbance in disturbances {
    if disturbance.action is :resize(workers) { most_workers = max(most_workers, workers) }
  }

  for disturbance in disturbances {
    :crash(node) = disturbance.action else continue
    exists = match node {
      :coordinator | :publisher => true
      :source(index) => index < job.inputs.size
      :worker(index) => index < most_workers
    }

    if not exists { fail UnknownNode { node } }
  }
}

fn RunOptions.disturbances(self) -> List<Disturbance> {
  @resize.map(((at, workers)) => Disturbance { at, action: :resize(workers) })
    + @crash.map(((at, node)) => Disturbance { at, action: :crash(node) })
}

// Prints the report, and returns whether the two runs published the same results.
fn run_and_compare(input: Input, options: RunOptions) -> Bool {
  // A pipeline that's right never makes the results differ, so no test can show that the verdict
  // means anything. These say that it compares the undisturbed run with a later one, and that what
  // it finds is what's reported.
  claim before compare.differences(expected, _) {
    last run.undisturbed returned outcome and expected == outcome.published
  }

  claim before compare.differences(_, actual) {
    (after run.undisturbed returned _ { run.disturbed returned _ })
      and last run.disturbed returned outcome
      and actual == outcome.published
  }

  claim before report.verdict(shown, _) {
    last compare.differences returned found and identical(shown, found)
  }

  claim if succeeds {
    last compare.differences returned found and result == found.is_empty()
  }

  job = Job {
    inputs: input.events,
    windowing: Windowing { width: options.window, lateness: options.lateness },
    workers: options.workers,
    checkpoint_interval: options.checkpoint_every,
    pace: options.pace,
    idle: options.idle,
  }

  faults = Faults { max_delay: options.max_delay, loss: options.loss, repeats: options.repeats }

  check_pace(job)
  expected = run.undisturbed(job)
  asked = options.disturbances()
  disturbances = asked + chaos.disturbances(job, asked, options.chaos, expected.ticks, options.seed)
  check_nodes(job, disturbances, options.autoscale)
  actual = run.disturbed(job, disturbances, faults, options.seed, options.autoscale)
  differences = compare.differences(expected.published, actual.published)

  legend = report.Legend { customers: input.customer_names(), width: options.window }
  var sections = List<Text>()
  if not options.quiet { sections.push(report.timeline(actual, input.source_names())) }
  if options.results { sections.push(report.results(actual.published, legend)) }
  sections.push(report.summary(expected, actual) + report.verdict(differences, legend))
  io.write_stdout(sections.filter(section => not section.is_empty()).join("\n"))

  differences.is_empty()
}

fn run_file(file: cli.File?, options: RunOptions) -> u8 {
  claim (result == 0) == (run_and_compare returned true)
  claim (result == 1) == (run_and_compare returned false)

  var input = Input(), line_number = 0
  io.reader_or_stdin(file?.path()).each_line(line => {
    line_number += 1
    input.add_line(line)
  }) catch e {
    return match e {
      Problem(problem) => io.report(2, "restream: line {line_number}: {problem.message}")
      io.Error(reason) => io.report(2, "restream: {reason}")
    }
  }

  are_same = run_and_compare(input, options) catch e {
    return match e {
      SlowPace(slow) => report_slow_pace(slow)
      UnknownNode(unknown) =>
        io.report(2, "restream: --crash names {unknown.node}, which this run doesn't have")
      io.Error(error) => report_lost_output(error)
    }
  }

  if are_same { 0 } else { 1 }
}

fn print_events(options: GenerateOptions) -> u8 {
  GenerateOptions { events, sources, customers, seed } = options
  io.with_stdout(add => generate.lines(events, sources, customers, seed, add)) catch e {
    return report_lost_output(e)
  }

  0
}

fn report_slow_pace(slow: SlowPace) -> u8 {
  reason: LogLine = "an event arrives at tick {slow.last_tick}, and the limit is {max_arrival_tick}"
  io.report(2, "restream: --pace is too slow for this input: {reason}")
}

fn report_lost_output(error: io.Error) -> u8 { io.report(3, "restream: output was lost: {error}") }

// std/cli gives an option's range when it refuses a number, unless that's too long for an Int.
fn with_range(error: cli.Error) -> cli.Error {
  if error.reason is not :invalid { return error }

  // The number may follow an equals sign, as in `--chaos=N` or `--resize TICK=N`.
  position = error.position else return error
  (before, after) = Env.args()[position].cut_last('=')
  if (after else before).to_int() is not none { return error }

  (low, high) = match error.name.unquoted() {
    "--workers" | "--resize" => (1, max_workers)
    "--pace" => (1, max_time)
    "--idle" => (1, max_idle_ticks)
    "--chaos" => (0, chaos.max_count)
    "--max-delay" => (1, longest_delay)
    else => return error
  }

  cli.invalid("restream", "{error.name} must be {low} to {high}")
}

fn main() -> u8 {
  claim after cli.read<Command> returned :run(_, _) { run_file returned _ }
  claim every run_file returned code { result == code }

  command = cli.read<Command>("restream") catch e { return cli.report(with_range(e)) }
  match command {
    :run(file, options) => run_file(file, options)
    :generate(options) => print_events(options)
  }
}
