// The command line, and the job, the faults and the disturbances that it asks for.
import cli
import ./arrivals { Pace, max_arrival_tick }
import ./autoscale { WorkerRange }
import ./chaos
import ./job { Job }
import ./network { Delay, Faults, Percent }
import ./protocol { Node }
import ./quiet { IdleTicks }
import ./run { Disturbance }
import ./ticks { Tick }
import ./windows { Event, Positive, Time, Width, Windowing, WorkerCount }

// Simulates a stream pipeline that counts events per customer, as it crashes and is resized.
pub type Command =
  | run(file: cli.File?, RunOptions)  // count lines of SOURCE CUSTOMER TIME, and check the results
  | generate(GenerateOptions)         // print made-up events

pub data GenerateOptions {
  events: Size = 2000,       // how many events
  sources: Positive = 3,     // how many sources they come from
  customers: Positive = 12,  // how many customers they belong to
  seed: Int = 1,             // decides all that's random
}

pub data RunOptions {
  window: Width = 60,                 // the length of a window, in the events' time
  lateness: Time = 10,                // how far an event may trail its source's newest
  workers: WorkerCount = 2,           // how many workers to start with
  checkpoint_every: Positive = 20,    // the pause between checkpoints
  resize: List<(Tick, WorkerCount)>,  // change the number of workers (1 to 1000)
  crash: List<(Tick, Node)>,          // crash the coordinator, the publisher, source-N or worker-N
  chaos: chaos.Count = 0,             // add this many crashes and resizes at random
  max_delay: Delay = 3,               // the longest that a packet takes
  loss: Percent = 0,                  // how many packets are lost
  repeats: Percent = 0,               // how many packets come twice
  seed: Int = 1,                      // decides all that's random
  results: Bool,                      // list the published results
  quiet: Bool,                        // leave out the timeline
  // pass N units of the events' time in each tick, with no arrival after tick 10000000
  pace: Pace?,
  // let the load choose the workers, which needs --pace (1 <= MIN <= MAX <= 1000)
  autoscale: WorkerRange?,
  // have a source follow the clock after this long without an event, which needs --pace
  idle: IdleTicks?,
}
  where autoscale is none or pace is not none, "--autoscale needs --pace",
    idle is none or pace is not none, "--idle needs --pace"

pub Command is cli.Cli
pub GenerateOptions is cli.Cli

pub RunOptions is cli.Cli {
  checkpoint_every as "--checkpoint-every TICKS",
  resize as "--resize TICK=WORKERS",
  crash as "--crash TICK=NODE",
  max_delay as "--max-delay TICKS",
  loss as "--loss PERCENT",
  repeats as "--repeats PERCENT",
  autoscale as "--autoscale MIN..MAX",
  idle as "--idle TICKS",
  quiet as "-q --quiet"
}

// The options whose range is given however long a wrong number is. Each ends where that goes.
const limited_options = [
  "--workers=", "--resize=0=", "--chaos=", "--max-delay=", "--pace=", "--idle=",
]

// std/cli gives an option's range when it refuses a number, unless that's too long for an Int. So
// in that case, this has it refuse the greatest Int instead.
pub fn with_range(error: cli.Error) -> cli.Error {
  if error.reason is not :invalid { return error }

  // The number may follow an equals sign, as in `--chaos=N` or `--resize TICK=N`.
  position = error.position else return error
  (before, after) = Env.args()[position].cut_last('=')
  if (after else before).to_int() is not none { return error }

  name = error.name.unquoted()
  option = limited_options.first_where(limited => limited.cut('=').0 == name) else return error
  _ = cli.parse<RunOptions>("restream", ["{option}{Int.max_value()}"]) catch e { return e }
  panic("each of those options has a limit")
}

pub data SlowPace { last_tick: Int }

// Fails if the last event would arrive too late.
pub fn RunOptions.job(self, inputs: [List<Event>]) -> Job {
  job = Job {
    inputs,
    windowing: Windowing { width: @window, lateness: @lateness },
    workers: @workers,
    checkpoint_interval: @checkpoint_every,
    pace: @pace,
    idle: @idle,
  }

  if job.arrivals()?.last_tick() is some(last_tick) and last_tick > max_arrival_tick {
    fail SlowPace { last_tick }
  }

  job
}

pub fn RunOptions.faults(self) -> Faults {
  Faults { max_delay: @max_delay, loss: @loss, repeats: @repeats }
}

// Those that were asked for, and then those that --chaos spreads over so many ticks.
pub fn RunOptions.disturbances(self, job: Job, ticks: Tick) -> List<Disturbance> {
  asked = @resize.map(((at, workers)) => Disturbance { at, action: :resize(workers) })
    + @crash.map(((at, node)) => Disturbance { at, action: :crash(node) })
  planned = asked + chaos.disturbances(job, asked, @chaos, ticks, @seed)
  check_nodes(job, planned, @autoscale)
  planned
}

pub data UnknownNode { node: Node }

// A crash of a node that the run never has is a mistake, which mustn't pass for a clean recovery.
fn check_nodes(job: Job, disturbances: [Disturbance], range: WorkerRange?) {
  var most_workers = max(job.workers, range?.most else job.workers)
  for disturbance in disturbances {
    if disturbance.action is :resize(workers) { most_workers = max(most_workers, workers) }
  }

  for disturbance in disturbances {
    :crash(node) = disturbance.action else continue
    exists = match node {
      :coordinator | :publisher => true
      :source(index) => index < job.inputs.size
      :worker(index) => index < most_workers
    }

    if not exists { fail UnknownNode { node } }
  }
}
