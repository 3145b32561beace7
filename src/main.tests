// These tests run the real main on a simulated machine. Those of one subject, such as the limits or
// --idle, are in command/, and share the helpers here.
import server/scenarios { CommandResult, run_command, start_command }
import ./chaos
import ./job { Job }
import ./network { Faults }
import ./run { Disturbance }
import ./windows { Windowing }

with scenarios

// The last line is late, since web had already passed 60 by more than the lateness.
pub const events = "web ada 5\napp ada 59\nweb bo 65\nweb ada 58\napp bo 61\nweb ada 70\nweb bo 3\n"

pub fn with_tool(scene: fn()) {
  scenarios.run(main, autostart: false, files: [("events", events)], scene)
}

// What `run` prints with these options, which it has to take without a complaint.
pub fn report_of(options: Str, input: Str) -> Text {
  var result = CommandResult {}
  with_tool(() => { result = run_command("run {options}", input: input) })
  expect result.exit_code == 0 and result.stderr == ""
  result.stdout
}

pub fn refusal(message: Str) -> CommandResult {
  CommandResult { exit_code: 2, stderr: "restream: {message}\n" }
}

pub fn wrong_option(message: Str) -> CommandResult { refusal("{message} (see --help)") }

// Enough events that a run takes some 250 ticks and 1,000 packets.
pub fn many_events() -> Text { run_command("generate").stdout }

// Events at these times, from two sources in turn and for six customers.
pub fn two_sources(times: [Int]) -> Text {
  var text = ""
  for index, time in times {
    text.add("{Char("ab"[index % 2])} {Char("uvwxyz"[index / 2 % 6])} {time}\n")
  }

  text
}

// Two sources that are quiet, then have ten events in each unit of time, and are then quiet again.
pub fn busy_hour() -> Text {
  before = List.filled_by(5, index => 20 * index)
  after = List.filled_by(30, index => 180 + 20 * index)
  two_sources(before + List.filled_by(601, index => 100 + index / 10) + after)
}

// The most workers that a report's start and resizes call for.
pub fn most_workers(output: Str) -> Int {
  words = output.words().list()
  var most = 0
  for index, word in words {
    if word is "worker" | "workers" and words[index - 1].to_int() is some(count) {
      most = max(most, count)
    }
  }

  most
}

test "wrong input and wrong options exit with 2" {
  with_tool(() => {
    expect run_command("run missing") == refusal("\"missing\": no such file or folder")
    expect run_command("run", input: "web ada 1\nweb ada\n")
      == refusal("line 2: expected SOURCE CUSTOMER TIME")
    for node in ["worker-2", "source-2"] {
      expect run_command("run events --crash 5={node}")
        == refusal("--crash names {node}, which this run doesn't have")
    }

    for option in ["--workers 0", "--window 0", "--loss 100", "--resize 5=0", "--crash 5=boss"] {
      expect run_command("run events {option}").exit_code == 2
    }

    expect run_command("run events --crash 5=worker-2 --resize 1=3").exit_code == 0
  })
}

test "lost output exits with 3" {
  with_tool(() => {
    process = start_command("run events")
    process.close_output()
    expect process.wait_for_exit(1m) == 3
  })
}

test "every option reaches the run that's reported" {
  with_tool(() => {
    made = many_events()
    var input = Input()
    for line in made.lines() { input.add_line(line) }

    windowing = Windowing { width: 25, lateness: 6 }
    job = Job { inputs: input.events, windowing, workers: 3, checkpoint_interval: 7 }
    calm = run.undisturbed(job)
    asked = [
      Disturbance { at: 90, action: :resize(5) },
      Disturbance { at: 90, action: :crash(:worker(4)) },
    ]
    faults = Faults { max_delay: 4, loss: 11, repeats: 23 }
    rough = run.disturbed(job, asked + chaos.disturbances(job, asked, 2, calm.ticks, 9), faults, 9)

    options = "--window 25 --lateness 6 --workers 3 --checkpoint-every 7 --crash 90=worker-4"
      + " --resize 90=5 --chaos 2 --max-delay 4 --loss 11 --repeats 23 --seed 9"
    timeline = report.timeline(rough, input.source_names())
    stdout = "{timeline}\n{report.summary(calm, rough)}The published results are the same.\n"
    expect run_command("run {options}", input: made) == CommandResult { exit_code: 0, stdout }
  })
}
