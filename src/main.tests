// These tests run the real main on a simulated machine.
import random
import server/scenarios { CommandResult, run_command, start_command }
import ./windows { Event }

with scenarios

// The last line is late, since web had already passed 60 by more than the lateness.
const events = "web ada 5\napp ada 59\nweb bo 65\nweb ada 58\napp bo 61\nweb ada 70\nweb bo 3\n"

fn with_tool(scene: fn()) {
  scenarios.run(main, autostart: false, files: [("events", events)], scene)
}

// What `run` prints with these options, which it has to take without a complaint.
fn report_of(options: Str, input: Str) -> Text {
  var result = CommandResult {}
  with_tool(() => { result = run_command("run {options}", input: input) })
  expect result.exit_code == 0 and result.stderr == ""
  result.stdout
}

fn refusal(message: Str) -> CommandResult {
  CommandResult { exit_code: 2, stderr: "restream: {message}\n" }
}

test "a disturbed run publishes each window's count" {
  with_tool(() => {
    result = run_command("run events -q --results --crash 4=worker-1 --resize 20=3 --loss 20")
    lines = result.stdout.lines()
    expect result.exit_code == 0
    expect lines[..4] == ["ada 0..60 3", "ada 60..120 1", "bo 60..120 2", ""]
    expect lines[5].starts_with("disturbed:   3 results counting 6 events (1 late)")
    expect lines[7..] == ["The published results are the same."]
  })
}

test "the window and the lateness can be chosen" {
  with_tool(() => {
    result = run_command("run -q --results --window 10 --lateness 100", input: "s a 50\ns a 3\n")
    expect result.stdout.lines()[..2] == ["a 0..10 1", "a 50..60 1"]
  })
}

test "the timeline shows a crash and its recovery" {
  with_tool(() => {
    output = run_command("run events --crash 2=coordinator").stdout
    expect output.contains("tick  2  ! crash of coordinator\ntick 12  start from the beginning")
  })
}

test "the longest pause between checkpoints doesn't hold up the end" {
  with_tool(() => {
    expect run_command("run events --checkpoint-every 4294967295 --resize 1=3").exit_code == 0
  })
}

test "generated events can be run, and depend on the seed" {
  with_tool(() => {
    made = run_command("generate --events 300 --sources 2").stdout
    expect made.lines().size == 300
    expect made != run_command("generate --events 300 --sources 2 --seed 2").stdout
    expect run_command("run --crash 30=source-1", input: made).exit_code == 0
  })
}

test "chaos shows in the timeline" {
  with_tool(() => {
    result = run_command("run events --chaos 4")
    expect result.exit_code == 0 and result.stdout.count("  ! ") == 4
  })
}

test "an empty input has no results" {
  with_tool(() => {
    result = run_command("run --results --chaos 3", input: "")
    expect result.exit_code == 0 and result.stdout.starts_with("undisturbed: 0 results")
  })
}

test "wrong input and wrong options exit with 2" {
  with_tool(() => {
    expect run_command("run missing") == refusal("\"missing\": no such file or folder")
    expect run_command("run", input: "web ada 1\nweb ada\n")
      == refusal("line 2: expected SOURCE CUSTOMER TIME")
    for node in ["worker-2", "source-2"] {
      expect run_command("run events --crash 5={node}")
        == refusal("--crash names {node}, which this run doesn't have")
    }

    for option in ["--workers 0", "--window 0", "--loss 100", "--resize 5=0", "--crash 5=boss"] {
      expect run_command("run events {option}").exit_code == 2
    }

    expect run_command("run events --crash 5=worker-2 --resize 1=3").exit_code == 0
  })
}

test "lost output exits with 3" {
  with_tool(() => {
    process = start_command("run events")
    process.close_output()
    expect process.wait_for_exit(1m) == 3
  })
}

// Enough events that a run takes some 250 ticks and 1,000 packets.
fn many_events() -> Text { run_command("generate").stdout }

// Returns how many packets a run says were sent, lost and repeated.
fn traffic_with(options: Str) -> (Int, Int, Int) {
  output = run_command("run -q {options}", input: many_events()).stdout.replace(",", "")
  numbers = output.lines()[2].words().filter_map(word => word.to_int())
  (numbers[0], numbers[1], numbers[2])
}

test "--loss loses that share of the packets, and --repeats repeats it" {
  with_tool(() => {
    (sent, lost, repeated) = traffic_with("--loss 30")
    expect 25 <= lost * 100 / sent < 35 and repeated == 0

    (carried, dropped, doubled) = traffic_with("--repeats 60")
    expect 55 <= doubled * 100 / carried < 65 and dropped == 0
  })
}

test "--resize deals the open windows to the new number of workers" {
  with_tool(() => {
    output = run_command("run --workers 3 --resize 100=4", input: many_events()).stdout
    expect output.contains("start from the beginning, with 3 workers\n")
    expect output.contains("tick 100  ! resize to 4 workers\ntick 100  back to checkpoint 1: ")

    // The 12 customers are shared evenly.
    expect output.contains("windows are dealt [3, 3, 3, 3]\n")
  })
}

test "every option reaches the run that's reported" {
  with_tool(() => {
    made = many_events()
    var input = Input()
    for line in made.lines() { input.add_line(line) }

    windowing = Windowing { width: 25, lateness: 6 }
    job = Job { inputs: input.events, windowing, workers: 3, checkpoint_interval: 7 }
    calm = run.undisturbed(job)
    asked = [
      Disturbance { at: 90, action: :resize(5) },
      Disturbance { at: 90, action: :crash(:worker(4)) },
    ]
    faults = Faults { max_delay: 4, loss: 11, repeats: 23 }
    rough = run.disturbed(job, asked + chaos.disturbances(job, asked, 2, calm.ticks, 9), faults, 9)

    options = "--window 25 --lateness 6 --workers 3 --checkpoint-every 7 --crash 90=worker-4"
      + " --resize 90=5 --chaos 2 --max-delay 4 --loss 11 --repeats 23 --seed 9"
    timeline = report.timeline(rough, input.source_names())
    stdout = "{timeline}\n{report.summary(calm, rough)}The published results are the same.\n"
    expect run_command("run {options}", input: made) == CommandResult { exit_code: 0, stdout }
  })
}

test "a crash that couldn't happen is reported without the timeline too" {
  with_tool(() => {
    result = run_command("run events -q --crash 1=worker-2 --resize 5=3")
    expect result.exit_code == 0
    expect result.stdout.lines()[3..]
      == ["worker-2 wasn't running for its crash at tick 1", "The published results are the same."]
  })
}

test "each disturbance either happens, or is reported even with --quiet" (seed: u32) {
  with_tool(() => {
    var rng = random.new(seed)
    var options = "--workers 3", ticks = List<Int>()
    for step in 1..=6 {
      tick = step * step + rng.below(3)
      ticks.push(tick)
      options.add(match rng.below(4) {
        0 => " --resize {tick}={rng.between(1, 3)}"
        1 => " --crash {tick}=publisher"
        else => " --crash {tick}=worker-{rng.below(3)}"
      })
    }

    timeline = run_command("run events {options}").stdout
    quiet = run_command("run events -q {options}").stdout
    for tick in ticks {
      happened =
        timeline.contains(" {tick}  ! crash of") or timeline.contains(" {tick}  ! resize to")
      expect happened != quiet.contains(" at tick {tick}\n")
    }
  })
}

test "chaos crashes one of the workers that --resize has left" {
  with_tool(() => {
    output = run_command("run --workers 8 --resize 0=1 --chaos 4 --seed 2", input: many_events())
    expect output.stdout.contains("tick  13  ! crash of worker-0\n")
  })
}

// The workers that a timeline tries to crash, each with how many workers there were then.
fn crashed_workers(timeline: Str) -> List<(Size, Int)> {
  var workers = 0, crashed = List<(Size, Int)>()
  for line in timeline.lines() {
    match line.words().list() {
      ["tick", _, "start", _, _, _, "with", count, _]
        | ["tick", _, "!", "resize", "to", count, _] =>
          workers = count.to_int() else panic("it's a number")
      ["tick", _, "!", "crash", "of", name] | ["tick", _, "!", name, "can't", ..] => if Node.read(
        name
      ) is some(:worker(index)) {
        crashed.push((index, workers))
      }
      else => {}
    }
  }

  crashed
}

test "chaos chooses only among the workers of the moment" (seed: u32) {
  with_tool(() => {
    var rng = random.new(seed)
    var options = "--resize 0={rng.between(1, 9)} --workers {rng.between(1, 9)}"
    for _ in 0..rng.below(4) { options.add(" --resize {rng.below(8)}={rng.between(1, 9)}") }

    timeline = run_command("run events {options} --chaos 12 --seed {seed}").stdout
    expect crashed_workers(timeline).all(((index, workers)) => index < workers)
  })
}

test "chaos may crash any worker that --resize has added" {
  with_tool(() => {
    var crashed = Set<Size>()
    for seed in 0..60 {
      timeline = run_command("run events --workers 1 --resize 0=4 --chaos 1 --seed {seed}").stdout
      for (index, _) in crashed_workers(timeline) { crashed.add(index) }
    }

    expect crashed == Set.of<Size>([0, 1, 2, 3])
  })
}

test "a worker that chaos adds can be crashed" {
  with_tool(() => {
    result = run_command("run --chaos 5 --seed 10 --crash 150=worker-3", input: many_events())
    expect result.exit_code == 0
    expect result.stdout.contains("tick 119  ! resize to 4 workers\n")
    expect result.stdout.contains("tick 150  ! crash of worker-3\n")
  })
}

// The most workers that a report's start and resizes call for.
fn most_workers(output: Str) -> Int {
  words = output.words().list()
  var most = 0
  for index, word in words {
    if word is "worker" | "workers" and words[index - 1].to_int() is some(count) {
      most = max(most, count)
    }
  }

  most
}

test "--crash takes just the workers that the run is given" (seed: u32) {
  with_tool(() => {
    var rng = random.new(seed)
    workers = rng.between(1, 4)
    var command = "run events --workers {workers} --chaos {rng.below(9)} --seed {seed}"
    for _ in 0..rng.below(3) { command.add(" --resize {rng.below(40)}={rng.between(1, 6)}") }

    most = max(workers, most_workers(run_command(command).stdout))
    expect run_command("{command} --crash 5=worker-{most - 1}").exit_code == 0
    expect run_command("{command} --crash 5=worker-{most}")
      == refusal("--crash names worker-{most}, which this run doesn't have")
  })
}

fn wrong_option(message: Str) -> CommandResult { refusal("{message} (see --help)") }

const four_events = "web ada 5\napp ada 59\nweb bo 75\nweb bo 3\n"

test "a number just above its limit is refused" {
  (options, message) = each(
    ("--workers 1001", "--workers must be 1 to 1000"),
    ("--resize 2=3 --resize 900000=1001", "--resize must be 1 to 1000"),
    ("--chaos 100001", "--chaos must be 0 to 100000"),
    ("--max-delay 1001", "--max-delay must be 1 to 1000"),
  )

  with_tool(
    () => for input in [four_events, "not an event\n"] {
      expect run_command("run -q {options}", input: input) == wrong_option(message)
    }
  )
}

test "every option can be at its limit" {
  options = "--workers 1000 --resize 5=1000 --chaos 100000 --max-delay 1000"
  expect report_of("-q {options}", "") == """
    undisturbed: 0 results counting 0 events (0 late), in 0 ticks
    disturbed:   0 results counting 0 events (0 late), in 0 ticks
    network:     0 packets sent, 0 lost, 0 repeated
    the run ended before the resize to 1,000 workers at tick 5
    The published results are the same.

    """
}

test "a run can have 1,000 workers" {
  expect report_of("-q --results --workers 1000", four_events) == """
    ada 0..60 2
    bo 60..120 1

    undisturbed: 2 results counting 3 events (1 late), in 8 ticks
    disturbed:   2 results counting 3 events (1 late), in 18 ticks
    network:     12,018 packets sent, 0 lost, 0 repeated
    The published results are the same.

    """
}

test "chaos doesn't resize past 1,000 workers" {
  with_tool(() => {
    result = run_command("run --workers 1000 --chaos 10000", input: many_events())
    expect result.exit_code == 0 and most_workers(result.stdout.replace(",", "")) == 1000
  })
}

// Each option ends where its number goes. The run never reaches the resize.
table Limit | option: Str        | low: Int | high: Int  | needs: Str = "" {
  workers   | "--workers "       | 1        | 1000
  resize    | "--resize 900000=" | 1        | 1000
  chaos     | "--chaos "         | 0        | 100_000
  max_delay | "--max-delay "     | 1        | 1000
  pace      | "--pace "          | 1        | 4_000_000_000_000_000_000
  idle      | "--idle "          | 1        | 10_000_000 | "--pace 1"
}

fn Limit.refusal(self) -> CommandResult {
  wrong_option("{@option.cut(' ').0} must be {@low} to {@high}")
}

fn Limit.command(self, number: Str) -> Text { "run {@needs} {@option}{number}" }

test "a number at either limit can run a job" {
  limit = each(Limit.all)
  number = each(limit.low, limit.high)
  with_tool(() => {
    expect run_command(limit.command("{number}"), input: events).exit_code == 0
  })
}

test "a number outside its limits, or too long for 64 bits, is refused whatever the input" {
  limit = each(Limit.all)
  with_tool(() => {
    for number in ["-1", "{limit.low - 1}", "{limit.high + 1}", "99999999999999999999"] {
      for input in [four_events, "not an event\n"] {
        expect run_command(limit.command(number), input: input) == limit.refusal()
      }
    }
  })
}

test "a number is taken if it's within its limits, and else refused before the input is read" (
  limit: Limit,
  drawn: Int,
) {
  (low, high) = (limit.low, limit.high)
  with_tool(() => {
    for number in [drawn, drawn.floor_mod(2 * high), low - 1, low, high, high + 1] {
      command = limit.command("{number}")
      if low <= number <= high {
        expect run_command(command, input: "").exit_code == 0
      } else {
        expect run_command(command, input: "not an event\n") == limit.refusal()
      }
    }
  })
}

test "the help gives each limit" {
  limit = each(Limit.all)
  with_tool(() => {
    lines = run_command("run --help").stdout.lines().map(line => "{line.trim()}")
    expect lines.any(line => {
      line.starts_with(limit.option.cut(' ').0) and line.contains("({limit.low} to {limit.high})")
    })
  })
}

test "a refusal gives the range, however many digits the number has" (limit: Limit, more: u8) {
  with_tool(
    () => for sign in ["", "-"] {
      for option in [limit.option, limit.option.replace(" ", "=")] {
        number = "{sign}{"9".repeat(max("{limit.high}".size, 6) + Int(more))}"
        expect run_command("run --seed 2 {limit.needs} {option}{number} -q events")
          == limit.refusal()
      }
    }
  )
}

test "an option's other mistakes aren't blamed on its limits" {
  (option, message) = each(
    ("--workers many", "--workers has to be an integer"),
    ("--resize -1=3", "--resize must be at least 0, and not too large"),
    ("--resize 99999999999999999999=3", "--resize is out of range"),
    ("--seed 99999999999999999999", "--seed is out of range"),
  )

  with_tool(() => {
    expect run_command("run events {option}") == wrong_option(message)
  })
}

test "a paced run lasts until its last event arrives" {
  with_tool(() => {
    lines =
      run_command("run -q --pace 10 --max-delay 1", input: "s a 500\ns a 1509\n").stdout.lines()
    expect lines[0] == "undisturbed: 2 results counting 2 events (0 late), in 107 ticks"
    expect lines[1] == "disturbed:   2 results counting 2 events (0 late), in 107 ticks"
  })
}

test "an input with an arrival after tick 10,000,000 is refused" {
  (pace, input, tick) = each(
    (2, "web ada 7\napp bo 9\napp bo 20000009\napp bo 12\n", 10_000_001),
    (1, "web ada 4000000000000000000\napp bo 0\n", max_time),
  )

  with_tool(() => {
    reason = "an event arrives at tick {tick}, and the limit is 10000000"
    expect run_command("run --pace {pace}", input: input)
      == refusal("--pace is too slow for this input: {reason}")
  })
}

test "an arrival at tick 10,000,000 is taken" {
  inputs = [[7], [9, 20_000_008]].map(times => times.map(time => Event { customer: 0, time }))
  windowing = Windowing { width: 60, lateness: 10 }
  check_pace(Job { inputs, windowing, workers: 2, checkpoint_interval: 20, pace: 2 })
}

test "a paced run reports its backlog, cost and wait" {
  options = "--pace 10 --max-delay 1 --results --checkpoint-every 10"
  input = "web ada 1025\napp ada 1019\nweb bo 1300\nweb bo 1003\n"
    + "app bo 1085\nweb ada 1295\napp ada 1410\n"
  expect report_of(options, input) == """
    source-0 reads web
    source-1 reads app
    tick  0  start from the beginning, with 2 workers
    tick 10  checkpoint 1 begins
    tick 13  checkpoint 1 completes: 3 windows open, 0 closed, backlog 0
    tick 23  checkpoint 2 begins
    tick 26  checkpoint 2 completes: 3 windows open, 0 closed, backlog 0
    tick 36  checkpoint 3 begins
    tick 39  checkpoint 3 completes: 4 windows open, 1 closed, backlog 1
    tick 40  1 result published
    tick 40  checkpoint 4 begins
    tick 43  checkpoint 4 completes: 0 windows open, 5 closed, backlog 0
    tick 44  5 results published

    ada 960..1020 1
    ada 1020..1080 1
    bo 1080..1140 1
    ada 1260..1320 1
    bo 1260..1320 1
    ada 1380..1440 1

    undisturbed: 6 results counting 6 events (1 late), in 46 ticks
    disturbed:   6 results counting 6 events (1 late), in 46 ticks
    network:     116 packets sent, 0 lost, 0 repeated
    cost:        92 worker-ticks (92 undisturbed)
    backlog:     at most 3 events (3 undisturbed)
    wait:        at most 40 ticks (40 undisturbed)
    The published results are the same.

    """
}

// Two sources that are quiet, then have ten events in each unit of time, and are then quiet again.
fn busy_hour() -> Text {
  times = List.filled_by(5, index => 20 * index)
    + List.filled_by(601, index => 100 + index / 10)
    + List.filled_by(30, index => 180 + 20 * index)
  var text = ""
  for index, time in times {
    text.add("{Char("ab"[index % 2])} {Char("uvwxyz"[index / 2 % 6])} {time}\n")
  }

  text
}

test "events keep arriving through a crash and a rewind" {
  options = "--pace 1 --max-delay 1 --workers 1 --window 200 --checkpoint-every 60"
    + " --crash 150=source-1"
  expect report_of(options, busy_hour()) == """
    source-0 reads a
    source-1 reads b
    tick   0  start from the beginning, with 1 worker
    tick  60  checkpoint 1 begins
    tick  64  checkpoint 1 completes: 2 windows open, 0 closed, backlog 0
    tick 124  checkpoint 2 begins
    tick 150  ! crash of source-1
    tick 161  back to checkpoint 1: inputs rewind to [2, 2], windows are dealt [2]
    tick 221  checkpoint 2 begins
    tick 264  checkpoint 2 completes: 6 windows open, 0 closed, backlog 207
    tick 324  checkpoint 3 begins
    tick 327  checkpoint 3 completes: 4 windows open, 6 closed, backlog 0
    tick 328  6 results published
    tick 387  checkpoint 4 begins
    tick 390  checkpoint 4 completes: 6 windows open, 0 closed, backlog 0
    tick 450  checkpoint 5 begins
    tick 453  checkpoint 5 completes: 2 windows open, 6 closed, backlog 0
    tick 454  6 results published
    tick 513  checkpoint 6 begins
    tick 516  checkpoint 6 completes: 4 windows open, 0 closed, backlog 0
    tick 576  checkpoint 7 begins
    tick 579  checkpoint 7 completes: 5 windows open, 0 closed, backlog 0
    tick 639  checkpoint 8 begins
    tick 642  checkpoint 8 completes: 2 windows open, 6 closed, backlog 0
    tick 643  6 results published
    tick 702  checkpoint 9 begins
    tick 705  checkpoint 9 completes: 4 windows open, 0 closed, backlog 0
    tick 761  checkpoint 10 begins
    tick 764  checkpoint 10 completes: 0 windows open, 5 closed, backlog 0
    tick 765  5 results published

    undisturbed: 23 results counting 636 events (0 late), in 767 ticks
    disturbed:   23 results counting 636 events (0 late), in 767 ticks
    network:     451 packets sent, 0 lost, 0 repeated
    cost:        767 worker-ticks (767 undisturbed)
    backlog:     at most 607 events (602 undisturbed)
    wait:        at most 128 ticks (117 undisturbed)
    The published results are the same.

    """
}

test "autoscaling grows for a busy hour, and shrinks after it" {
  options = "--pace 1 --autoscale 1..4 --max-delay 1 --workers 1 --window 200 --checkpoint-every 60"
  expect report_of(options, busy_hour()) == """
    source-0 reads a
    source-1 reads b
    tick   0  start from the beginning, with 1 worker
    tick  60  checkpoint 1 begins
    tick  64  checkpoint 1 completes: 2 windows open, 0 closed, backlog 0
    tick 124  checkpoint 2 begins
    tick 167  checkpoint 2 completes: 6 windows open, 0 closed, backlog 341
    tick 168  autoscale to 4 workers
    tick 168  back to checkpoint 2: inputs rewind to [133, 132], windows are dealt [2, 2, 1, 1]
    tick 228  checkpoint 3 begins
    tick 231  checkpoint 3 completes: 8 windows open, 0 closed, backlog 0
    tick 291  checkpoint 4 begins
    tick 294  checkpoint 4 completes: 3 windows open, 6 closed, backlog 0
    tick 295  6 results published
    tick 354  checkpoint 5 begins
    tick 357  checkpoint 5 completes: 5 windows open, 0 closed, backlog 0
    tick 417  checkpoint 6 begins
    tick 420  checkpoint 6 completes: 7 windows open, 0 closed, backlog 1
    tick 480  checkpoint 7 begins
    tick 484  checkpoint 7 completes: 3 windows open, 6 closed, backlog 0
    tick 485  autoscale to 1 worker
    tick 485  6 results published
    tick 485  back to checkpoint 7: inputs rewind to [311, 311], windows are dealt [3]
    tick 545  checkpoint 8 begins
    tick 548  checkpoint 8 completes: 5 windows open, 0 closed, backlog 0
    tick 608  checkpoint 9 begins
    tick 611  checkpoint 9 completes: 7 windows open, 0 closed, backlog 0
    tick 671  checkpoint 10 begins
    tick 674  checkpoint 10 completes: 3 windows open, 6 closed, backlog 0
    tick 675  6 results published
    tick 734  checkpoint 11 begins
    tick 737  checkpoint 11 completes: 4 windows open, 0 closed, backlog 0
    tick 761  checkpoint 12 begins
    tick 764  checkpoint 12 completes: 0 windows open, 5 closed, backlog 0
    tick 765  5 results published

    undisturbed: 23 results counting 636 events (0 late), in 767 ticks
    disturbed:   23 results counting 636 events (0 late), in 767 ticks
    network:     664 packets sent, 0 lost, 0 repeated
    cost:        1,718 worker-ticks (767 undisturbed)
    backlog:     at most 602 events (602 undisturbed)
    wait:        at most 95 ticks (117 undisturbed)
    The published results are the same.

    """
}

test "a resize counts as a need, and a crash may name a worker below MAX" {
  var input = ""
  for index in 0..14 {
    input.add("web {if index % 3 == 0 { "bo" } else { "ada" }} {40 * index}\n")
  }

  options = "--pace 1 --autoscale 2..6 --max-delay 1 --workers 1 --window 200"
    + " --checkpoint-every 100 --resize 105=4 --crash 300=worker-5 --crash 315=coordinator"
    + " --results"
  expect report_of(options, input) == """
    source-0 reads web
    tick   0  start from the beginning, with 1 worker
    tick 100  checkpoint 1 begins
    tick 103  checkpoint 1 completes: 2 windows open, 0 closed, backlog 0
    tick 104  autoscale to 2 workers
    tick 104  back to checkpoint 1: inputs rewind to [3], windows are dealt [1, 1]
    tick 105  ! resize to 4 workers
    tick 105  back to checkpoint 1: inputs rewind to [3], windows are dealt [1, 1, 0, 0]
    tick 205  checkpoint 2 begins
    tick 208  checkpoint 2 completes: 3 windows open, 0 closed, backlog 0
    tick 300  ! worker-5 can't crash, since it isn't running
    tick 308  checkpoint 3 begins
    tick 311  checkpoint 3 completes: 2 windows open, 2 closed, backlog 0
    tick 312  2 results published
    tick 315  ! crash of coordinator
    tick 325  back to checkpoint 3: inputs rewind to [8], windows are dealt [1, 1, 0, 0]
    tick 425  checkpoint 4 begins
    tick 428  checkpoint 4 completes: 3 windows open, 0 closed, backlog 0
    tick 429  autoscale to 2 workers
    tick 429  back to checkpoint 4: inputs rewind to [11], windows are dealt [1, 2]
    tick 521  checkpoint 5 begins
    tick 524  checkpoint 5 completes: 0 windows open, 4 closed, backlog 0
    tick 525  4 results published

    bo 0..200 2
    ada 0..200 3
    bo 200..400 2
    ada 200..400 3
    bo 400..600 1
    ada 400..600 3

    undisturbed: 6 results counting 14 events (0 late), in 527 ticks
    disturbed:   6 results counting 14 events (0 late), in 527 ticks
    network:     162 packets sent, 0 lost, 0 repeated
    cost:        1,598 worker-ticks (527 undisturbed)
    backlog:     at most 3 events (3 undisturbed)
    wait:        at most 125 ticks (116 undisturbed)
    worker-5 wasn't running for its crash at tick 300
    The published results are the same.

    """
}

test "with nothing to measure, each figure is 0" {
  options = "-q --pace 4000000000000000000 --autoscale 1000..1000"
  expect report_of(options, "") == """
    undisturbed: 0 results counting 0 events (0 late), in 0 ticks
    disturbed:   0 results counting 0 events (0 late), in 0 ticks
    network:     0 packets sent, 0 lost, 0 repeated
    cost:        0 worker-ticks (0 undisturbed)
    backlog:     at most 0 events (0 undisturbed)
    wait:        at most 0 ticks (0 undisturbed)
    The published results are the same.

    """
}

test "a wrong --autoscale is refused before the input is read" {
  with_tool(() => {
    expect run_command("run --autoscale 1..4", input: "not an event\n")
      == wrong_option("--autoscale needs --pace")
    for range in ["3..2", "0..2", "-1..2", "1..1001", "1..99999999999999999999", "4", "few"] {
      expect run_command("run --pace 1 --autoscale {range}", input: "not an event\n")
        == wrong_option("--autoscale must be MIN..MAX, with 1 <= MIN <= MAX <= 1000")
    }
  })
}

test "--crash takes the workers below MAX, and those that the run starts with" {
  (workers, most) = each((2, 6), (9, 9))
  with_tool(() => {
    command = "run events --pace 1 --autoscale 1..6 --workers {workers}"
    expect run_command("{command} --crash 5=worker-{most - 1}").exit_code == 0
    expect run_command("{command} --crash 5=worker-{most}")
      == refusal("--crash names worker-{most}, which this run doesn't have")
  })
}

test "the help gives the other rules of --pace, --autoscale and --idle" {
  with_tool(() => {
    help = run_command("run --help").stdout
    expect help.contains("no arrival after tick 10000000 (1 to ")
    expect help.contains("--autoscale MIN..MAX") and help.contains("(1 <= MIN <= MAX <= 1000)")
    expect help.contains("--idle TICKS") and help.contains("needs --pace (1 to ")
  })
}

// The till has events only at times 0 and `back_at`. The web has one at every `step` up to `end`.
fn quiet_till(back_at: Size, step: Size, end: Size) -> Text {
  web = List.filled_by(end / step + 1, index => "web ada {step * index}\n").join("")
  "till bo 0\n{web}till bo {back_at}\n"
}

test "with --idle, a quiet source doesn't hold back the results" {
  options = "--pace 1 --max-delay 1 --checkpoint-every 70 --results --idle 30"
  input = quiet_till(back_at: 290, step: 20, end: 300)
  expect report_of(options, input) == """
    source-0 reads till
    source-1 reads web
    tick   0  start from the beginning, with 2 workers
    tick  70  checkpoint 1 begins
    tick  74  checkpoint 1 completes: 3 windows open, 0 closed, backlog 0
    tick 144  checkpoint 2 begins
    tick 147  checkpoint 2 completes: 1 window open, 3 closed, backlog 0
    tick 148  3 results published
    tick 217  checkpoint 3 begins
    tick 220  checkpoint 3 completes: 1 window open, 1 closed, backlog 1
    tick 221  1 result published
    tick 290  checkpoint 4 begins
    tick 294  checkpoint 4 completes: 2 windows open, 1 closed, backlog 0
    tick 295  1 result published
    tick 301  checkpoint 5 begins
    tick 304  checkpoint 5 completes: 0 windows open, 3 closed, backlog 0
    tick 305  3 results published

    bo 0..60 1
    ada 0..60 3
    ada 60..120 3
    ada 120..180 3
    ada 180..240 3
    bo 240..300 1
    ada 240..300 3
    ada 300..360 1

    undisturbed: 8 results counting 18 events (0 late), in 307 ticks
    disturbed:   8 results counting 18 events (0 late), in 307 ticks
    network:     184 packets sent, 0 lost, 0 repeated
    cost:        614 worker-ticks (614 undisturbed)
    backlog:     at most 5 events (5 undisturbed)
    wait:        at most 88 ticks (88 undisturbed)
    The published results are the same.

    """
}

test "a source that last read at tick 50 is quiet from tick 90 with --idle 40" {
  options = "--pace 1 --max-delay 1 --checkpoint-every 1 -q --results --idle 40"
  input = "till bo 0\ntill bo 50\ntill bo 200\n"
  expect report_of(options, input) == """
    bo 0..60 2
    bo 180..240 1

    undisturbed: 2 results counting 3 events (0 late), in 205 ticks
    disturbed:   2 results counting 3 events (0 late), in 205 ticks
    network:     626 packets sent, 0 lost, 0 repeated
    cost:        410 worker-ticks (410 undisturbed)
    backlog:     at most 1 event (1 undisturbed)
    wait:        at most 35 ticks (35 undisturbed)
    The published results are the same.

    """
}

test "a source that last read at tick 50 is quiet from tick 91 with --idle 41" {
  options = "--pace 1 --max-delay 1 --checkpoint-every 1 -q --results --idle 41"
  input = "till bo 0\ntill bo 50\ntill bo 200\n"
  expect report_of(options, input) == """
    bo 0..60 2
    bo 180..240 1

    undisturbed: 2 results counting 3 events (0 late), in 207 ticks
    disturbed:   2 results counting 3 events (0 late), in 207 ticks
    network:     632 packets sent, 0 lost, 0 repeated
    cost:        414 worker-ticks (414 undisturbed)
    backlog:     at most 1 event (1 undisturbed)
    wait:        at most 36 ticks (36 undisturbed)
    The published results are the same.

    """
}

test "the clock keeps the origin and the pace, and --lateness still applies" {
  options = "--pace 5 --max-delay 1 --checkpoint-every 1 -q --results --lateness 30 --idle 2"
  input = "till bo 6000\ntill ada 6085\ntill bo 6055\ntill ada 6400\ntill bo 6100\n"
  expect report_of(options, input) == """
    bo 6000..6060 2
    ada 6060..6120 1
    ada 6360..6420 1

    undisturbed: 3 results counting 4 events (1 late), in 85 ticks
    disturbed:   3 results counting 4 events (1 late), in 85 ticks
    network:     284 packets sent, 0 lost, 0 repeated
    cost:        170 worker-ticks (170 undisturbed)
    backlog:     at most 2 events (2 undisturbed)
    wait:        at most 11 ticks (11 undisturbed)
    The published results are the same.

    """
}

test "a source follows the clock before its first event, and with autoscaling" {
  options = "--pace 1 --max-delay 1 -q --results --window 100 --idle 5 --autoscale 1..3"
  input = "web ada 1000\nweb cy 1040\nweb ada 1150\ntill bo 4000\n"
  expect report_of(options, input) == """
    ada 1000..1100 1
    cy 1000..1100 1
    ada 1100..1200 1
    bo 4000..4100 1

    undisturbed: 4 results counting 4 events (0 late), in 3,007 ticks
    disturbed:   4 results counting 4 events (0 late), in 3,007 ticks
    network:     2,034 packets sent, 0 lost, 0 repeated
    cost:        3,330 worker-ticks (6,014 undisturbed)
    backlog:     at most 1 event (1 undisturbed)
    wait:        at most 31 ticks (31 undisturbed)
    The published results are the same.

    """
}

test "after its own crash, a source waits to be quiet again" {
  options = "--pace 1 --max-delay 1 --checkpoint-every 50 --results --idle 30"
    + " --crash 115=source-0 --resize 200=3"
  input = quiet_till(back_at: 290, step: 20, end: 300)
  expect report_of(options, input) == """
    source-0 reads till
    source-1 reads web
    tick   0  start from the beginning, with 2 workers
    tick  50  checkpoint 1 begins
    tick  53  checkpoint 1 completes: 2 windows open, 0 closed, backlog 0
    tick 103  checkpoint 2 begins
    tick 106  checkpoint 2 completes: 1 window open, 2 closed, backlog 0
    tick 107  2 results published
    tick 115  ! crash of source-0
    tick 127  back to checkpoint 2: inputs rewind to [1, 6], windows are dealt [0, 1]
    tick 177  checkpoint 3 begins
    tick 180  checkpoint 3 completes: 1 window open, 1 closed, backlog 1
    tick 181  1 result published
    tick 200  ! resize to 3 workers
    tick 200  back to checkpoint 3: inputs rewind to [1, 9], windows are dealt [0, 1, 0]
    tick 250  checkpoint 4 begins
    tick 254  checkpoint 4 completes: 2 windows open, 1 closed, backlog 0
    tick 255  1 result published
    tick 301  checkpoint 5 begins
    tick 304  checkpoint 5 completes: 0 windows open, 4 closed, backlog 0
    tick 305  4 results published

    bo 0..60 1
    ada 0..60 3
    ada 60..120 3
    ada 120..180 3
    ada 180..240 3
    bo 240..300 1
    ada 240..300 3
    ada 300..360 1

    undisturbed: 8 results counting 18 events (0 late), in 307 ticks
    disturbed:   8 results counting 18 events (0 late), in 307 ticks
    network:     235 packets sent, 0 lost, 0 repeated
    cost:        721 worker-ticks (614 undisturbed)
    backlog:     at most 4 events (4 undisturbed)
    wait:        at most 75 ticks (47 undisturbed)
    The published results are the same.

    """
}

test "--idle without --pace is refused before the input is read" {
  input = each("web ada 5\n", "not an event\n")
  with_tool(() => {
    expect run_command("run --idle 30", input: input) == wrong_option("--idle needs --pace")
  })
}

test "the byte order marks of joined files make no event and no source" {
  first = "\u{feff}# batch 1\nweb ada 5\nweb ada 100\n"
  input = "{first}\u{feff}# batch 2\n\u{feff}\u{feff}web ada 6\nweb bo 170\n"
  expect report_of("--max-delay 1 --results", input) == """
    source-0 reads web
    tick 0  start from the beginning, with 2 workers
    tick 2  checkpoint 1 begins
    tick 5  checkpoint 1 completes: 0 windows open, 3 closed
    tick 6  3 results published

    ada 0..60 1
    ada 60..120 1
    bo 120..180 1

    undisturbed: 3 results counting 3 events (1 late), in 8 ticks
    disturbed:   3 results counting 3 events (1 late), in 8 ticks
    network:     26 packets sent, 0 lost, 0 repeated
    The published results are the same.

    """
}

test "the second of two joined files doesn't hold back a paced run's results" {
  lines = List.filled_by(30, index => "web ada {20 * index}\n")
  input = "\u{feff}{lines[..15].join("")}\u{feff}{lines[15..].join("")}"
  expect report_of("--pace 1 --max-delay 1 -q", input) == """
    undisturbed: 10 results counting 30 events (0 late), in 587 ticks
    disturbed:   10 results counting 30 events (0 late), in 587 ticks
    network:     416 packets sent, 0 lost, 0 repeated
    cost:        1,174 worker-ticks (1,174 undisturbed)
    backlog:     at most 2 events (2 undisturbed)
    wait:        at most 43 ticks (43 undisturbed)
    The published results are the same.

    """
}

test "names that differ by an invisible character are printed differently" {
  input = "web ada 5\nweb ada\u{200b} 6\nweb \u{feff}ada 7\nweb a\u{ad}da 8\n"
    + "web\u{2060} ada\\u\{200b} 9\nweb café 9\n"
  expect report_of("--max-delay 1 --results", input) == """
    source-0 reads web
    source-1 reads web\\u\{2060}
    tick 0  start from the beginning, with 2 workers
    tick 2  checkpoint 1 begins
    tick 5  checkpoint 1 completes: 0 windows open, 6 closed
    tick 6  6 results published

    ada 0..60 1
    ada\\u\{200b} 0..60 1
    \\u\{feff}ada 0..60 1
    a\\u\{ad}da 0..60 1
    ada\\u\{5c}u\{200b} 0..60 1
    café 0..60 1

    undisturbed: 6 results counting 6 events (0 late), in 8 ticks
    disturbed:   6 results counting 6 events (0 late), in 8 ticks
    network:     42 packets sent, 0 lost, 0 repeated
    The published results are the same.

    """
}

test "resizes that come more often than --idle don't keep a source from being quiet" {
  resizes = List.filled_by(7, index => "--resize {80 * (index + 1)}={3 - index % 2}").join(" ")
  options = "--pace 1 --max-delay 1 -q --idle 100 {resizes}"
  input = quiet_till(back_at: 600, step: 30, end: 600)
  expect report_of(options, input) == """
    undisturbed: 13 results counting 23 events (0 late), in 607 ticks
    disturbed:   13 results counting 23 events (0 late), in 607 ticks
    network:     769 packets sent, 0 lost, 0 repeated
    cost:        1,501 worker-ticks (1,214 undisturbed)
    backlog:     at most 2 events (2 undisturbed)
    wait:        at most 65 ticks (56 undisturbed)
    The published results are the same.

    """
}

test "other nodes' crashes don't put off a source's being quiet" {
  crashes = "--crash 60=worker-1 --crash 150=coordinator"
  options = "--pace 1 --max-delay 1 --checkpoint-every 40 --idle 100 {crashes}"
  input = quiet_till(back_at: 300, step: 30, end: 300)
  expect report_of(options, input) == """
    source-0 reads till
    source-1 reads web
    tick   0  start from the beginning, with 2 workers
    tick  40  checkpoint 1 begins
    tick  43  checkpoint 1 completes: 2 windows open, 0 closed, backlog 0
    tick  60  ! crash of worker-1
    tick  71  back to checkpoint 1: inputs rewind to [1, 2], windows are dealt [1, 1]
    tick 111  checkpoint 2 begins
    tick 114  checkpoint 2 completes: 1 window open, 2 closed, backlog 0
    tick 115  2 results published
    tick 150  ! crash of coordinator
    tick 160  back to checkpoint 2: inputs rewind to [1, 4], windows are dealt [0, 1]
    tick 200  checkpoint 3 begins
    tick 203  checkpoint 3 completes: 2 windows open, 1 closed, backlog 0
    tick 204  1 result published
    tick 243  checkpoint 4 begins
    tick 246  checkpoint 4 completes: 2 windows open, 1 closed, backlog 0
    tick 247  1 result published
    tick 286  checkpoint 5 begins
    tick 289  checkpoint 5 completes: 1 window open, 1 closed, backlog 0
    tick 290  1 result published
    tick 301  checkpoint 6 begins
    tick 304  checkpoint 6 completes: 0 windows open, 3 closed, backlog 0
    tick 305  3 results published

    undisturbed: 8 results counting 13 events (0 late), in 308 ticks
    disturbed:   8 results counting 13 events (0 late), in 307 ticks
    network:     227 packets sent, 0 lost, 0 repeated
    cost:        614 worker-ticks (616 undisturbed)
    backlog:     at most 3 events (3 undisturbed)
    wait:        at most 84 ticks (70 undisturbed)
    The published results are the same.

    """
}

test "a source's own crash begins its count afresh" {
  options = "--pace 1 --max-delay 1 -q --checkpoint-every 40 --idle 100 --crash 60=source-0"
  input = quiet_till(back_at: 300, step: 30, end: 300)
  expect report_of(options, input) == """
    undisturbed: 8 results counting 13 events (0 late), in 308 ticks
    disturbed:   8 results counting 13 events (0 late), in 307 ticks
    network:     221 packets sent, 0 lost, 0 repeated
    cost:        614 worker-ticks (616 undisturbed)
    backlog:     at most 3 events (3 undisturbed)
    wait:        at most 141 ticks (70 undisturbed)
    The published results are the same.

    """
}

test "a lone CR doesn't end a line, and a last line needs no line end" {
  with_tool(() => {
    expect run_command("run", input: "a b 5\ra b 6\r")
      == refusal("line 1: expected SOURCE CUSTOMER TIME")
    output = run_command("run -q --results", input: "# c\ra b 5\r\na c 6\r\na d 7").stdout
    expect output.lines()[..3] == ["c 0..60 1", "d 0..60 1", ""]
  })
}
