// The faults that the command can be asked for: a bad network, crashes, resizes and chaos.
import random
import server/scenarios { run_command }
import ../main { many_events, most_workers, refusal, report_of, two_sources, with_tool }
import ../protocol { Node }

with scenarios

test "a disturbed run publishes each window's count" {
  with_tool(() => {
    result = run_command("run events -q --results --crash 4=worker-1 --resize 20=3 --loss 20")
    lines = result.stdout.lines()
    expect result.exit_code == 0
    expect lines[..4] == ["ada 0..60 3", "ada 60..120 1", "bo 60..120 2", ""]
    expect lines[5].starts_with("disturbed:   3 results counting 6 events (1 late)")
    expect lines[7..] == ["The published results are the same."]
  })
}

// Returns how many packets a run says were sent, lost and repeated.
fn traffic_with(options: Str) -> (Int, Int, Int) {
  output = run_command("run -q {options}", input: many_events()).stdout.replace(",", "")
  numbers = output.lines()[2].words().filter_map(word => word.to_int())
  (numbers[0], numbers[1], numbers[2])
}

test "--loss loses that share of the packets, and --repeats repeats it" {
  with_tool(() => {
    (sent, lost, repeated) = traffic_with("--loss 30")
    expect 25 <= lost * 100 / sent < 35 and repeated == 0

    (carried, dropped, doubled) = traffic_with("--repeats 60")
    expect 55 <= doubled * 100 / carried < 65 and dropped == 0
  })
}

test "the timeline shows a crash and its recovery" {
  with_tool(() => {
    output = run_command("run events --crash 2=coordinator").stdout
    expect output.contains("tick  2  ! crash of coordinator\ntick 12  start from the beginning")
  })
}

test "--resize deals the open windows to the new number of workers" {
  with_tool(() => {
    output = run_command("run --workers 3 --resize 100=4", input: many_events()).stdout
    expect output.contains("start from the beginning, with 3 workers\n")
    expect output.contains("tick 100  ! resize to 4 workers\ntick 100  back to checkpoint 1: ")

    // The 12 customers are shared evenly.
    expect output.contains("windows are dealt [3, 3, 3, 3]\n")
  })
}

// Four events in each unit of time.
fn steady_events() -> Text { two_sources(List.filled_by(400, index => index / 4)) }

test "any resize rewinds, while a publisher's crash and a missed crash don't" {
  options = "--max-delay 1 --workers 3 --checkpoint-every 4 --window 30 --resize 16=3 --resize 30=1"
    + " --crash 28=publisher --crash 33=worker-2 --crash 5000=source-1"
  expect report_of(options, steady_events()) == """
    source-0 reads a
    source-1 reads b
    tick  0  start from the beginning, with 3 workers
    tick  4  checkpoint 1 begins
    tick 10  checkpoint 1 completes: 6 windows open, 0 closed
    tick 14  checkpoint 2 begins
    tick 16  ! resize to 3 workers
    tick 16  back to checkpoint 1: inputs rewind to [40, 40], windows are dealt [2, 2, 2]
    tick 20  checkpoint 2 begins
    tick 26  checkpoint 2 completes: 12 windows open, 0 closed
    tick 28  ! crash of publisher
    tick 30  ! resize to 1 worker
    tick 30  back to checkpoint 2: inputs rewind to [80, 80], windows are dealt [12]
    tick 33  ! worker-2 can't crash, since it isn't running
    tick 34  checkpoint 3 begins
    tick 53  checkpoint 3 completes: 6 windows open, 6 closed
    tick 54  6 results published
    tick 54  checkpoint 4 begins
    tick 93  checkpoint 4 completes: 0 windows open, 18 closed
    tick 94  18 results published

    undisturbed: 24 results counting 400 events (0 late), in 40 ticks
    disturbed:   24 results counting 400 events (0 late), in 96 ticks
    network:     308 packets sent, 0 lost, 0 repeated
    worker-2 wasn't running for its crash at tick 33
    the run ended before the crash of source-1 at tick 5000
    The published results are the same.

    """
}

test "a crash that couldn't happen is reported without the timeline too" {
  with_tool(() => {
    result = run_command("run events -q --crash 1=worker-2 --resize 5=3")
    expect result.exit_code == 0
    expect result.stdout.lines()[3..]
      == ["worker-2 wasn't running for its crash at tick 1", "The published results are the same."]
  })
}

test "each disturbance either happens, or is reported even with --quiet" (seed: u32) {
  with_tool(() => {
    var rng = random.new(seed)
    var options = "--workers 3", ticks = List<Int>()
    for step in 1..=6 {
      tick = step * step + rng.below(3)
      ticks.push(tick)
      options.add(match rng.below(4) {
        0 => " --resize {tick}={rng.between(1, 3)}"
        1 => " --crash {tick}=publisher"
        else => " --crash {tick}=worker-{rng.below(3)}"
      })
    }

    timeline = run_command("run events {options}").stdout
    quiet = run_command("run events -q {options}").stdout
    for tick in ticks {
      happened =
        timeline.contains(" {tick}  ! crash of") or timeline.contains(" {tick}  ! resize to")
      expect happened != quiet.contains(" at tick {tick}\n")
    }
  })
}

test "--crash takes just the workers that the run is given" (seed: u32) {
  with_tool(() => {
    var rng = random.new(seed)
    workers = rng.between(1, 4)
    var command = "run events --workers {workers} --chaos {rng.below(9)} --seed {seed}"
    for _ in 0..rng.below(3) { command.add(" --resize {rng.below(40)}={rng.between(1, 6)}") }

    most = max(workers, most_workers(run_command(command).stdout))
    expect run_command("{command} --crash 5=worker-{most - 1}").exit_code == 0
    expect run_command("{command} --crash 5=worker-{most}")
      == refusal("--crash names worker-{most}, which this run doesn't have")
  })
}

test "--crash is refused for a worker beyond those of a resize" {
  with_tool(() => {
    expect run_command("run --resize 3=4 --crash 5=worker-4", input: "web ada 5\n")
      == refusal("--crash names worker-4, which this run doesn't have")
  })
}

test "chaos shows in the timeline" {
  with_tool(() => {
    result = run_command("run events --chaos 4")
    expect result.exit_code == 0 and result.stdout.count("  ! ") == 4
  })
}

test "a seed always gives the same chaos and the same network faults" {
  options = "-q --results --window 50 --chaos 6 --max-delay 5 --loss 20 --repeats 20 --seed 7"
  expect report_of(options, steady_events()) == """
    u 0..50 34
    v 0..50 34
    w 0..50 34
    x 0..50 34
    y 0..50 32
    z 0..50 32
    u 50..100 34
    v 50..100 34
    w 50..100 32
    x 50..100 32
    y 50..100 34
    z 50..100 34

    undisturbed: 12 results counting 400 events (0 late), in 56 ticks
    disturbed:   12 results counting 400 events (0 late), in 150 ticks
    network:     180 packets sent, 43 lost, 34 repeated
    worker-1 wasn't running for its crash at tick 32
    worker-1 wasn't running for its crash at tick 32
    The published results are the same.

    """
}

test "chaos crashes one of the workers that --resize has left" {
  with_tool(() => {
    output = run_command("run --workers 8 --resize 0=1 --chaos 4 --seed 2", input: many_events())
    expect output.stdout.contains("tick  13  ! crash of worker-0\n")
  })
}

// The workers that a timeline tries to crash, each with how many workers there were then.
fn crashed_workers(timeline: Str) -> List<(Size, Int)> {
  var workers = 0, crashed = List<(Size, Int)>()
  for line in timeline.lines() {
    match line.words().list() {
      ["tick", _, "start", _, _, _, "with", count, _]
        | ["tick", _, "!", "resize", "to", count, _] =>
          workers = count.to_int() else panic("it's a number")
      ["tick", _, "!", "crash", "of", name] | ["tick", _, "!", name, "can't", ..] => if Node.read(
        name
      ) is some(:worker(index)) {
        crashed.push((index, workers))
      }
      else => {}
    }
  }

  crashed
}

test "chaos chooses only among the workers of the moment" (seed: u32) {
  with_tool(() => {
    var rng = random.new(seed)
    var options = "--resize 0={rng.between(1, 9)} --workers {rng.between(1, 9)}"
    for _ in 0..rng.below(4) { options.add(" --resize {rng.below(8)}={rng.between(1, 9)}") }

    timeline = run_command("run events {options} --chaos 12 --seed {seed}").stdout
    expect crashed_workers(timeline).all(((index, workers)) => index < workers)
  })
}

test "chaos may crash any worker that --resize has added" {
  with_tool(() => {
    var crashed = Set<Size>()
    for seed in 0..60 {
      timeline = run_command("run events --workers 1 --resize 0=4 --chaos 1 --seed {seed}").stdout
      for (index, _) in crashed_workers(timeline) { crashed.add(index) }
    }

    expect crashed == Set.of<Size>([0, 1, 2, 3])
  })
}

test "a worker that chaos adds can be crashed" {
  with_tool(() => {
    result = run_command("run --chaos 5 --seed 10 --crash 150=worker-3", input: many_events())
    expect result.exit_code == 0
    expect result.stdout.contains("tick 119  ! resize to 4 workers\n")
    expect result.stdout.contains("tick 150  ! crash of worker-3\n")
  })
}
