// The faults that the command can be asked for: a bad network, crashes, resizes and chaos.
import random
import server/scenarios { run_command }
import ../main { many_events, most_workers, refusal, with_tool }
import ../protocol { Node }

with scenarios

test "a disturbed run publishes each window's count" {
  with_tool(() => {
    result = run_command("run events -q --results --crash 4=worker-1 --resize 20=3 --loss 20")
    lines = result.stdout.lines()
    expect result.exit_code == 0
    expect lines[..4] == ["ada 0..60 3", "ada 60..120 1", "bo 60..120 2", ""]
    expect lines[5].starts_with("disturbed:   3 results counting 6 events (1 late)")
    expect lines[7..] == ["The published results are the same."]
  })
}

// Returns how many packets a run says were sent, lost and repeated.
fn traffic_with(options: Str) -> (Int, Int, Int) {
  output = run_command("run -q {options}", input: many_events()).stdout.replace(",", "")
  numbers = output.lines()[2].words().filter_map(word => word.to_int())
  (numbers[0], numbers[1], numbers[2])
}

test "--loss loses that share of the packets, and --repeats repeats it" {
  with_tool(() => {
    (sent, lost, repeated) = traffic_with("--loss 30")
    expect 25 <= lost * 100 / sent < 35 and repeated == 0

    (carried, dropped, doubled) = traffic_with("--repeats 60")
    expect 55 <= doubled * 100 / carried < 65 and dropped == 0
  })
}

test "the timeline shows a crash and its recovery" {
  with_tool(() => {
    output = run_command("run events --crash 2=coordinator").stdout
    expect output.contains("tick  2  ! crash of coordinator\ntick 12  start from the beginning")
  })
}

test "--resize deals the open windows to the new number of workers" {
  with_tool(() => {
    output = run_command("run --workers 3 --resize 100=4", input: many_events()).stdout
    expect output.contains("start from the beginning, with 3 workers\n")
    expect output.contains("tick 100  ! resize to 4 workers\ntick 100  back to checkpoint 1: ")

    // The 12 customers are shared evenly.
    expect output.contains("windows are dealt [3, 3, 3, 3]\n")
  })
}

test "a crash that couldn't happen is reported without the timeline too" {
  with_tool(() => {
    result = run_command("run events -q --crash 1=worker-2 --resize 5=3")
    expect result.exit_code == 0
    expect result.stdout.lines()[3..]
      == ["worker-2 wasn't running for its crash at tick 1", "The published results are the same."]
  })
}

test "each disturbance either happens, or is reported even with --quiet" (seed: u32) {
  with_tool(() => {
    var rng = random.new(seed)
    var options = "--workers 3", ticks = List<Int>()
    for step in 1..=6 {
      tick = step * step + rng.below(3)
      ticks.push(tick)
      options.add(match rng.below(4) {
        0 => " --resize {tick}={rng.between(1, 3)}"
        1 => " --crash {tick}=publisher"
        else => " --crash {tick}=worker-{rng.below(3)}"
      })
    }

    timeline = run_command("run events {options}").stdout
    quiet = run_command("run events -q {options}").stdout
    for tick in ticks {
      happened =
        timeline.contains(" {tick}  ! crash of") or timeline.contains(" {tick}  ! resize to")
      expect happened != quiet.contains(" at tick {tick}\n")
    }
  })
}

test "--crash takes just the workers that the run is given" (seed: u32) {
  with_tool(() => {
    var rng = random.new(seed)
    workers = rng.between(1, 4)
    var command = "run events --workers {workers} --chaos {rng.below(9)} --seed {seed}"
    for _ in 0..rng.below(3) { command.add(" --resize {rng.below(40)}={rng.between(1, 6)}") }

    most = max(workers, most_workers(run_command(command).stdout))
    expect run_command("{command} --crash 5=worker-{most - 1}").exit_code == 0
    expect run_command("{command} --crash 5=worker-{most}")
      == refusal("--crash names worker-{most}, which this run doesn't have")
  })
}

test "chaos shows in the timeline" {
  with_tool(() => {
    result = run_command("run events --chaos 4")
    expect result.exit_code == 0 and result.stdout.count("  ! ") == 4
  })
}

test "chaos crashes one of the workers that --resize has left" {
  with_tool(() => {
    output = run_command("run --workers 8 --resize 0=1 --chaos 4 --seed 2", input: many_events())
    expect output.stdout.contains("tick  13  ! crash of worker-0\n")
  })
}

// The workers that a timeline tries to crash, each with how many workers there were then.
fn crashed_workers(timeline: Str) -> List<(Size, Int)> {
  var workers = 0, crashed = List<(Size, Int)>()
  for line in timeline.lines() {
    match line.words().list() {
      ["tick", _, "start", _, _, _, "with", count, _]
        | ["tick", _, "!", "resize", "to", count, _] =>
          workers = count.to_int() else panic("it's a number")
      ["tick", _, "!", "crash", "of", name] | ["tick", _, "!", name, "can't", ..] => if Node.read(
        name
      ) is some(:worker(index)) {
        crashed.push((index, workers))
      }
      else => {}
    }
  }

  crashed
}

test "chaos chooses only among the workers of the moment" (seed: u32) {
  with_tool(() => {
    var rng = random.new(seed)
    var options = "--resize 0={rng.between(1, 9)} --workers {rng.between(1, 9)}"
    for _ in 0..rng.below(4) { options.add(" --resize {rng.below(8)}={rng.between(1, 9)}") }

    timeline = run_command("run events {options} --chaos 12 --seed {seed}").stdout
    expect crashed_workers(timeline).all(((index, workers)) => index < workers)
  })
}

test "chaos may crash any worker that --resize has added" {
  with_tool(() => {
    var crashed = Set<Size>()
    for seed in 0..60 {
      timeline = run_command("run events --workers 1 --resize 0=4 --chaos 1 --seed {seed}").stdout
      for (index, _) in crashed_workers(timeline) { crashed.add(index) }
    }

    expect crashed == Set.of<Size>([0, 1, 2, 3])
  })
}

test "a worker that chaos adds can be crashed" {
  with_tool(() => {
    result = run_command("run --chaos 5 --seed 10 --crash 150=worker-3", input: many_events())
    expect result.exit_code == 0
    expect result.stdout.contains("tick 119  ! resize to 4 workers\n")
    expect result.stdout.contains("tick 150  ! crash of worker-3\n")
  })
}
