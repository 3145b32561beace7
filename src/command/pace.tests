// Runs with --pace, and their figures.
import server/scenarios { run_command }
import ../main { busy_hour, refusal, report_of, with_tool }
import ../windows { max_time }

with scenarios

test "a paced run lasts until its last event arrives" {
  with_tool(() => {
    lines =
      run_command("run -q --pace 10 --max-delay 1", input: "s a 500\ns a 1509\n").stdout.lines()
    expect lines[0] == "undisturbed: 2 results counting 2 events (0 late), in 107 ticks"
    expect lines[1] == "disturbed:   2 results counting 2 events (0 late), in 107 ticks"
  })
}

test "an input with an arrival after tick 10,000,000 is refused" {
  (pace, input, tick) = each(
    (2, "web ada 7\napp bo 9\napp bo 20000009\napp bo 12\n", 10_000_001),
    (1, "web ada 4000000000000000000\napp bo 0\n", max_time),
  )

  with_tool(() => {
    reason = "an event arrives at tick {tick}, and the limit is 10000000"
    expect run_command("run --pace {pace}", input: input)
      == refusal("--pace is too slow for this input: {reason}")
  })
}

test "a paced run reports its backlog, cost and wait" {
  options = "--pace 10 --max-delay 1 --results --checkpoint-every 10"
  input = "web ada 1025\napp ada 1019\nweb bo 1300\nweb bo 1003\n"
    + "app bo 1085\nweb ada 1295\napp ada 1410\n"
  expect report_of(options, input) == """
    source-0 reads web
    source-1 reads app
    tick  0  start from the beginning, with 2 workers
    tick 10  checkpoint 1 begins
    tick 13  checkpoint 1 completes: 3 windows open, 0 closed, backlog 0
    tick 23  checkpoint 2 begins
    tick 26  checkpoint 2 completes: 3 windows open, 0 closed, backlog 0
    tick 36  checkpoint 3 begins
    tick 39  checkpoint 3 completes: 4 windows open, 1 closed, backlog 1
    tick 40  1 result published
    tick 40  checkpoint 4 begins
    tick 43  checkpoint 4 completes: 0 windows open, 5 closed, backlog 0
    tick 44  5 results published

    ada 960..1020 1
    ada 1020..1080 1
    bo 1080..1140 1
    ada 1260..1320 1
    bo 1260..1320 1
    ada 1380..1440 1

    undisturbed: 6 results counting 6 events (1 late), in 46 ticks
    disturbed:   6 results counting 6 events (1 late), in 46 ticks
    network:     116 packets sent, 0 lost, 0 repeated
    cost:        92 worker-ticks (92 undisturbed)
    backlog:     at most 3 events (3 undisturbed)
    wait:        at most 40 ticks (40 undisturbed)
    The published results are the same.

    """
}

test "events keep arriving through a crash and a rewind" {
  options = "--pace 1 --max-delay 1 --workers 1 --window 200 --checkpoint-every 60"
    + " --crash 150=source-1"
  expect report_of(options, busy_hour()) == """
    source-0 reads a
    source-1 reads b
    tick   0  start from the beginning, with 1 worker
    tick  60  checkpoint 1 begins
    tick  64  checkpoint 1 completes: 2 windows open, 0 closed, backlog 0
    tick 124  checkpoint 2 begins
    tick 150  ! crash of source-1
    tick 161  back to checkpoint 1: inputs rewind to [2, 2], windows are dealt [2]
    tick 221  checkpoint 2 begins
    tick 264  checkpoint 2 completes: 6 windows open, 0 closed, backlog 207
    tick 324  checkpoint 3 begins
    tick 327  checkpoint 3 completes: 4 windows open, 6 closed, backlog 0
    tick 328  6 results published
    tick 387  checkpoint 4 begins
    tick 390  checkpoint 4 completes: 6 windows open, 0 closed, backlog 0
    tick 450  checkpoint 5 begins
    tick 453  checkpoint 5 completes: 2 windows open, 6 closed, backlog 0
    tick 454  6 results published
    tick 513  checkpoint 6 begins
    tick 516  checkpoint 6 completes: 4 windows open, 0 closed, backlog 0
    tick 576  checkpoint 7 begins
    tick 579  checkpoint 7 completes: 5 windows open, 0 closed, backlog 0
    tick 639  checkpoint 8 begins
    tick 642  checkpoint 8 completes: 2 windows open, 6 closed, backlog 0
    tick 643  6 results published
    tick 702  checkpoint 9 begins
    tick 705  checkpoint 9 completes: 4 windows open, 0 closed, backlog 0
    tick 761  checkpoint 10 begins
    tick 764  checkpoint 10 completes: 0 windows open, 5 closed, backlog 0
    tick 765  5 results published

    undisturbed: 23 results counting 636 events (0 late), in 767 ticks
    disturbed:   23 results counting 636 events (0 late), in 767 ticks
    network:     451 packets sent, 0 lost, 0 repeated
    cost:        767 worker-ticks (767 undisturbed)
    backlog:     at most 607 events (602 undisturbed)
    wait:        at most 128 ticks (117 undisturbed)
    The published results are the same.

    """
}

test "windows that stay open over several checkpoints outlast a resize and a crash" {
  options = "--pace 1 --max-delay 1 --workers 1 --window 100 --checkpoint-every 15 --resize 62=3"
    + " --crash 100=coordinator"
  var input = ""
  for customer in 0..48 { input.add("web c{customer} 0\n") }
  for step in 1..=13 { input.add("web c{7 * step % 50} {10 * step}\n") }
  expect report_of(options, input) == """
    source-0 reads web
    tick   0  start from the beginning, with 1 worker
    tick  15  checkpoint 1 begins
    tick  18  checkpoint 1 completes: 48 windows open, 0 closed, backlog 0
    tick  33  checkpoint 2 begins
    tick  36  checkpoint 2 completes: 48 windows open, 0 closed, backlog 0
    tick  51  checkpoint 3 begins
    tick  54  checkpoint 3 completes: 48 windows open, 0 closed, backlog 0
    tick  62  ! resize to 3 workers
    tick  62  back to checkpoint 3: inputs rewind to [53], windows are dealt [16, 16, 16]
    tick  77  checkpoint 4 begins
    tick  80  checkpoint 4 completes: 49 windows open, 0 closed, backlog 1
    tick  95  checkpoint 5 begins
    tick  98  checkpoint 5 completes: 49 windows open, 0 closed, backlog 0
    tick 100  ! crash of coordinator
    tick 110  back to checkpoint 5: inputs rewind to [57], windows are dealt [17, 16, 16]
    tick 125  checkpoint 6 begins
    tick 128  checkpoint 6 completes: 3 windows open, 49 closed, backlog 0
    tick 129  49 results published
    tick 131  checkpoint 7 begins
    tick 134  checkpoint 7 completes: 0 windows open, 4 closed, backlog 0
    tick 135  4 results published

    undisturbed: 53 results counting 61 events (0 late), in 137 ticks
    disturbed:   53 results counting 61 events (0 late), in 137 ticks
    network:     161 packets sent, 0 lost, 0 repeated
    cost:        287 worker-ticks (137 undisturbed)
    backlog:     at most 49 events (49 undisturbed)
    wait:        at most 29 ticks (27 undisturbed)
    The published results are the same.

    """
}

test "with nothing to measure, each figure is 0" {
  options = "-q --pace 4000000000000000000 --autoscale 1000..1000"
  expect report_of(options, "") == """
    undisturbed: 0 results counting 0 events (0 late), in 0 ticks
    disturbed:   0 results counting 0 events (0 late), in 0 ticks
    network:     0 packets sent, 0 lost, 0 repeated
    cost:        0 worker-ticks (0 undisturbed)
    backlog:     at most 0 events (0 undisturbed)
    wait:        at most 0 ticks (0 undisturbed)
    The published results are the same.

    """
}
