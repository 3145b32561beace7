// Runs with --autoscale.
import server/scenarios { run_command }
import ../main { busy_hour, refusal, report_of, with_tool, wrong_option }

with scenarios

test "autoscaling grows for a busy hour, and shrinks after it" {
  options = "--pace 1 --autoscale 1..4 --max-delay 1 --workers 1 --window 200 --checkpoint-every 60"
  expect report_of(options, busy_hour()) == """
    source-0 reads a
    source-1 reads b
    tick   0  start from the beginning, with 1 worker
    tick  60  checkpoint 1 begins
    tick  64  checkpoint 1 completes: 2 windows open, 0 closed, backlog 0
    tick 124  checkpoint 2 begins
    tick 167  checkpoint 2 completes: 6 windows open, 0 closed, backlog 341
    tick 168  autoscale to 4 workers
    tick 168  back to checkpoint 2: inputs rewind to [133, 132], windows are dealt [2, 2, 1, 1]
    tick 228  checkpoint 3 begins
    tick 231  checkpoint 3 completes: 8 windows open, 0 closed, backlog 0
    tick 291  checkpoint 4 begins
    tick 294  checkpoint 4 completes: 3 windows open, 6 closed, backlog 0
    tick 295  6 results published
    tick 354  checkpoint 5 begins
    tick 357  checkpoint 5 completes: 5 windows open, 0 closed, backlog 0
    tick 417  checkpoint 6 begins
    tick 420  checkpoint 6 completes: 7 windows open, 0 closed, backlog 1
    tick 480  checkpoint 7 begins
    tick 484  checkpoint 7 completes: 3 windows open, 6 closed, backlog 0
    tick 485  autoscale to 1 worker
    tick 485  6 results published
    tick 485  back to checkpoint 7: inputs rewind to [311, 311], windows are dealt [3]
    tick 545  checkpoint 8 begins
    tick 548  checkpoint 8 completes: 5 windows open, 0 closed, backlog 0
    tick 608  checkpoint 9 begins
    tick 611  checkpoint 9 completes: 7 windows open, 0 closed, backlog 0
    tick 671  checkpoint 10 begins
    tick 674  checkpoint 10 completes: 3 windows open, 6 closed, backlog 0
    tick 675  6 results published
    tick 734  checkpoint 11 begins
    tick 737  checkpoint 11 completes: 4 windows open, 0 closed, backlog 0
    tick 761  checkpoint 12 begins
    tick 764  checkpoint 12 completes: 0 windows open, 5 closed, backlog 0
    tick 765  5 results published

    undisturbed: 23 results counting 636 events (0 late), in 767 ticks
    disturbed:   23 results counting 636 events (0 late), in 767 ticks
    network:     664 packets sent, 0 lost, 0 repeated
    cost:        1,718 worker-ticks (767 undisturbed)
    backlog:     at most 602 events (602 undisturbed)
    wait:        at most 95 ticks (117 undisturbed)
    The published results are the same.

    """
}

test "a resize counts as a need, and a crash may name a worker below MAX" {
  var input = ""
  for index in 0..14 {
    input.add("web {if index % 3 == 0 { "bo" } else { "ada" }} {40 * index}\n")
  }

  options = "--pace 1 --autoscale 2..6 --max-delay 1 --workers 1 --window 200"
    + " --checkpoint-every 100 --resize 105=4 --crash 300=worker-5 --crash 315=coordinator"
    + " --results"
  expect report_of(options, input) == """
    source-0 reads web
    tick   0  start from the beginning, with 1 worker
    tick 100  checkpoint 1 begins
    tick 103  checkpoint 1 completes: 2 windows open, 0 closed, backlog 0
    tick 104  autoscale to 2 workers
    tick 104  back to checkpoint 1: inputs rewind to [3], windows are dealt [1, 1]
    tick 105  ! resize to 4 workers
    tick 105  back to checkpoint 1: inputs rewind to [3], windows are dealt [1, 1, 0, 0]
    tick 205  checkpoint 2 begins
    tick 208  checkpoint 2 completes: 3 windows open, 0 closed, backlog 0
    tick 300  ! worker-5 can't crash, since it isn't running
    tick 308  checkpoint 3 begins
    tick 311  checkpoint 3 completes: 2 windows open, 2 closed, backlog 0
    tick 312  2 results published
    tick 315  ! crash of coordinator
    tick 325  back to checkpoint 3: inputs rewind to [8], windows are dealt [1, 1, 0, 0]
    tick 425  checkpoint 4 begins
    tick 428  checkpoint 4 completes: 3 windows open, 0 closed, backlog 0
    tick 429  autoscale to 2 workers
    tick 429  back to checkpoint 4: inputs rewind to [11], windows are dealt [1, 2]
    tick 521  checkpoint 5 begins
    tick 524  checkpoint 5 completes: 0 windows open, 4 closed, backlog 0
    tick 525  4 results published

    bo 0..200 2
    ada 0..200 3
    bo 200..400 2
    ada 200..400 3
    bo 400..600 1
    ada 400..600 3

    undisturbed: 6 results counting 14 events (0 late), in 527 ticks
    disturbed:   6 results counting 14 events (0 late), in 527 ticks
    network:     162 packets sent, 0 lost, 0 repeated
    cost:        1,598 worker-ticks (527 undisturbed)
    backlog:     at most 3 events (3 undisturbed)
    wait:        at most 125 ticks (116 undisturbed)
    worker-5 wasn't running for its crash at tick 300
    The published results are the same.

    """
}

test "a wrong --autoscale is refused before the input is read" {
  with_tool(() => {
    expect run_command("run --autoscale 1..4", input: "not an event\n")
      == wrong_option("--autoscale needs --pace")
    for range in ["3..2", "0..2", "-1..2", "1..1001", "1..99999999999999999999", "4", "few"] {
      expect run_command("run --pace 1 --autoscale {range}", input: "not an event\n")
        == wrong_option("--autoscale must be MIN..MAX, with 1 <= MIN <= MAX <= 1000")
    }
  })
}

test "--crash takes the workers below MAX, and those that the run starts with" {
  (workers, most) = each((2, 6), (9, 9))
  with_tool(() => {
    command = "run events --pace 1 --autoscale 1..6 --workers {workers}"
    expect run_command("{command} --crash 5=worker-{most - 1}").exit_code == 0
    expect run_command("{command} --crash 5=worker-{most}")
      == refusal("--crash names worker-{most}, which this run doesn't have")
  })
}
