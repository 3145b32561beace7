// Runs with --idle, in which quiet sources follow the clock.
import server/scenarios { run_command }
import ../main { report_of, with_tool, wrong_option }

with scenarios

test "--idle without --pace is refused before the input is read" {
  input = each("web ada 5\n", "not an event\n")
  with_tool(() => {
    expect run_command("run --idle 30", input: input) == wrong_option("--idle needs --pace")
  })
}

// The till has events only at times 0 and `back_at`. The web has one at every `step` up to `end`.
fn quiet_till(back_at: Size, step: Size, end: Size) -> Text {
  web = List.filled_by(end / step + 1, index => "web ada {step * index}\n").join("")
  "till bo 0\n{web}till bo {back_at}\n"
}

test "with --idle, a quiet source doesn't hold back the results" {
  options = "--pace 1 --max-delay 1 --checkpoint-every 70 --results --idle 30"
  input = quiet_till(back_at: 290, step: 20, end: 300)
  expect report_of(options, input) == """
    source-0 reads till
    source-1 reads web
    tick   0  start from the beginning, with 2 workers
    tick  70  checkpoint 1 begins
    tick  74  checkpoint 1 completes: 3 windows open, 0 closed, backlog 0
    tick 144  checkpoint 2 begins
    tick 147  checkpoint 2 completes: 1 window open, 3 closed, backlog 0
    tick 148  3 results published
    tick 217  checkpoint 3 begins
    tick 220  checkpoint 3 completes: 1 window open, 1 closed, backlog 1
    tick 221  1 result published
    tick 290  checkpoint 4 begins
    tick 294  checkpoint 4 completes: 2 windows open, 1 closed, backlog 0
    tick 295  1 result published
    tick 301  checkpoint 5 begins
    tick 304  checkpoint 5 completes: 0 windows open, 3 closed, backlog 0
    tick 305  3 results published

    bo 0..60 1
    ada 0..60 3
    ada 60..120 3
    ada 120..180 3
    ada 180..240 3
    bo 240..300 1
    ada 240..300 3
    ada 300..360 1

    undisturbed: 8 results counting 18 events (0 late), in 307 ticks
    disturbed:   8 results counting 18 events (0 late), in 307 ticks
    network:     184 packets sent, 0 lost, 0 repeated
    cost:        614 worker-ticks (614 undisturbed)
    backlog:     at most 5 events (5 undisturbed)
    wait:        at most 88 ticks (88 undisturbed)
    The published results are the same.

    """
}

test "a source that last read at tick 50 is quiet from tick 90 with --idle 40" {
  options = "--pace 1 --max-delay 1 --checkpoint-every 1 -q --results --idle 40"
  input = "till bo 0\ntill bo 50\ntill bo 200\n"
  expect report_of(options, input) == """
    bo 0..60 2
    bo 180..240 1

    undisturbed: 2 results counting 3 events (0 late), in 205 ticks
    disturbed:   2 results counting 3 events (0 late), in 205 ticks
    network:     626 packets sent, 0 lost, 0 repeated
    cost:        410 worker-ticks (410 undisturbed)
    backlog:     at most 1 event (1 undisturbed)
    wait:        at most 35 ticks (35 undisturbed)
    The published results are the same.

    """
}

test "a source that last read at tick 50 is quiet from tick 91 with --idle 41" {
  options = "--pace 1 --max-delay 1 --checkpoint-every 1 -q --results --idle 41"
  input = "till bo 0\ntill bo 50\ntill bo 200\n"
  expect report_of(options, input) == """
    bo 0..60 2
    bo 180..240 1

    undisturbed: 2 results counting 3 events (0 late), in 207 ticks
    disturbed:   2 results counting 3 events (0 late), in 207 ticks
    network:     632 packets sent, 0 lost, 0 repeated
    cost:        414 worker-ticks (414 undisturbed)
    backlog:     at most 1 event (1 undisturbed)
    wait:        at most 36 ticks (36 undisturbed)
    The published results are the same.

    """
}

test "the clock keeps the origin and the pace, and --lateness still applies" {
  options = "--pace 5 --max-delay 1 --checkpoint-every 1 -q --results --lateness 30 --idle 2"
  input = "till bo 6000\ntill ada 6085\ntill bo 6055\ntill ada 6400\ntill bo 6100\n"
  expect report_of(options, input) == """
    bo 6000..6060 2
    ada 6060..6120 1
    ada 6360..6420 1

    undisturbed: 3 results counting 4 events (1 late), in 85 ticks
    disturbed:   3 results counting 4 events (1 late), in 85 ticks
    network:     284 packets sent, 0 lost, 0 repeated
    cost:        170 worker-ticks (170 undisturbed)
    backlog:     at most 2 events (2 undisturbed)
    wait:        at most 11 ticks (11 undisturbed)
    The published results are the same.

    """
}

test "a source follows the clock before its first event, and with autoscaling" {
  options = "--pace 1 --max-delay 1 -q --results --window 100 --idle 5 --autoscale 1..3"
  input = "web ada 1000\nweb cy 1040\nweb ada 1150\ntill bo 4000\n"
  expect report_of(options, input) == """
    ada 1000..1100 1
    cy 1000..1100 1
    ada 1100..1200 1
    bo 4000..4100 1

    undisturbed: 4 results counting 4 events (0 late), in 3,007 ticks
    disturbed:   4 results counting 4 events (0 late), in 3,007 ticks
    network:     2,034 packets sent, 0 lost, 0 repeated
    cost:        3,330 worker-ticks (6,014 undisturbed)
    backlog:     at most 1 event (1 undisturbed)
    wait:        at most 31 ticks (31 undisturbed)
    The published results are the same.

    """
}

test "a source that's backed up doesn't follow the clock past an event that's waiting" {
  options = "--pace 1 --max-delay 1 --workers 1 --window 10 --lateness 0 --idle 1 -q --results"
  input = "till bo 0\n".repeat(300) + "till ada 5\ntill bo 200\n"
  expect report_of(options, input) == """
    bo 0..10 300
    ada 0..10 1
    bo 200..210 1

    undisturbed: 3 results counting 302 events (0 late), in 207 ticks
    disturbed:   3 results counting 302 events (0 late), in 207 ticks
    network:     147 packets sent, 0 lost, 0 repeated
    cost:        207 worker-ticks (207 undisturbed)
    backlog:     at most 301 events (301 undisturbed)
    wait:        at most 69 ticks (69 undisturbed)
    The published results are the same.

    """
}

test "resizes that come more often than --idle don't keep a source from being quiet" {
  resizes = List.filled_by(7, index => "--resize {80 * (index + 1)}={3 - index % 2}").join(" ")
  options = "--pace 1 --max-delay 1 -q --idle 100 {resizes}"
  input = quiet_till(back_at: 600, step: 30, end: 600)
  expect report_of(options, input) == """
    undisturbed: 13 results counting 23 events (0 late), in 607 ticks
    disturbed:   13 results counting 23 events (0 late), in 607 ticks
    network:     769 packets sent, 0 lost, 0 repeated
    cost:        1,501 worker-ticks (1,214 undisturbed)
    backlog:     at most 2 events (2 undisturbed)
    wait:        at most 65 ticks (56 undisturbed)
    The published results are the same.

    """
}

test "other nodes' crashes don't put off a source's being quiet" {
  crashes = "--crash 60=worker-1 --crash 150=coordinator"
  options = "--pace 1 --max-delay 1 --checkpoint-every 40 --idle 100 {crashes}"
  input = quiet_till(back_at: 300, step: 30, end: 300)
  expect report_of(options, input) == """
    source-0 reads till
    source-1 reads web
    tick   0  start from the beginning, with 2 workers
    tick  40  checkpoint 1 begins
    tick  43  checkpoint 1 completes: 2 windows open, 0 closed, backlog 0
    tick  60  ! crash of worker-1
    tick  71  back to checkpoint 1: inputs rewind to [1, 2], windows are dealt [1, 1]
    tick 111  checkpoint 2 begins
    tick 114  checkpoint 2 completes: 1 window open, 2 closed, backlog 0
    tick 115  2 results published
    tick 150  ! crash of coordinator
    tick 160  back to checkpoint 2: inputs rewind to [1, 4], windows are dealt [0, 1]
    tick 200  checkpoint 3 begins
    tick 203  checkpoint 3 completes: 2 windows open, 1 closed, backlog 0
    tick 204  1 result published
    tick 243  checkpoint 4 begins
    tick 246  checkpoint 4 completes: 2 windows open, 1 closed, backlog 0
    tick 247  1 result published
    tick 286  checkpoint 5 begins
    tick 289  checkpoint 5 completes: 1 window open, 1 closed, backlog 0
    tick 290  1 result published
    tick 301  checkpoint 6 begins
    tick 304  checkpoint 6 completes: 0 windows open, 3 closed, backlog 0
    tick 305  3 results published

    undisturbed: 8 results counting 13 events (0 late), in 308 ticks
    disturbed:   8 results counting 13 events (0 late), in 307 ticks
    network:     227 packets sent, 0 lost, 0 repeated
    cost:        614 worker-ticks (616 undisturbed)
    backlog:     at most 3 events (3 undisturbed)
    wait:        at most 84 ticks (70 undisturbed)
    The published results are the same.

    """
}

test "after its own crash, a source waits to be quiet again" {
  options = "--pace 1 --max-delay 1 --checkpoint-every 50 --results --idle 30"
    + " --crash 115=source-0 --resize 200=3"
  input = quiet_till(back_at: 290, step: 20, end: 300)
  expect report_of(options, input) == """
    source-0 reads till
    source-1 reads web
    tick   0  start from the beginning, with 2 workers
    tick  50  checkpoint 1 begins
    tick  53  checkpoint 1 completes: 2 windows open, 0 closed, backlog 0
    tick 103  checkpoint 2 begins
    tick 106  checkpoint 2 completes: 1 window open, 2 closed, backlog 0
    tick 107  2 results published
    tick 115  ! crash of source-0
    tick 127  back to checkpoint 2: inputs rewind to [1, 6], windows are dealt [0, 1]
    tick 177  checkpoint 3 begins
    tick 180  checkpoint 3 completes: 1 window open, 1 closed, backlog 1
    tick 181  1 result published
    tick 200  ! resize to 3 workers
    tick 200  back to checkpoint 3: inputs rewind to [1, 9], windows are dealt [0, 1, 0]
    tick 250  checkpoint 4 begins
    tick 254  checkpoint 4 completes: 2 windows open, 1 closed, backlog 0
    tick 255  1 result published
    tick 301  checkpoint 5 begins
    tick 304  checkpoint 5 completes: 0 windows open, 4 closed, backlog 0
    tick 305  4 results published

    bo 0..60 1
    ada 0..60 3
    ada 60..120 3
    ada 120..180 3
    ada 180..240 3
    bo 240..300 1
    ada 240..300 3
    ada 300..360 1

    undisturbed: 8 results counting 18 events (0 late), in 307 ticks
    disturbed:   8 results counting 18 events (0 late), in 307 ticks
    network:     235 packets sent, 0 lost, 0 repeated
    cost:        721 worker-ticks (614 undisturbed)
    backlog:     at most 4 events (4 undisturbed)
    wait:        at most 75 ticks (47 undisturbed)
    The published results are the same.

    """
}

test "a source's own crash begins its lull afresh" {
  options = "--pace 1 --max-delay 1 -q --checkpoint-every 40 --idle 100 --crash 60=source-0"
  input = quiet_till(back_at: 300, step: 30, end: 300)
  expect report_of(options, input) == """
    undisturbed: 8 results counting 13 events (0 late), in 308 ticks
    disturbed:   8 results counting 13 events (0 late), in 307 ticks
    network:     221 packets sent, 0 lost, 0 repeated
    cost:        614 worker-ticks (616 undisturbed)
    backlog:     at most 3 events (3 undisturbed)
    wait:        at most 141 ticks (70 undisturbed)
    The published results are the same.

    """
}
