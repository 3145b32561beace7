// The report's sections, and the blank lines between them.
import server/scenarios { CommandResult, run_command, write_file }
import ../main { report_of, with_tool }

with scenarios

// Three sources and five customers. Two events are out of order, and one of those is late.
fn forty_events() -> Text {
  var times = List.filled_by(40, index => 4 * index)
  (times[16], times[33]) = (0, 42)
  List.filled_by(40, index => "s{index % 3} c{2 * index % 5} {times[index]}\n").join("")
}

const forty_results = """
  c0 0..60 3
  c2 0..60 4
  c4 0..60 3
  c1 0..60 3
  c3 0..60 3
  c0 60..120 3
  c2 60..120 2
  c4 60..120 3
  c1 60..120 3
  c3 60..120 3
  c0 120..180 2
  c2 120..180 2
  c4 120..180 2
  c1 120..180 1
  c3 120..180 2

  """

test "the results come before the summary" {
  summary = """
    undisturbed: 15 results counting 39 events (1 late), in 10 ticks
    disturbed:   15 results counting 39 events (1 late), in 10 ticks
    network:     92 packets sent, 0 lost, 0 repeated
    The published results are the same.

    """
  expect report_of("--max-delay 1 -q --results --workers 3", forty_events())
    == "{forty_results}\n{summary}"
}

test "a resize and a crash change only the summary" {
  options = "--max-delay 1 -q --results --resize 6=4 --crash 12=source-2"
  summary = """
    undisturbed: 15 results counting 39 events (1 late), in 12 ticks
    disturbed:   15 results counting 39 events (1 late), in 16 ticks
    network:     179 packets sent, 0 lost, 0 repeated
    The published results are the same.

    """
  with_tool(() => {
    write_file("events", forty_events())
    expect run_command("run events {options}")
      == CommandResult { exit_code: 0, stdout: "{forty_results}\n{summary}" }
  })
}

const seven_events =
  "web ada 100\ntill bo 104\nweb bo 161\nweb ada 175\nweb ada 99\n" + "till ada 290\nweb bo 300\n"

test "a paced run's figures are part of the summary" {
  stdout = """
    ada 60..120 1
    bo 60..120 1
    ada 120..180 1
    bo 120..180 1
    ada 240..300 1
    bo 300..360 1

    undisturbed: 6 results counting 6 events (1 late), in 47 ticks
    disturbed:   6 results counting 6 events (1 late), in 47 ticks
    network:     220 packets sent, 0 lost, 0 repeated
    cost:        376 worker-ticks (376 undisturbed)
    backlog:     at most 5 events (5 undisturbed)
    wait:        at most 41 ticks (41 undisturbed)
    The published results are the same.

    """
  with_tool(() => {
    write_file("events", seven_events)
    expect run_command("run events --max-delay 1 -q --results --pace 5 --workers 8")
      == CommandResult { exit_code: 0, stdout }
  })
}

test "the timeline comes before the results" {
  options = "--max-delay 1 --results --pace 5 --autoscale 1..8 --idle 3"
  expect report_of(options, seven_events) == """
    source-0 reads web
    source-1 reads till
    tick  0  start from the beginning, with 2 workers
    tick 20  checkpoint 1 begins
    tick 23  checkpoint 1 completes: 0 windows open, 4 closed, backlog 0
    tick 24  4 results published
    tick 41  checkpoint 2 begins
    tick 44  checkpoint 2 completes: 0 windows open, 2 closed, backlog 0
    tick 45  2 results published

    ada 60..120 1
    bo 60..120 1
    ada 120..180 1
    bo 120..180 1
    ada 240..300 1
    bo 300..360 1

    undisturbed: 6 results counting 6 events (1 late), in 47 ticks
    disturbed:   6 results counting 6 events (1 late), in 47 ticks
    network:     100 packets sent, 0 lost, 0 repeated
    cost:        94 worker-ticks (94 undisturbed)
    backlog:     at most 5 events (5 undisturbed)
    wait:        at most 20 ticks (20 undisturbed)
    The published results are the same.

    """
}
