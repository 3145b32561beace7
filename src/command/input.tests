// How the command reads its input, and prints the names in it.
import server/scenarios { CommandResult, run_command, write_file }
import ../main { refusal, report_of, with_tool }

with scenarios

test "the window and the lateness can be chosen" {
  with_tool(() => {
    result = run_command("run -q --results --window 10 --lateness 100", input: "s a 50\ns a 3\n")
    expect result.stdout.lines()[..2] == ["a 0..10 1", "a 50..60 1"]
  })
}

test "an empty input has no results" {
  with_tool(() => {
    result = run_command("run --results --chaos 3", input: "")
    expect result.exit_code == 0 and result.stdout.starts_with("undisturbed: 0 results")
  })
}

test "a file may have comments, blank lines, tabs and CR LF" {
  file = "# export\r\nweb ada 0\r\n\r\n\tweb  ada 12\r\nweb bo 9\r\napp bo 10\r\nweb ada 13\r\n"
    + "web bo 9\r\n  # note\r\napp ada 9"
  stdout = """
    source-0 reads web
    source-1 reads app
    tick 0  start from the beginning, with 2 workers
    tick 2  checkpoint 1 begins
    tick 5  checkpoint 1 completes: 0 windows open, 4 closed
    tick 6  4 results published

    ada 0..10 2
    bo 0..10 1
    ada 10..20 2
    bo 10..20 1

    undisturbed: 4 results counting 6 events (1 late), in 8 ticks
    disturbed:   4 results counting 6 events (1 late), in 8 ticks
    network:     42 packets sent, 0 lost, 0 repeated
    The published results are the same.

    """
  with_tool(() => {
    write_file("export", file)
    expect run_command("run export --max-delay 1 --results --window 10 --lateness 3")
      == CommandResult { exit_code: 0, stdout }
  })
}

test "a time after 4e18 is refused, and comments count in its line's number" {
  input = "# export\nweb ada 4000000000000000000\nweb ada 4000000000000000001\n"
  with_tool(() => {
    expect run_command("run -q", input: input)
      == refusal("line 3: the time has to be a whole number from 0 to 4e18")
  })
}

test "a lone CR doesn't end a line, and a last line needs no line end" {
  with_tool(() => {
    expect run_command("run", input: "a b 5\ra b 6\r")
      == refusal("line 1: expected SOURCE CUSTOMER TIME")
    output = run_command("run -q --results", input: "# c\ra b 5\r\na c 6\r\na d 7").stdout
    expect output.lines()[..3] == ["c 0..60 1", "d 0..60 1", ""]
  })
}

test "the byte order marks of joined files make no event and no source" {
  first = "\u{feff}# batch 1\nweb ada 5\nweb ada 100\n"
  input = "{first}\u{feff}# batch 2\n\u{feff}\u{feff}web ada 6\nweb bo 170\n"
  expect report_of("--max-delay 1 --results", input) == """
    source-0 reads web
    tick 0  start from the beginning, with 2 workers
    tick 2  checkpoint 1 begins
    tick 5  checkpoint 1 completes: 0 windows open, 3 closed
    tick 6  3 results published

    ada 0..60 1
    ada 60..120 1
    bo 120..180 1

    undisturbed: 3 results counting 3 events (1 late), in 8 ticks
    disturbed:   3 results counting 3 events (1 late), in 8 ticks
    network:     26 packets sent, 0 lost, 0 repeated
    The published results are the same.

    """
}

test "the second of two joined files doesn't hold back a paced run's results" {
  lines = List.filled_by(30, index => "web ada {20 * index}\n")
  input = "\u{feff}{lines[..15].join("")}\u{feff}{lines[15..].join("")}"
  expect report_of("--pace 1 --max-delay 1 -q", input) == """
    undisturbed: 10 results counting 30 events (0 late), in 587 ticks
    disturbed:   10 results counting 30 events (0 late), in 587 ticks
    network:     416 packets sent, 0 lost, 0 repeated
    cost:        1,174 worker-ticks (1,174 undisturbed)
    backlog:     at most 2 events (2 undisturbed)
    wait:        at most 43 ticks (43 undisturbed)
    The published results are the same.

    """
}

test "names that differ by an invisible character are printed differently" {
  input = "web ada 5\nweb ada\u{200b} 6\nweb \u{feff}ada 7\nweb a\u{ad}da 8\n"
    + "web\u{2060} ada\\u\{200b} 9\nweb café 9\n"
  expect report_of("--max-delay 1 --results", input) == """
    source-0 reads web
    source-1 reads web\\u\{2060}
    tick 0  start from the beginning, with 2 workers
    tick 2  checkpoint 1 begins
    tick 5  checkpoint 1 completes: 0 windows open, 6 closed
    tick 6  6 results published

    ada 0..60 1
    ada\\u\{200b} 0..60 1
    \\u\{feff}ada 0..60 1
    a\\u\{ad}da 0..60 1
    ada\\u\{5c}u\{200b} 0..60 1
    café 0..60 1

    undisturbed: 6 results counting 6 events (0 late), in 8 ticks
    disturbed:   6 results counting 6 events (0 late), in 8 ticks
    network:     42 packets sent, 0 lost, 0 repeated
    The published results are the same.

    """
}
