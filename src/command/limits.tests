// The limits on the command's numbers, and how the help and the refusals give them.
import server/scenarios { CommandResult, run_command }
import ../main { events, many_events, most_workers, report_of, with_tool, wrong_option }

with scenarios

const four_events = "web ada 5\napp ada 59\nweb bo 75\nweb bo 3\n"

// Each option ends where its number goes. The run never reaches the resize.
table Limit | option: Str        | low: Int | high: Int  | needs: Str = "" {
  workers   | "--workers "       | 1        | 1000
  resize    | "--resize 900000=" | 1        | 1000
  chaos     | "--chaos "         | 0        | 100_000
  max_delay | "--max-delay "     | 1        | 1000
  pace      | "--pace "          | 1        | 4_000_000_000_000_000_000
  idle      | "--idle "          | 1        | 10_000_000 | "--pace 1"
}

fn Limit.command(self, number: Str) -> Text { "run {@needs} {@option}{number}" }

fn Limit.refusal(self) -> CommandResult {
  wrong_option("{@option.cut(' ').0} must be {@low} to {@high}")
}

test "a number is taken if it's within its limits, and else refused before the input is read" (
  limit: Limit,
  drawn: Int,
) {
  (low, high) = (limit.low, limit.high)
  with_tool(() => {
    for number in [drawn, drawn.floor_mod(2 * high), low - 1, low, high, high + 1] {
      command = limit.command("{number}")
      if low <= number <= high {
        expect run_command(command, input: "").exit_code == 0
      } else {
        expect run_command(command, input: "not an event\n") == limit.refusal()
      }
    }
  })
}

test "a number at either limit can run a job" {
  limit = each(Limit.all)
  number = each(limit.low, limit.high)
  with_tool(() => {
    expect run_command(limit.command("{number}"), input: events).exit_code == 0
  })
}

test "a number outside its limits, or too long for 64 bits, is refused whatever the input" {
  limit = each(Limit.all)
  with_tool(() => {
    for number in ["-1", "{limit.low - 1}", "{limit.high + 1}", "99999999999999999999"] {
      for input in [four_events, "not an event\n"] {
        expect run_command(limit.command(number), input: input) == limit.refusal()
      }
    }
  })
}

test "a number just above its limit is refused" {
  (options, message) = each(
    ("--workers 1001", "--workers must be 1 to 1000"),
    ("--resize 2=3 --resize 900000=1001", "--resize must be 1 to 1000"),
    ("--chaos 100001", "--chaos must be 0 to 100000"),
    ("--max-delay 1001", "--max-delay must be 1 to 1000"),
  )

  with_tool(
    () => for input in [four_events, "not an event\n"] {
      expect run_command("run -q {options}", input: input) == wrong_option(message)
    }
  )
}

test "a refusal gives the range, however many digits the number has" (limit: Limit, more: u8) {
  with_tool(
    () => for sign in ["", "-"] {
      for option in [limit.option, limit.option.replace(" ", "=")] {
        number = "{sign}{"9".repeat(max("{limit.high}".size, 6) + Int(more))}"
        expect run_command("run --seed 2 {limit.needs} {option}{number} -q events")
          == limit.refusal()
      }
    }
  )
}

test "an option's other mistakes aren't blamed on its limits" {
  (option, message) = each(
    ("--workers many", "--workers has to be an integer"),
    ("--resize -1=3", "--resize must be at least 0, and not too large"),
    ("--resize 99999999999999999999=3", "--resize is out of range"),
    ("--seed 99999999999999999999", "--seed is out of range"),
  )

  with_tool(() => {
    expect run_command("run events {option}") == wrong_option(message)
  })
}

test "the help gives each limit" {
  limit = each(Limit.all)
  with_tool(() => {
    lines = run_command("run --help").stdout.lines().map(line => "{line.trim()}")
    expect lines.any(line => {
      line.starts_with(limit.option.cut(' ').0) and line.contains("({limit.low} to {limit.high})")
    })
  })
}

test "the help gives the other rules of --pace, --autoscale and --idle" {
  with_tool(() => {
    help = run_command("run --help").stdout
    expect help.contains("no arrival after tick 10000000 (1 to ")
    expect help.contains("--autoscale MIN..MAX") and help.contains("(1 <= MIN <= MAX <= 1000)")
    expect help.contains("--idle TICKS") and help.contains("needs --pace (1 to ")
  })
}

test "every option can be at its limit" {
  options = "--workers 1000 --resize 5=1000 --chaos 100000 --max-delay 1000"
  expect report_of("-q {options}", "") == """
    undisturbed: 0 results counting 0 events (0 late), in 0 ticks
    disturbed:   0 results counting 0 events (0 late), in 0 ticks
    network:     0 packets sent, 0 lost, 0 repeated
    the run ended before the resize to 1,000 workers at tick 5
    The published results are the same.

    """
}

test "a run can have 1,000 workers" {
  expect report_of("-q --results --workers 1000", four_events) == """
    ada 0..60 2
    bo 60..120 1

    undisturbed: 2 results counting 3 events (1 late), in 8 ticks
    disturbed:   2 results counting 3 events (1 late), in 18 ticks
    network:     12,018 packets sent, 0 lost, 0 repeated
    The published results are the same.

    """
}

test "chaos doesn't resize past 1,000 workers" {
  with_tool(() => {
    result = run_command("run --workers 1000 --chaos 10000", input: many_events())
    expect result.exit_code == 0 and most_workers(result.stdout.replace(",", "")) == 1000
  })
}

test "the longest pause between checkpoints doesn't hold up the end" {
  with_tool(() => {
    expect run_command("run events --checkpoint-every 4294967295 --resize 1=3").exit_code == 0
  })
}
