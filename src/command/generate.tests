// The command that makes up events.
import server/scenarios { CommandResult, run_command }
import ../main { with_tool }

with scenarios

test "generated events can be run, and depend on the seed" {
  with_tool(() => {
    made = run_command("generate --events 300 --sources 2").stdout
    expect made.lines().size == 300
    expect made != run_command("generate --events 300 --sources 2 --seed 2").stdout
    expect run_command("run --crash 30=source-1", input: made).exit_code == 0
  })
}

test "a seed always gives the same events" {
  stdout = """
    input-0 customer-1 0
    input-1 customer-2 0
    input-0 customer-1 0
    input-1 customer-0 0
    input-0 customer-1 0
    input-1 customer-2 0
    input-0 customer-1 0
    input-1 customer-2 1
    input-0 customer-0 0
    input-1 customer-2 0
    input-0 customer-2 0
    input-1 customer-1 0
    input-0 customer-0 0
    input-1 customer-1 0
    input-0 customer-2 1
    input-1 customer-0 0
    input-0 customer-1 0
    input-1 customer-1 2
    input-0 customer-1 0
    input-1 customer-2 1
    input-0 customer-0 0
    input-1 customer-0 1
    input-0 customer-1 0
    input-1 customer-0 0
    input-0 customer-0 0
    input-1 customer-2 2
    input-0 customer-0 5
    input-1 customer-1 3
    input-0 customer-1 4
    input-1 customer-0 2
    input-0 customer-2 0
    input-1 customer-0 1
    input-0 customer-0 2
    input-1 customer-1 6
    input-0 customer-2 6
    input-1 customer-2 0
    input-0 customer-0 0
    input-1 customer-0 6
    input-0 customer-1 3
    input-1 customer-1 0
    input-0 customer-2 1
    input-1 customer-2 7
    input-0 customer-1 0
    input-1 customer-0 6
    input-0 customer-0 7
    input-1 customer-0 6
    input-0 customer-1 5
    input-1 customer-2 1
    input-0 customer-2 8
    input-1 customer-1 7
    input-0 customer-0 4
    input-1 customer-0 9
    input-0 customer-1 6
    input-1 customer-0 9
    input-0 customer-1 4
    input-1 customer-1 0
    input-0 customer-0 3
    input-1 customer-2 8
    input-0 customer-1 10
    input-1 customer-0 11

    """
  with_tool(() => {
    expect run_command("generate --events 60 --sources 2 --customers 3 --seed 5")
      == CommandResult { exit_code: 0, stdout }
  })
}
