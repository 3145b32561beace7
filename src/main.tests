// These tests run the real main on a simulated machine.
import server/scenarios { CommandResult, run_command, start_command }

// The last line is late, since web had already passed 60 by more than the lateness.
const events = "web ada 5\napp ada 59\nweb bo 65\nweb ada 58\napp bo 61\nweb ada 70\nweb bo 3\n"

fn with_tool(scene: fn()) {
  scenarios.run(main, autostart: false, files: [("events", events)], scene)
}

fn refusal(message: Str) -> CommandResult {
  CommandResult { exit_code: 2, stderr: "restream: {message}\n" }
}

test "a disturbed run publishes each window's count" with scenarios {
  with_tool(() => {
    result = run_command("run events -q --results --crash 4=worker-1 --resize 20=3 --loss 20")
    lines = result.stdout.lines()
    expect result.exit_code == 0
    expect lines[..4] == ["ada 0..60 3", "ada 60..120 1", "bo 60..120 2", ""]
    expect lines[5].starts_with("disturbed:   3 results counting 6 events (1 late)")
    expect lines[7..] == ["The published results are the same."]
  })
}

test "the window and the lateness can be chosen" with scenarios {
  with_tool(() => {
    result = run_command("run -q --results --window 10 --lateness 100", input: "s a 50\ns a 3\n")
    expect result.stdout.lines()[..2] == ["a 0..10 1", "a 50..60 1"]
  })
}

test "the timeline shows a crash and its recovery" with scenarios {
  with_tool(() => {
    output = run_command("run events --crash 2=coordinator").stdout
    expect output.contains("tick  2  ! crash of coordinator\ntick 12  start from the beginning")
  })
}

test "the longest pause between checkpoints doesn't hold up the end" with scenarios {
  with_tool(() => {
    expect run_command("run events --checkpoint-every 4294967295 --resize 1=3").exit_code == 0
  })
}

test "generated events can be run, and depend on the seed" with scenarios {
  with_tool(() => {
    made = run_command("generate --events 300 --sources 2").stdout
    expect made.lines().size == 300
    expect made != run_command("generate --events 300 --sources 2 --seed 2").stdout
    expect run_command("run --crash 30=source-1", input: made).exit_code == 0
  })
}

test "chaos shows in the timeline" with scenarios {
  with_tool(() => {
    result = run_command("run events --chaos 4")
    expect result.exit_code == 0 and result.stdout.count("  ! ") == 4
  })
}

test "an empty input has no results" with scenarios {
  with_tool(() => {
    result = run_command("run --results --chaos 3", input: "")
    expect result.exit_code == 0 and result.stdout.starts_with("undisturbed: 0 results")
  })
}

test "wrong input and wrong options exit with 2" with scenarios {
  with_tool(() => {
    expect run_command("run missing") == refusal("\"missing\": no such file or folder")
    expect run_command("run", input: "web ada 1\nweb ada\n")
      == refusal("line 2: expected SOURCE CUSTOMER TIME")
    for node in ["worker-2", "source-2"] {
      expect run_command("run events --crash 5={node}")
        == refusal("--crash names {node}, which this run doesn't have")
    }

    for option in ["--workers 0", "--window 0", "--loss 100", "--resize 5=0", "--crash 5=boss"] {
      expect run_command("run events {option}").exit_code == 2
    }

    expect run_command("run events --crash 5=worker-2 --resize 1=3").exit_code == 0
  })
}

test "lost output exits with 3" with scenarios {
  with_tool(() => {
    process = start_command("run events")
    process.close_output()
    expect process.wait_for_exit(1m) == 3
  })
}
