// Each output is made from all that the command line gives, and has the same refusals.
import server/scenarios { CommandResult, read_file, run_command }
import ../cues
import ../grammar
import ../main { all_outputs, earlier_film, filmed_outputs, with_tool }
import ../playing_film
import ../river { River }
import ../samples { fork }
import ../strip

test "the title, the seed and the limit all reach the film" with scenarios {
  with_tool(() => {
    expect run_command("- --seed 5 --hops 20", input: "title Oak\n{fork}")
      == CommandResult { stdout: strip.svg(River(grammar.parse(fork), 5, 20), "Oak", 5) }
  })
}

test "the rules, the seed and the limit all reach the cue sheet" with scenarios {
  rules = grammar.parse(fork)
  with_tool(() => {
    expect run_command("fork --cues --seed 5 --hops 20")
      == CommandResult { stdout: cues.sheet(River(rules, 5, 20), rules) }
  })
}

test "the title, the seed, the limit and the time all reach the still" with scenarios {
  river = River(grammar.parse(fork), 5, 20)
  (time, stopped_at) = each(("1", 10), ("12.3", 123), ("end", 9999))
  with_tool(() => {
    expect run_command("- --still {time} --seed 5 --hops 20", input: "title Oak\n{fork}")
      == CommandResult { stdout: playing_film.svg(river, "Oak", 5, :stopped_at(stopped_at)) }
  })
}

test "the title, the seed and the limit all reach the playing film" with scenarios {
  river = River(grammar.parse(fork), 5, 20)
  with_tool(() => {
    expect run_command("- --play --seed 5 --hops 20 -o old.svg", input: "title Oak\n{fork}")
      == CommandResult {}
    expect read_file("old.svg") == playing_film.svg(river, "Oak", 5, :playing)
  })
}

test "a still's time has at most one decimal" with scenarios {
  with_tool(() => {
    run = run_command("--tree elm --still 7.25")
    expect run.exit_code == 2 and run.stdout == "" and run.stderr.contains("such as 7 or 7.5")
  })
}

test "only one output can be asked for" with scenarios {
  options = all_outputs(still_at: "end").filter(option => option != "")
  (first, second) = each((0, 1), (0, 2), (0, 3), (1, 2), (1, 3), (2, 3))
  with_tool(() => {
    run = run_command("--tree elm {options[first]} {options[second]}")
    expect run.exit_code == 2 and run.stdout == "" and run.stderr.contains("only one of")
  })
}

test "each output has the strip's refusals" with scenarios {
  output = each(filmed_outputs(still_at: "7"))
  with_tool(() => {
    for command in [
      "greedy -o old.svg",
      "fork -o fork",
      "x",
      "fork --hops 0",
      "fork -o nowhere/new",
    ] {
      refusal = run_command(command)
      expect refusal.exit_code != 0 and run_command("{command} {output}") == refusal
    }

    expect read_file("old.svg") == earlier_film and read_file("fork") == fork
  })
}
