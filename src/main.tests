// These tests run the real main on a simulated machine.
import server/scenarios { CommandResult, read_file, run_command, write_file }
import ./samples { cr_rules, fork, fork_sheet, halves, halves_sheet }

pub fn with_tool(scene: fn()) {
  files = [("fork", fork), ("greedy", "\na -> a 100%\n"), ("old.svg", earlier_film)]
  scenarios.run(main, autostart: false, files: files.map(x => (x.0, x.1.bytes)), scene)
}

pub const earlier_film = "an earlier film"

// The options that ask for each output that's made from a tree. The strip needs none.
pub fn filmed_outputs(still_at: Str) -> List<Text> {
  ["", "--play", "--still {still_at}", "--cues"]
}

pub fn all_outputs(still_at: Str) -> List<Text> { filmed_outputs(still_at) + ["--print-rules"] }

test "the same rules make the same film, however they come and go" with scenarios {
  with_tool(() => {
    printed = run_command("fork --hops 20")
    expect printed.exit_code == 0 and printed.stdout.starts_with("<svg ")
    expect run_command("- --hops 20", input: fork) == printed
    expect run_command("fork --hops 20 -o new.svg") == CommandResult {}
    expect read_file("new.svg") == printed.stdout
    expect run_command("fork --hops 20 --seed 2").stdout != printed.stdout
  })
}

test "the title, the seed and the limit all reach the film" with scenarios {
  with_tool(() => {
    expect run_command("- --seed 5 --hops 20", input: "title Oak\n{fork}")
      == CommandResult { stdout: film.svg(River(grammar.parse(fork), 5, 20), "Oak", 5) }
  })
}

test "the rules, the seed and the limit all reach the cue sheet" with scenarios {
  rules = grammar.parse(fork)
  with_tool(() => {
    expect run_command("fork --cues --seed 5 --hops 20")
      == CommandResult { stdout: cues.sheet(River(rules, 5, 20), rules) }
  })
}

test "the title, the seed, the limit and the time all reach the still" with scenarios {
  river = River(grammar.parse(fork), 5, 20)
  (time, stopped_at) = each(("1", 10), ("12.3", 123), ("end", 9999))
  with_tool(() => {
    expect run_command("- --still {time} --seed 5 --hops 20", input: "title Oak\n{fork}")
      == CommandResult { stdout: movie.svg(river, "Oak", 5, :stopped_at(stopped_at)) }
  })
}

test "the title, the seed and the limit all reach the playing film" with scenarios {
  river = River(grammar.parse(fork), 5, 20)
  with_tool(() => {
    expect run_command("- --play --seed 5 --hops 20 -o old.svg", input: "title Oak\n{fork}")
      == CommandResult {}
    expect read_file("old.svg") == movie.svg(river, "Oak", 5, :playing)
  })
}

test "only one output can be asked for" with scenarios {
  outputs = ["--play", "--still end", "--cues", "--print-rules"]
  (first, second) = each((0, 1), (0, 2), (0, 3), (1, 2), (1, 3), (2, 3))
  with_tool(() => {
    run = run_command("--tree elm {outputs[first]} {outputs[second]}")
    expect run.exit_code == 2 and run.stdout == "" and run.stderr.contains("only one of")
  })
}

test "each output has the strip's refusals" with scenarios {
  output = each("--play", "--still 7", "--cues")
  with_tool(() => {
    for command in [
      "greedy -o old.svg",
      "fork -o fork",
      "x",
      "fork --hops 0",
      "fork -o nowhere/new",
    ] {
      refusal = run_command(command)
      expect refusal.exit_code != 0 and run_command("{command} {output}") == refusal
    }

    expect read_file("old.svg") == earlier_film and read_file("fork") == fork
  })
}

test "a still's time has at most one decimal" with scenarios {
  with_tool(() => {
    run = run_command("--tree elm --still 7.25")
    expect run.exit_code == 2 and run.stdout == "" and run.stderr.contains("such as 7 or 7.5")
  })
}

test "a starter's printed rules make the starter's film" with scenarios {
  with_tool(() => {
    expect run_command("--tree fern --print-rules -o mine") == CommandResult {}
    expect read_file("mine") == starters.rules(:fern)
    expect run_command("mine --hops 20") == run_command("--tree fern --hops 20")
  })
}

test "a seed's printed rules make the seed's film" with scenarios {
  with_tool(() => {
    written = run_command("--seed 7 --print-rules").stdout
    expect written.starts_with("# Written by seed 7.")
    expect run_command("- --seed 7 --hops 20", input: written) == run_command("--seed 7 --hops 20")
  })
}

test "a mistake is reported with its line, its word and what was expected" with scenarios {
  with_tool(() => {
    expect run_command("greedy -o old.svg") == CommandResult {
      exit_code: 1,
      stderr: "stone: line 2: at '100%': expected the energy that the hop keeps, from 1% to 99%\n",
    }
  })
}

test "each other failure has its exit code" with scenarios {
  with_tool(() => {
    write_file("binary", [u8(255)])
    expect run_command("binary")
      == CommandResult { exit_code: 1, stderr: "stone: line 1: this isn't UTF-8 text\n" }
    expect run_command("x")
      == CommandResult { exit_code: 2, stderr: "stone: \"x\": no such file or folder\n" }
    expect run_command("fork --tree elm").exit_code == 2
    expect run_command("fork --hops 0").exit_code == 2
  })
}

test "rules whose lines end in a lone CR are read to the end" with scenarios {
  with_tool(() => {
    expect run_command("- --cues --hops 7", input: cr_rules) == CommandResult { stdout: fork_sheet }
    expect run_command("- --hops 7", input: cr_rules).stdout.contains(">or, Mine<")
    expect run_command("- --print-rules", input: cr_rules) == CommandResult { stdout: cr_rules }
  })
}

test "a lone CR counts toward a mistake's line" with scenarios {
  with_tool(() => {
    run = run_command("- --cues", input: "wobble 0\r\n# note\ra -> b 50%\n\rb -> b 0%\r")
    expect run.exit_code == 1 and run.stdout == "" and run.stderr.starts_with("stone: line 5: ")
  })
}

test "--hops can be a million, and no more" with scenarios {
  with_tool(() => {
    expect run_command("- --cues --hops 1000000", input: halves)
      == CommandResult { stdout: halves_sheet }
    run = run_command("- --cues --hops {each(1_000_001, 1_000_000_000)}", input: halves)
    expect run.exit_code == 2 and run.stdout == "" and run.stderr.contains("--hops")
  })
}

test "any --hops outside 1 to a million is a wrong option, whatever the rules or the output" (
  offset: i32,
) with scenarios {
  output = each("", " --play", " --still end", " --cues", " --print-rules")
  (rules, usual_code) = each(("a -> sinks", 0), ("a -> a 0%", 1))
  with_tool(() => {
    // A drawn number is usually small, so it's added to some large ones.
    for hops in [0, 1_000_000, 1_000_000_000_000].map(base => base + Int(offset)) {
      code = run_command("- --hops {hops}{output}", input: rules).exit_code
      expect Int(code) == if 1 <= hops <= 1_000_000 { usual_code } else { 2 }
    }
  })
}
