// Where the rules come from, and how a mistake in them is reported.
import server/scenarios { CommandResult, read_file, run_command, write_file }
import ../main { with_tool }
import ../samples { cr_rules, fork, fork_sheet }
import ../starters

test "the same rules make the same film, however they come and go" with scenarios {
  with_tool(() => {
    printed = run_command("fork --hops 20")
    expect printed.exit_code == 0 and printed.stdout.starts_with("<svg ")
    expect run_command("- --hops 20", input: fork) == printed
    expect run_command("fork --hops 20 -o new.svg") == CommandResult {}
    expect read_file("new.svg") == printed.stdout
    expect run_command("fork --hops 20 --seed 2").stdout != printed.stdout
  })
}

test "a starter's printed rules make the starter's film" with scenarios {
  with_tool(() => {
    expect run_command("--tree fern --print-rules -o mine") == CommandResult {}
    expect read_file("mine") == starters.rules(:fern)
    expect run_command("mine --hops 20") == run_command("--tree fern --hops 20")
  })
}

test "a seed's printed rules make the seed's film" with scenarios {
  with_tool(() => {
    written = run_command("--seed 7 --print-rules").stdout
    expect written.starts_with("# Written by seed 7.")
    expect run_command("- --seed 7 --hops 20", input: written) == run_command("--seed 7 --hops 20")
  })
}

test "a file and a starter can't both be given" with scenarios {
  with_tool(() => {
    run = run_command("fork --tree elm")
    expect run.exit_code == 2 and run.stdout == "" and run.stderr.contains("either")
  })
}

test "a file that's missing is named" with scenarios {
  with_tool(() => {
    expect run_command("missing.rules {each("", "--cues")}") == CommandResult {
      exit_code: 2,
      stderr: "stone: \"missing.rules\": no such file or folder\n",
    }
  })
}

test "a mistake is reported with its line, its word and what was expected" with scenarios {
  with_tool(() => {
    expect run_command("greedy -o old.svg") == CommandResult {
      exit_code: 1,
      stderr: "stone: line 2: at '100%': expected the energy that the hop keeps, from 1% to 99%\n",
    }
  })
}

test "a file that isn't text is a mistake in the rules" with scenarios {
  with_tool(() => {
    write_file("binary", [u8(255)])
    expect run_command("binary")
      == CommandResult { exit_code: 1, stderr: "stone: line 1: this isn't UTF-8 text\n" }
  })
}

test "rules whose lines end in a lone CR are read to the end" with scenarios {
  with_tool(() => {
    expect run_command("- --cues --hops 7", input: cr_rules) == CommandResult { stdout: fork_sheet }
    expect run_command("- --hops 7", input: cr_rules).stdout.contains(">or, Mine<")
    expect run_command("- --print-rules", input: cr_rules) == CommandResult { stdout: cr_rules }
  })
}

test "a lone CR counts toward a mistake's line" with scenarios {
  with_tool(() => {
    run = run_command("- --cues", input: "wobble 0\r\n# note\ra -> b 50%\n\rb -> b 0%\r")
    expect run.exit_code == 1 and run.stdout == "" and run.stderr.starts_with("stone: line 5: ")
  })
}
