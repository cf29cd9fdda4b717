// The range of --hops. test/run.sh makes each output at the largest.
import server/scenarios { CommandResult, run_command }
import ../main { all_outputs, with_tool }
import ../samples { halves, halves_sheet }

test "--hops can be a million, and no more, and can't be 0" with scenarios {
  with_tool(() => {
    expect run_command("- --cues --hops 1000000", input: halves)
      == CommandResult { stdout: halves_sheet }
    run = run_command("- --cues --hops {each(0, 1_000_001, 1_000_000_000)}", input: halves)
    expect run.exit_code == 2 and run.stdout == "" and run.stderr.contains("--hops")
  })
}

test "any --hops outside 1 to a million is a wrong option, whatever the rules or the output" (
  offset: i32,
) with scenarios {
  output = each(all_outputs(still_at: "end"))
  (rules, usual_code) = each(("a -> sinks", 0), ("a -> a 0%", 1))
  with_tool(() => {
    // A drawn number is usually small, so it's added to some large ones.
    for hops in [0, 1_000_000, 1_000_000_000_000].map(base => base + Int(offset)) {
      code = run_command("- --hops {hops} {output}", input: rules).exit_code
      expect Int(code) == if 1 <= hops <= 1_000_000 { usual_code } else { 2 }
    }
  })
}
