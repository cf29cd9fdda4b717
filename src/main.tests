// What the tests in command/ share. They run the real main on a simulated machine, and each file
// there has one subject.
import server/scenarios
import ./samples { fork }

// Runs `scene` on a machine that has good rules, rules with a mistake, and a file that isn't rules.
pub fn with_tool(scene: fn()) {
  files = [("fork", fork), ("greedy", "\na -> a 100%\n"), ("old.svg", earlier_film)]
  scenarios.run(main, autostart: false, files: files.map(x => (x.0, x.1.bytes)), scene)
}

pub const earlier_film = "an earlier film"

// The options that ask for each output that's made from a tree. The strip needs none.
pub fn filmed_outputs(still_at: Str) -> List<Text> {
  ["", "--play", "--still {still_at}", "--cues"]
}

pub fn all_outputs(still_at: Str) -> List<Text> { filmed_outputs(still_at) + ["--print-rules"] }
