// Saves or prints what a run has made, and keeps --out from replacing anyone's rules. The claims in
// main.stet hold the whole program to that.
import io
import ./grammar

pub data WouldOverwriteRules {}

// Prints `output` if there's no `out`. The look for rules comes just before the save, since they
// may have been put there while a large film was made.
pub fn save_or_print(output: Str, out: Path?) {
  if out is some(path) and rules_at(path) is some(held) {
    // --print-rules has been asked for just what the file holds. So the job is done, and the rules
    // needn't be touched.
    if held == output.bytes { return }
    fail WouldOverwriteRules {}
  }

  io.save_or_print(out, add => add(output))
}

// This much of a file usually shows that it isn't rules, and then the rest needn't be read.
const glance_bytes = 4096

// What the file at `path` holds, if that reads as rules. A device or a pipe is never read.
pub fn rules_at(path: Path) -> List<u8>? {
  if io.stat(path)?.kind is not some(:file) { return none }
  file = io.open(path)
  if file.read_exact(0, glance_bytes) is some(start) and not grammar.may_begin_rules(start) {
    return none
  }

  held = file.read_all()
  if grammar.reads_as_rules(held) { held } else { none }
}
