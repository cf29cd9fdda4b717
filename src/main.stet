// The command, which reads rules and writes their film.
import cli
import io
import system
import ./calm { Calm }
import ./cues
import ./grammar
import ./playing_film
import ./river { River }
import ./saving
import ./schedule { Time }
import ./seeded
import ./starters { Starter }
import ./strip
import ./tree { HopLimit }

// Films every way that one skipping stone might have gone, as an SVG picture.
data Options {
  rules: cli.FileOrDash?,  // a file of rules, or - for standard input
  tree: Starter?,          // use a starter's rules
  seed: Int = 1,           // decides the wobble, and writes the rules if none are given
  hops: HopLimit = 3000,   // the most hops to grow
  calm: Calm = 0,          // add N points to the share of the energy that each outcome keeps
  play: Bool,              // write a film that plays instead of the strip
  still: Time?,            // write the playing film's picture at so many seconds, or at the end
  cues: Bool,              // write the playing film's cue sheet instead of the strip
  print_rules: Bool,       // write the rules, to edit them, instead of the strip
  out: cli.File?,          // save to this file instead of printing
}
  where rules is none or tree is none, "give either RULES or --tree, and not both",
    [play, still is not none, cues, print_rules].count(is_given => is_given) <= 1,
    "give only one of --play, --still, --cues and --print-rules"

Options is cli.Cli {
  rules as "RULES",
  tree as "-t --tree",
  seed as "-s --seed",
  still as "--still T",
  out as "-o --out"
}

// Nothing is saved or printed until the chosen rules have been read without a mistake.
claim before io.save_or_print(_, _) {
  any chosen_rules(_) returned source { grammar.parse(source) returned _ }
}

// Nor is anything saved or printed if --calm has raised a share too high.
claim before io.save_or_print(_, _) { calm.raise_shares never failed }

// Every film and cue sheet needs a river, and none is made from rules whose title is too long.
claim before River.new(rules, _, _) { grammar.Grammar.check_title(rules) returned _ }

// Nothing is saved to a path unless the latest look found no rules there.
claim before io.save_or_print(out, _) {
  if out is some(path) { last saving.rules_at(path) returned none }
}

claim never uses files except [files.read, io.save_or_print]

// Neither the time nor chance has a say in a film.
claim never uses Clock except [io.save_or_print]
claim never uses Random except [io.save_or_print]

// Any other io.Error is about the output, which has a different exit code.
type UnreadableRules { cause: io.Error }

fn read_rules(file: cli.FileOrDash) -> Text {
  bytes = io.reader_or_stdin(file.path()).read_all() catch cause { fail UnreadableRules { cause } }
  grammar.decode(bytes)
}

fn chosen_rules(options: Options) -> Text {
  if options.rules is some(file) { return read_rules(file) }
  if options.tree is some(starter) { starters.rules(starter) } else { seeded.rules(options.seed) }
}

// Makes the output that was asked for. Mistakes are reported in the order that they're looked for
// here, and rules that can be read can be printed, even if they can't be filmed.
fn chosen_output(take source: Text, options: Options) -> Text {
  written = grammar.parse(source)
  if options.print_rules { return source }

  rules = calm.raise_shares(written, options.calm)
  rules.check_title()

  title = rules.title?.text
  river = River(rules, options.seed, options.hops)
  if options.cues { return cues.sheet(river, rules) }
  if options.play {
    return playing_film.svg(river, title, options.seed, :playing)
  }

  if options.still is some(time) {
    return playing_film.svg(river, title, options.seed, :stopped_at(time.tenths))
  }

  strip.svg(river, title, options.seed)
}

fn run(options: Options) {
  output = chosen_output(chosen_rules(options), options)
  saving.save_or_print(output, options.out?.path())
}

fn report(exit_code: u8, message: Str) -> u8 {
  io.report(exit_code, "stone: {system.unquoted_line(message)}")
}

fn main() -> u8 {
  options = cli.read<Options>("stone") catch e { return cli.report(e) }
  run(options) catch failure {
    return match failure {
      grammar.Mistake(mistake) => report(1, mistake.describe())
      UnreadableRules(unreadable) => report(2, "{unreadable.cause}")
      saving.WouldOverwriteRules(_) => report(2, "--out would overwrite the rules")
      io.Error(unwritten) => report(3, "{unwritten}")
    }
  }

  0
}
