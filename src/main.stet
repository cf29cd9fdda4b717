// The command, which reads rules and writes their film.
import cli
import io
import system
import ./film
import ./grammar
import ./river { River }
import ./seeded
import ./starters { Starter }
import ./tree { HopLimit }

// Films every way that one skipping stone might have gone, as an SVG picture.
data Options {
  rules: cli.FileOrDash?,  // a file of rules, or - for standard input
  tree: Starter?,          // use a starter's rules
  seed: Int = 1,           // decides the wobble, and writes the rules if none are given
  hops: HopLimit = 3000,   // the most hops to grow
  print_rules: Bool,       // write the rules, to edit them, instead of the film
  out: cli.File?,          // save to this file instead of printing
} where rules is none or tree is none, "give either RULES or --tree, and not both"

Options is cli.Cli {
  rules as "RULES", tree as "-t --tree", seed as "-s --seed", out as "-o --out"
}

// The ways that a run can fail. Each one holds the message for the user.
type Failure = bad_rules(Text) | bad_input(Text) | write_failed(Text)

// A pipe hides the file that its rules came from.
type Origin = program | file(system.Stat) | unknown

data Source { text: Text, origin: Origin }

fn read_bytes(file: cli.FileOrDash) -> (List<u8>, Origin) {
  if file.path() is some(path) {
    reader = io.reader(path)
    return (reader.read_all(), origin_of(io.stat(path)))
  }

  redirected = io.open_stdin() else return (io.read_stdin(), :unknown)
  (redirected.read_all(), origin_of(redirected.stat()))
}

fn origin_of(stat: system.Stat?) -> Origin {
  if stat is some(known) and known.kind is :file { :file(known) } else { :unknown }
}

fn read_rules(file: cli.FileOrDash) -> Source {
  (bytes, origin) = read_bytes(file) catch e { fail Failure.bad_input("{e}") }
  text = grammar.decode(bytes) catch mistake { fail Failure.bad_rules(mistake.describe()) }
  Source { text, origin }
}

fn chosen_rules(options: Options) -> Source {
  if options.rules is some(file) { return read_rules(file) }
  text: Text = if options.tree is some(starter) {
    starters.rules(starter)
  } else {
    seeded.rules(options.seed)
  }

  Source { text, origin: :program }
}

// Whether saving to `path` would replace these rules. If their origin is unknown, any file that
// holds just the same text may be it.
fn Source.is_at(self, path: Path) -> Bool {
  existing = io.stat(path) else return false
  match @origin {
    :program => false
    :file(file) => existing.is_same_file(file)
    :unknown =>
      existing.kind is :file and existing.size == @text.size and io.read(path) == @text.bytes
  }
}

// Nothing is saved or printed until the chosen rules have been read without a mistake.
claim before io.save_or_print(_, _) {
  any chosen_rules(_) returned source { grammar.parse(source.text) returned _ }
}

claim never uses files except [files.read, io.save_or_print]

// Neither the time nor chance has a say in a film.
claim never uses Clock except [io.save_or_print]
claim never uses Random except [io.save_or_print]

fn run(options: Options) {
  source = chosen_rules(options)
  rules = grammar.parse(source.text) catch mistake { fail Failure.bad_rules(mistake.describe()) }
  if options.out is some(out) and not options.print_rules {
    overwrites = source.is_at(out.path()) catch e { fail Failure.write_failed("{e}") }
    if overwrites { fail Failure.bad_input("--out would overwrite the rules") }
  }

  output = if options.print_rules {
    source.text
  } else {
    film.svg(River(rules, options.seed, options.hops), rules.title, options.seed)
  }

  io.save_or_print(options.out?.path(), add => add(output)) catch e {
    fail Failure.write_failed("{e}")
  }
}

fn report(exit_code: u8, message: Str) -> u8 {
  io.report(exit_code, "stone: {system.unquoted_line(message)}")
}

fn main() -> u8 {
  options = cli.read<Options>("stone") catch e { return cli.report(e) }
  run(options) catch failure {
    return match failure {
      :bad_rules(message) => report(1, message)
      :bad_input(message) => report(2, message)
      :write_failed(message) => report(3, message)
    }
  }

  0
}
