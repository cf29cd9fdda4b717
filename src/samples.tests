// The rules that tests share, written or generated. They're small enough to grow quickly.
import ./grammar { Degrees, Grammar, Outcome, Rule, Wobble }
import ./river { River }
import ./seeded
import ./starters { Starter }

// The rules with no wobble, and with no spin unless an outcome has one. This adds two lines.
pub fn steady(rules: Str) -> Text { "wobble 0\nspin left 0\n{rules}" }

// A stone that never forks, and its cue sheet.
pub const halves = steady("a -> b 50%\nb -> c 50%\nc -> sinks\n")
pub const halves_sheet = """
  0.0 title
  4.0 one stone
  6.0 beat 1: 1 flying, 0 sinking
  8.0 beat 2: 1 flying, 0 sinking
  9.0 stillness
  11.0 card: one way
  14.0 bright 1: a
  16.0 bright 2: b
  17.0 bright 3: c
  17.5 end

  """

// A stone that forks at every touch, and its cue sheet if it's steady and may have seven hops.
pub const fork = "a -> a 70% left 20, a 60% right 30\n"
pub const fork_sheet = """
  0.0 title
  4.0 one stone
  6.0 beat 1: 1 flying, 0 sinking
  8.0 card: every way
  11.0 beat 2: 2 flying, 0 sinking
  12.4 beat 3: 3 flying, 3 sinking
  13.4 stillness
  15.4 card: one way
  18.4 bright 1: a
  20.4 bright 2: a
  21.8 bright 3: a
  22.7 end

  """

// The steady fork, with a title, and with a lone CR at the end of each line.
pub const cr_rules =
  "# mine\rwobble 0\rspin left 0\ra -> a 70% left 20, a 60% right 30 # fork\rtitle Mine\r"

// These read as rules, but are refused at line 2: one with --calm 5, and the other for its title.
pub const lively = "\na -> a 95%\n"
pub const too_long = "a -> sinks\ntitle {"skip ".repeat(19)}across\n"

pub type SmallLimit = Int where 1 <= it <= 150

// Any grammar of up to three rules.
pub data AnyGrammar {
  spin: Degrees,
  wobble: Wobble,
  first: List<Outcome>,
  second: List<Outcome>,
  third: List<Outcome>,
}

pub fn AnyGrammar.grammar(self) -> Grammar {
  Grammar {
    title: none,
    spin: @spin,
    wobble: @wobble,
    rules: [rule("first", 1, @first), rule("second", 2, @second), rule("third", 3, @third)],
  }
}

fn rule(name: Str, line: Int, outcomes: [Outcome]) -> Rule {
  Rule {
    name,
    line,
    outcomes: outcomes.map(outcome => Outcome { ..outcome, rule: outcome.rule % 3 }),
  }
}

// Rules that are wholly random seldom make a deep tree, so the program's own are tried too.
pub type Rules = random(AnyGrammar) | starter(Starter) | from_seed
pub data AnyFilm { rules: Rules, seed: Int, limit: SmallLimit }

pub fn AnyFilm.river(self) -> River { River(@grammar(), @seed, @limit) }

pub fn AnyFilm.grammar(self) -> Grammar {
  match @rules {
    :random(any) => any.grammar()
    :starter(starter) => grammar.parse(starters.rules(starter))
    :from_seed => grammar.parse(seeded.rules(@seed))
  }
}
