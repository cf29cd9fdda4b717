// Generated grammars for the tests, which are small enough to grow quickly.
import ./grammar { Degrees, Grammar, Outcome, Rule, Wobble }

pub type SmallLimit = Int where 1 <= it <= 150

// Any grammar of up to three rules.
pub data AnyGrammar {
  spin: Degrees,
  wobble: Wobble,
  first: List<Outcome>,
  second: List<Outcome>,
  third: List<Outcome>,
}

pub fn AnyGrammar.grammar(self) -> Grammar {
  Grammar {
    title: none,
    spin: @spin,
    wobble: @wobble,
    rules: [rule("first", 1, @first), rule("second", 2, @second), rule("third", 3, @third)],
  }
}

fn rule(name: Str, line: Int, outcomes: [Outcome]) -> Rule {
  Rule {
    name,
    line,
    outcomes: outcomes.map(outcome => Outcome { ..outcome, rule: outcome.rule % 3 }),
  }
}
