// Generated grammars for the tests, which are small enough to grow quickly.
import ./grammar { Degrees, Grammar, Outcome, Rule, Wobble }

pub type SmallLimit = Int where 1 <= it <= 150

// Any grammar of up to three rules.
pub data AnyGrammar {
  spin: Degrees,
  wobble: Wobble,
  first: List<Outcome>,
  second: List<Outcome>,
  third: List<Outcome>,
}

pub fn AnyGrammar.grammar(self) -> Grammar {
  Grammar {
    title: none,
    spin: @spin,
    wobble: @wobble,
    rules: [rule("first", @first), rule("second", @second), rule("third", @third)],
  }
}

fn rule(name: Str, outcomes: [Outcome]) -> Rule {
  Rule { name, outcomes: outcomes.map(outcome => Outcome { ..outcome, rule: outcome.rule % 3 }) }
}
