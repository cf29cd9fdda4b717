// Calmer water, on which every hop keeps more of its energy.
import ./grammar { Grammar, Mistake, Outcome, Rule, Share }

// The points that are added to each share.
pub type Calm = Int where 0 <= it <= 20

// Each outcome keeps `points` more, and all else is as written.
spec fn is_raised(raised: Rule, written: Rule, points: Int) -> Bool {
  raised.name == written.name
    and raised.line == written.line
    and raised.outcomes.size == written.outcomes.size
    and every at, outcome in written.outcomes {
      raised.outcomes[at].keeps == outcome.keeps + points
        and Outcome { ..raised.outcomes[at], keeps: outcome.keeps } == outcome
    }
}

spec fn still_loses_energy(rule: Rule, points: Int) -> Bool {
  every outcome in rule.outcomes { outcome.keeps + points < 100 }
}

// The rules as if each share had been written `points` higher. So a share that would pass 99% is a
// mistake, as it is when it's written.
pub fn raise_shares(written: Grammar, points: Calm) -> Grammar uses nothing {
  claim succeeds == every rule in written.rules { still_loses_energy(rule, points) }
  claim if succeeds {
    Grammar { ..result, rules: written.rules } == written
      and result.rules.size == written.rules.size
      and every at, rule in written.rules { is_raised(result.rules[at], rule, points) }
  }

  claim if points == 0 { succeeds and result == written }

  var raised = written
  for edit rule in raised.rules {
    rule.outcomes = rule.outcomes.map(outcome => {
      keeps = Share.of(outcome.keeps + points)
        else fail Mistake { line: rule.line, problem: :too_calm, word: "{outcome.keeps}%" }
      Outcome { ..outcome, keeps }
    })
  }

  raised
}
