// Calmer water, on which every hop keeps more of its energy.
import ./grammar { Grammar, Mistake, Share }

// The points that are added to each share.
pub type Calm = Int where 0 <= it <= 20

// The rules as if each share had been written `points` higher. So a share that would pass 99% is a
// mistake, as it is when it's written.
pub fn raise_shares(written: Grammar, points: Calm) -> Grammar uses nothing {
  var raised = written
  for edit rule in raised.rules {
    for edit outcome in rule.outcomes {
      outcome.keeps = Share.of(outcome.keeps + points)
        else fail Mistake { line: rule.line, problem: :too_calm, word: "{outcome.keeps}%" }
    }
  }

  raised
}
