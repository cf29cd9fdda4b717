// Writes the playing film's cue sheet, which has a line for each shot.
import ./grammar { Grammar }
import ./river { River }
import ./schedule { Schedule, Time }

pub fn sheet(river: River, rules: Grammar) -> Text uses nothing {
  schedule = Schedule(river)
  beats = tallies(river)
  var lines = ""
  for shot in schedule.shots {
    name = match shot.subject {
      :title => "title"
      :one_stone => "one stone"
      :beat(number) => {
        tally = beats[number - 1]
        "beat {number}: {tally.flying} flying, {tally.sinking} sinking"
      }
      :every_way => "card: every way"
      :stillness => "stillness"
      :one_way => "card: one way"
      :bright(at) => "bright {river.hops[at].number}: {rules.rules[river.hops[at].stone.rule].name}"
    }

    lines.add(line(shot.span.start, name))
  }

  lines + line(schedule.end, "end")
}

fn line(tenths: Int, name: Str) -> Text { "{Time { tenths }} {name}\n" }

data Tally { flying: Int = 0, sinking: Int = 0 }

// Counts the hops of each beat. Beat 1 is item 0.
fn tallies(river: River) -> List<Tally> {
  var beats = List<Tally>()
  for at, sinks in river.sinkings() {
    if at == river.winner { continue }
    number = river.hops[at].number
    beats.grow_to(number, Tally {})
    edit tally = beats[number - 1]
    tally.flying += 1
    if sinks { tally.sinking += 1 }
  }

  beats
}
