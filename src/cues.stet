// Writes the playing film's cue sheet, which has a line for each shot.
import ./grammar { Grammar }
import ./river { River }
import ./schedule { Schedule, Time }

pub fn sheet(river: River, rules: Grammar) -> Text uses nothing {
  schedule = Schedule(river)
  beats = tallies(river)
  var lines = ""
  for shot in schedule.shots {
    name = match shot.subject {
      :title => "title"
      :one_stone => "one stone"
      :beat(number) =>
        "beat {number}: {beats[number].flying} flying, {beats[number].sinking} sinking"
      :every_way => "card: every way"
      :stillness => "stillness"
      :one_way => "card: one way"
      :bright(at) => "bright {river.hops[at].number}: {rules.rules[river.hops[at].stone.rule].name}"
    }

    lines.add(line(shot.span.start, name))
  }

  lines + line(schedule.end, "end")
}

fn line(tenths: Int, name: Str) -> Text { "{Time { tenths }} {name}\n" }

data Tally { flying: Int = 0, sinking: Int = 0 }

// Item n counts the hops of beat n.
fn tallies(river: River) -> List<Tally> {
  var beats = List<Tally>()
  for at, sinks in river.sinkings() {
    if at == river.winner { continue }
    number = river.hops[at].number
    beats.grow_to(number + 1, Tally {})
    beats[number].flying += 1
    if sinks { beats[number].sinking += 1 }
  }

  beats
}
