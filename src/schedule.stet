// Times the playing film: its shots, and when each hop is in the air.
//
// Every time is a whole number of tenths of a second from the start of the film.
import ./river { River }
import ./tree { Energy, throw_energy }

// A time as it's written on a cue sheet or asked of a still, such as 17.2 or `end`.
pub data Time { tenths: Int } where tenths >= 0

// This is after any film has ended.
const last_time = Time { tenths: Int.max_value() }

pub Time is Shown {
  fn text(self) -> Text {
    if self == last_time { "end" } else { "{@tenths / 10}.{@tenths % 10}" }
  }
}

pub Time is FromText {
  misfit = "must be seconds, such as 7 or 7.5, or the word end"

  fn read(text: Str) -> Time? {
    if text == "end" { return last_time }
    (seconds, fraction) = text.cut('.')
    tenth = fraction else "0"
    digits = seconds + tenth
    if seconds.is_empty() or tenth.size != 1 or not digits.bytes.all(byte => byte.is_digit()) {
      return none
    }

    // A number that's too large to hold is long after the end.
    if digits.parse_digits(10) is some(tenths) { Time { tenths } } else { last_time }
  }
}

// A span owns the instant of its start, and not that of its end.
pub data Span { start: Int, end: Int }

// A beat has the number that its hops have along their branches. A bright shot has its hop's index.
pub type Subject = title | one_stone | beat(Int) | every_way | stillness | one_way | bright(Size)

pub data Shot { subject: Subject, span: Span }

pub data Schedule {
  shots: List<Shot>,    // These are all but the last, which never ends.
  end: Int,             // This is when the last begins.
  flights: List<Span>,  // When each hop is first drawn: in its beat, or as the bright line lands.
}

// The shots whose lengths don't depend on the tree, in tenths of a second.
const title_time = 40
const windup_time = 20
const stillness_time = 20
const card_time = 30  // This is for each card after the first.

// The throw is in the air for 2 seconds.
const throw_time = 20

// It's the throw's time multiplied by the hop's share of the throw's energy, rounded up to a tenth.
fn flight_time(energy: Energy) -> Int { (throw_time * energy).ceil_div(throw_energy) }

// The first shot begins the film, each of the others begins as the one before ends, and so does
// `end`.
spec fn is_unbroken(shots: [Shot], end: Int) -> Bool {
  shots.size >= 1
    and shots[0].span.start == 0
    and shots[shots.size - 1].span.end == end
    and every at in 1..shots.size { shots[at].span.start == shots[at - 1].span.end }
}

// Whether `flight` is the fewest tenths that cover 2 seconds times the hop's share of the energy.
spec fn takes_flight_time(flight: Span, energy: Int) -> Bool {
  tenths = flight.end - flight.start
  (tenths - 1) * 1_000_000 < 20 * energy <= tenths * 1_000_000
}

// Whether a shot of `subject` begins with `flight`, and sees it to its end.
spec fn is_filmed(flight: Span, subject: Subject, shots: [Shot]) -> Bool {
  any shot in shots {
    shot.subject == subject and shot.span.start == flight.start and flight.end <= shot.span.end
  }
}

pub fn Schedule.new(river: River) -> Schedule uses nothing {
  claim is_unbroken(result.shots, result.end)
  claim result.flights.size == river.hops.size
  claim every at, hop in river.hops { takes_flight_time(result.flights[at], hop.energy) }

  // Each ghost flies in its beat, and the hop that lands flies in a bright shot.
  claim every at, hop in river.hops {
    subject = if at == river.winner { Subject.bright(at) } else { Subject.beat(hop.number) }
    is_filmed(result.flights[at], subject, result.shots)
  }

  // No hop takes off before the one that it follows has come down.
  claim every at, hop in river.hops {
    if hop.parent is some(parent) { result.flights[parent].end <= result.flights[at].start }
  }

  // The landing comes last.
  claim result.flights[river.winner].end == result.end
  claim every at, flight in result.flights {
    if at != river.winner { flight.end < result.flights[river.winner].start }
  }

  var schedule = Schedule { shots: [], end: 0, flights: [] }
  schedule.add(:title, title_time)
  schedule.add(:one_stone, windup_time)

  lengths = beat_lengths(river)
  fork = first_fork(river)
  var beats = List<Span>()
  for index, length in lengths {
    invariant is_unbroken(schedule.shots, schedule.end) and beats.size == index
    invariant every n, span in beats {
      span.end == span.start + lengths[n]
        and span.end <= schedule.end
        and schedule.shots.has(Shot { subject: :beat(n + 1), span })
    }

    invariant every n in 1..beats.size { beats[n - 1].end <= beats[n].start }

    schedule.add(:beat(index + 1), length)
    beats.push(schedule.latest().span)
    if fork == index + 1 { schedule.add(:every_way, card_time) }
  }

  schedule.add(:stillness, stillness_time)
  schedule.add(:one_way, card_time)
  crossing = river.crossing()
  for step, at in crossing {
    invariant is_unbroken(schedule.shots, schedule.end)
    invariant every n, span in beats {
      span.end < schedule.latest().span.start
        and schedule.shots.has(Shot { subject: :beat(n + 1), span })
    }

    invariant schedule.latest().span.start <= schedule.end
    invariant if step > 0 {
      schedule.latest().subject == :bright(crossing[step - 1])
        and schedule.latest().span.start + flight_time(river.hops[crossing[step - 1]].energy)
          == schedule.end
    }

    schedule.add(:bright(at), flight_time(river.hops[at].energy))
  }

  schedule.flights = flights(river, beats, schedule.latest().span)
  schedule
}

fn Schedule.latest(self) -> Shot { @shots[@shots.size - 1] }

fn flights(river: River, beats: [Span], landing: Span) -> List<Span> {
  var flights = List<Span>()
  for at, hop in river.hops {
    start = if at == river.winner { landing.start } else { beats[hop.number - 1].start }
    flights.push(Span { start, end: start + flight_time(hop.energy) })
  }

  flights
}

fn Schedule.add(edit self, subject: Subject, length: Int) {
  @shots.push(Shot { subject, span: Span { start: @end, end: @end + length } })
  @end += length
}

// How long each beat lasts. Beat 1 is item 0. Every ghost follows a ghost, so none of these is
// empty.
fn beat_lengths(river: River) -> List<Int> {
  claim every length in result { length >= 0 }
  claim every at, hop in river.hops {
    if at != river.winner {
      1 <= hop.number <= result.size and flight_time(hop.energy) <= result[hop.number - 1]
    }
  }

  var lengths = List<Int>()
  for at, hop in river.hops {
    if at == river.winner { continue }
    lengths.grow_to(hop.number, 0)
    lengths[hop.number - 1] = max(lengths[hop.number - 1], flight_time(hop.energy))
  }

  lengths
}

// The number of the first beat with a touch from which two or more hops follow.
fn first_fork(river: River) -> Int? {
  var numbers = List<Int>()
  for at, followers in river.follower_counts() {
    if followers >= 2 { numbers.push(river.hops[at].number) }
  }

  numbers.min()
}
