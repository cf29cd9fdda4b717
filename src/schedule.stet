// Times the playing film: its shots, and when each hop is in the air.
//
// Every time is a whole number of tenths of a second from the start of the film.
import ./river { River }
import ./tree { Energy, throw_energy }

// A span owns the instant of its start, and not that of its end.
pub data Span { start: Int, end: Int }

// A beat has the number that its hops have along their branches. A bright shot has its hop's index.
pub type Subject = title | one_stone | beat(Int) | every_way | stillness | one_way | bright(Size)

pub data Shot { subject: Subject, span: Span }

pub data Schedule {
  shots: List<Shot>,    // These are all but the last, which never ends.
  end: Int,             // This is when the last begins.
  flights: List<Span>,  // When each hop is first drawn: in its beat, or as the bright line lands.
}

// It's 2 seconds times the hop's share of the throw's energy, rounded up to a tenth.
fn flight_time(energy: Energy) -> Int { (20 * energy).ceil_div(throw_energy) }

pub fn Schedule.new(river: River) -> Schedule uses nothing {
  var schedule = Schedule { shots: [], end: 0, flights: [] }
  schedule.add(:title, 40)
  schedule.add(:one_stone, 20)

  fork = first_fork(river)
  var takeoffs = List<Int>()
  for index, length in beat_lengths(river) {
    takeoffs.push(schedule.end)
    schedule.add(:beat(index + 1), length)
    if fork == index + 1 { schedule.add(:every_way, 30) }
  }

  schedule.add(:stillness, 20)
  schedule.add(:one_way, 30)
  for at in river.crossing() {
    schedule.add(:bright(at), flight_time(river.hops[at].energy))
  }

  for at, hop in river.hops {
    time = flight_time(hop.energy)
    start = if at == river.winner { schedule.end - time } else { takeoffs[hop.number - 1] }
    schedule.flights.push(Span { start, end: start + time })
  }

  schedule
}

fn Schedule.add(edit self, subject: Subject, length: Int) {
  @shots.push(Shot { subject, span: Span { start: @end, end: @end + length } })
  @end += length
}

// How long each beat lasts, from the first. Every ghost follows a ghost, so none of these is empty.
fn beat_lengths(river: River) -> List<Int> {
  var lengths = List<Int>()
  for at, hop in river.hops {
    if at == river.winner { continue }
    lengths.grow_to(hop.number, 0)
    lengths[hop.number - 1] = max(lengths[hop.number - 1], flight_time(hop.energy))
  }

  lengths
}

// The number of the first beat with a touch from which two or more hops follow.
fn first_fork(river: River) -> Int? {
  var numbers = List<Int>()
  for at, followers in river.follower_counts() {
    if followers >= 2 { numbers.push(river.hops[at].number) }
  }

  numbers.min()
}
