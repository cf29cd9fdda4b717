// Puts the playing film together, shot by shot, in a single frame.
import markup
import random
import ./camera { Camera }
import ./cards
import ./crossing { Parts }
import ./ghosts { RingAddresses, RingKind, Ring, Thread }
import ./projector { Leg, Projector }
import ./river { River }
import ./scenery
import ./schedule { Schedule, Span }
import ./stage
import ./stock { Frame }

// How long a ring takes to open, and a scattering of dust stays, in tenths of a second.
const ring_opening_time = 5
const wear_time = 2

// There are enough scatterings that the eye doesn't notice them come round again.
const wear_count = 17

pub fn svg(river: River, title: Text?, seed: Int, projector: Projector) -> Text
    uses markup.any_html {
  camera = Camera(river)
  schedule = Schedule(river)
  var rng = random.new(seed)
  shared: Html = """
    {stage.shared(river, camera, edit rng)}
    {growth(river, camera, schedule, projector)}
    """
  wear = List.filled_by(wear_count, _ => stock.wear(edit rng))
  frame = Frame {
    picture: """
      {stage.scene("<use href=\"#growth\"/>", stage.faded, figure(camera, schedule, projector))}
      {title_cards(river, title, seed, schedule, projector)}
      {projector.flickering(wear_time, schedule.end, wear)}
      """,
    highlight: bright_line(river, camera, schedule, projector),
  }

  stock.screen(shared, frame, edit rng)
}

// The ghosts that take off together and come down together.
data Flock { threads: List<Thread> = [], rings: List<Ring> = [] }

// Defines the ghosts. A flock's rings all refer to shapes of its own, and so they open as one.
fn growth(river: River, camera: Camera, schedule: Schedule, projector: Projector) -> Html {
  var flocks = Map<Span, Flock>()
  ghosts.for_each(river, camera, (at, ghost) => {
    edit flock = flocks.get_or_insert(schedule.flights[at], Flock {})
    flock.threads.extend(ghost.threads)
    flock.rings.push(ghost.ring)
  })

  var shapes: Html = "", drawings: Html = "", number = 0
  for flight, flock in flocks {
    number += 1
    opening = Span { start: flight.end, end: flight.end + ring_opening_time }
    for kind in RingKind.all {
      moving = projector.moved(opening, :opening, "<use href=\"#{kind}\"/>")
      shapes.add("<g id=\"{kind}-{number}\">{moving}</g>\n")
    }

    own_shapes = RingAddresses { blossom: "#blossom-{number}", touch: "#touch-{number}" }
    var rings: Html = ""
    for ring in flock.rings { rings.add(ring.drawing(own_shapes)) }
    drawings.add(projector.traced(flight, flock.threads))
    drawings.add(projector.from(flight.end, rings))
  }

  "{shapes}<g id=\"growth\">{drawings}</g>"
}

fn figure(camera: Camera, schedule: Schedule, projector: Projector) -> Html {
  var poses: Html = "", watch_start = 0
  for shot in schedule.shots {
    drawing = match shot.subject {
      :one_stone => {
        standing = scenery.figure(camera.thrower, :winding_up)
        projector.moved_about(scenery.feet(camera.thrower), shot.span, :winding_up, standing)
      }
      :beat(1) => scenery.figure(camera.thrower, :following_through)
      else => continue
    }

    poses.add(projector.during(shot.span, drawing))
    watch_start = shot.span.end
  }

  watch = Span { start: watch_start, end: schedule.end }
  poses.add(projector.during(watch, scenery.figure(camera.thrower, :watching)))
  poses.add(projector.from(schedule.end, scenery.figure(camera.thrower, :waving)))
  poses
}

// A card covers the whole scene.
fn title_cards(
  river: River,
  title: Text?,
  seed: Int,
  schedule: Schedule,
  projector: Projector,
) -> Html {
  var drawings: Html = ""
  for shot in schedule.shots {
    card = match shot.subject {
      :title => cards.first(title, seed)
      :every_way => cards.branching()
      :one_way => cards.before_crossing(river.ways_that_sank())
      :one_stone | :beat(_) | :stillness | :bright(_) => continue
    }

    drawings.add(projector.during(shot.span, card))
  }

  drawings
}

fn bright_line(river: River, camera: Camera, schedule: Schedule, projector: Projector) -> Html {
  var legs = List<Leg>()
  for shot in schedule.shots {
    if shot.subject is :bright(at) {
      legs.push(Leg { span: shot.span, curve: camera.flight(river, at).curve() })
    }
  }

  whole = crossing.parts(river, camera)
  var splashes = List<Html>()
  for step, splash in whole.splashes {
    // Nothing moves after the end.
    touch = legs[step].span.end
    opening = Span { start: touch, end: min(touch + ring_opening_time, schedule.end) }
    moving = projector.moved_about(legs[step].curve.end, opening, :opening, splash)
    splashes.push(projector.from(touch, moving))
  }

  timed = Parts {
    line: projector.route(legs),
    splashes,
    haze: projector.from(schedule.end, whole.haze),
    stone: projector.from(schedule.end, whole.stone),
  }

  projector.from(legs[0].span.start, timed.drawing())
}
