// Checks that films which are pasted into one web page each look as they do alone.
import ./grammar
import ./playing_film
import ./river { River }
import ./samples { AnyFilm, Rules, SmallLimit }
import ./scenes { StripFrame }
import ./starters
import ./strip
import ./svg

test "a fern that's pasted below an elm is still a fern" {
  [elm, fern] = [starters.rules(:elm), starters.rules(:fern)].map(rules => {
    playing_film.svg(River(grammar.parse(rules), 1, 30), none, 1, :stopped_at(Int.max_value()))
  }) else panic("there are two films")

  expect svg.view(fern, above: [elm]) == svg.view(fern)
}

test "a title that looks like an id is shown as it was written" {
  title = each("url(#gate)", "a id=\"gate\"", "a href=\"#gate\"", "fill=\"url(#gate)\"")
  page = svg.view(strip.svg(River(grammar.parse("a -> sinks"), 1, 1), title, 1))
  card = page.windows[Int(StripFrame.title)]
  expect card.marks.any(mark => mark.words.replace("&quot;", "\"") == "or, {title}")
}

type Output = strip | playing | still(u8)

// All that a picture is made from.
data Run { any: AnyFilm, title: Text?, output: Output }

fn Run.picture(self) -> Text {
  river = @any.river()
  match @output {
    :strip => strip.svg(river, @title, @any.seed)
    :playing => playing_film.svg(river, @title, @any.seed, :playing)
    :still(time) => playing_film.svg(river, @title, @any.seed, :stopped_at(time))
  }
}

type Change =
  | nothing
  | rules(Rules)
  | seed(Int)
  | limit(SmallLimit)
  | title(Text?)
  | output(Output)
  | everything(Run)

fn Run.after(self, change: Change) -> Run {
  var run = self
  match change {
    :nothing => {}
    :rules(rules) => run.any.rules = rules
    :seed(seed) => run.any.seed = seed
    :limit(limit) => run.any.limit = limit
    :title(title) => run.title = title
    :output(output) => run.output = output
    :everything(other) => run = other
  }

  run
}

test "a picture looks the same below any other, however little they differ" (
  run: Run,
  change: Change,
  time: u8,
) {
  (first, second) = (run.picture(), run.after(change).picture())
  expect svg.view(second, time, above: [first]) == svg.view(second, time)

  // The viewer doesn't see all that a browser takes by id, such as a filter or a gradient's colors.
  expect first == second or not svg.ids(first).has_any(svg.ids(second))
}
