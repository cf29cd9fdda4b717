// The rules for what a skip can become, and how they're read from text.
import unicode

// The share of its parent's energy that a hop keeps. It's never all of it.
pub type Share = Int where 1 <= it <= 99
pub type Percent = Int where 0 <= it <= 100

// An angle, which is positive toward the right of the picture.
pub type Degrees = Int where -180 <= it <= 180
pub type Wobble = Int where 0 <= it <= 90

// One thing that a skip can become.
pub data Outcome {
  rule: Size,
  keeps: Share,
  veer: Degrees = 0,
  spin: Degrees? = none,  // Without one, the hop has its parent's spin.
  drift: Percent = 0,
  mirrors: Bool = false,
}

// A rule with no outcomes always sinks.
pub data Rule { name: Text, line: Int, outcomes: List<Outcome> }

// Its words are one space apart.
pub data Title { text: Text, line: Int }

// The first rule is the throw.
pub data Grammar { title: Title?, spin: Degrees, wobble: Wobble, rules: List<Rule> }

pub table Problem | message: Str {
  not_utf8        | "this isn't UTF-8 text"
  no_rules        | "there are no rules; try one such as: hop -> hop 80% left 20, hop 70% right 30"
  unknown_line    | "expected a rule (NAME -> ...), or a title, spin or wobble"
  bad_name        | "expected a one-word name before the ->"
  repeated        | "this was already given"
  empty_outcome   | "expected what the skip becomes, or the word sinks"
  unknown_skip    | "this skip has no rule"
  bad_share       | "expected the energy that the hop keeps, from 1% to 99%"
  too_calm        | "--calm raises this share above 99%, and every hop has to lose some energy"
  bad_turn        | "expected left or right, and then degrees from 0 to 180"
  bad_drift       | "expected a drift from 0% to 100%"
  bad_wobble      | "expected a wobble from 0 to 90"
  unknown_word    | "expected left, right, spin, drift or mirror, or a comma"
  long_title      | "a title can have at most 100 characters"
}

// `word` is the word at fault, or empty if no one word is.
pub data Mistake { line: Int, problem: Problem, word: Text = "" }

pub fn Mistake.describe(self) -> Text {
  at_word = if @word.is_empty() { "" } else { "at '{@word}': " }
  "line {@line}: {at_word}{@problem.message}"
}

const default_spin = 3
const default_wobble = 4
const max_title_characters = 100

// What `words` splits at.
const whitespace = ascii_set(" \t\n\r\u{c}")

// A line that isn't blank, without its comment.
type Line { number: Int, text: Str }

// LF, CR LF and a lone CR each end one line. Anything that looks for lines goes through this.
fn with_lf_endings(source: [u8]) -> List<u8> { source.replace("\r\n", "\n").replace("\r", "\n") }

// The text is as it was written, line endings and all.
pub fn decode(source: [u8]) -> Text {
  if source.utf8() is some(text) { return text }
  index = with_lf_endings(source).split('\n').list().find_where(line => line.utf8() is none)
    else panic("a line break is never part of a character")
  fail Mistake { line: index + 1, problem: :not_utf8 }
}

pub fn parse(source: Str) -> Grammar uses nothing {
  text = with_lf_endings(source).into_text() else panic("a line break is never part of a character")
  lines = meaningful_lines(text)
  names = rule_names(lines)
  var grammar = Grammar { title: none, spin: default_spin, wobble: default_wobble, rules: [] }
  var settings = Set<Text>()
  for line in lines {
    if line.sides() is some((name, outcomes)) {
      grammar.rules.push(Rule {
        name: name.trim(),
        line: line.number,
        outcomes: line.outcomes(outcomes, names),
      })

      continue
    }

    words = line.text.words().list()
    if settings.has(words[0]) { fail line.mistake(:repeated, words[0]) }
    settings.add(words[0])
    match words {
      ["title", _, ..] => grammar.title = Title { text: words[1..].join(" "), line: line.number }
      ["spin", side, degrees] => grammar.spin = line.turn(side, degrees)
      ["spin", ..] => fail line.mistake(:bad_turn)
      ["wobble", amount] => grammar.wobble = wobble(amount) else fail line.mistake(:bad_wobble)
      ["wobble", ..] => fail line.mistake(:bad_wobble)
      else => fail line.mistake(:unknown_line, words[0])
    }
  }

  if grammar.rules.is_empty() { fail Mistake { line: 1, problem: :no_rules } }
  grammar
}

// A longer title would be set too small to read. This is no part of `parse`, since such rules can
// still be printed, and are safe from --out.
pub fn Grammar.check_title(self) {
  if @title is some(title) and unicode.grapheme_count(title.text) > max_title_characters {
    fail Mistake { line: title.line, problem: :long_title }
  }
}

pub fn reads_as_rules(source: [u8]) -> Bool {
  _ = parse(decode(source)) catch _ { return false }
  true
}

// This is false only if `start` has a mistake that nothing after it could mend.
pub fn may_begin_rules(start: [u8]) -> Bool {
  (whole_lines, some(_)) = with_lf_endings(start).cut_last('\n') else return true
  _ = parse(decode(whole_lines)) catch e { return e.problem is :no_rules | :unknown_skip }
  true
}

fn meaningful_lines(source: Str) -> List<Line> {
  var lines = List<Line>()
  for index, whole in source.trim_prefix("\u{feff}").lines() {
    text = without_comment(whole).trim()
    if not text.is_empty() { lines.push(Line { number: index + 1, text }) }
  }

  lines
}

// A line that begins with `title ->` is a rule named title.
fn is_title(line: Str) -> Bool {
  line.words().first() == "title" and line.words().get(1)?.starts_with("->") != true
}

// In a title, only a # that's a whole word starts a comment.
fn without_comment(line: Str) -> Str {
  if not is_title(line) { return line.cut('#').0 }
  var at = 0
  for word in line.split_in(whitespace) {
    if word == "#" { return line[..at] }
    at += word.size + 1
  }

  line
}

// What's before and after the arrow, if this is a rule.
fn Line.sides(self) -> (Str, Str)? {
  if is_title(@text) { return none }
  (before, after) = @text.cut_text("->")
  (before, try after)
}

// Numbers the rules before any is read, since a rule may name a later one.
fn rule_names(lines: [Line]) -> Map<Text, Size> {
  var names = Map<Text, Size>()
  for line in lines {
    (before, _) = line.sides() else continue
    [name] = before.words().list() else fail line.mistake(:bad_name)
    if names.has(name) { fail line.mistake(:repeated, name) }
    names.put(name, names.size)
  }

  names
}

fn Line.mistake(self, problem: Problem, word: Str = "") -> Mistake {
  Mistake { line: @number, problem, word }
}

fn Line.outcomes(self, outcomes: Str, names: Map<Text, Size>) -> List<Outcome> {
  if outcomes.trim() == "sinks" { return [] }
  outcomes.split(',').map(text => @outcome(text.words().list(), names))
}

// Reads the words of an outcome, such as `veer 60% left 30 spin right 5`.
fn Line.outcome(self, words: [Str], names: Map<Text, Size>) -> Outcome {
  name = words.first() else fail @mistake(:empty_outcome)
  rule = names.get(name) else fail @mistake(:unknown_skip, name)
  amount = words.get(1) else fail @mistake(:bad_share, name)
  keeps = share(amount) else fail @mistake(:bad_share, amount)

  var outcome = Outcome { rule, keeps }, given = Set<Text>(), at = 2
  while at < words.size {
    word = words[at]
    subject = if word == "right" { "left" } else { word }  // A hop veers only one way.
    if given.has(subject) { fail @mistake(:repeated, word) }
    given.add(subject)
    match words[at..] {
      ["left" | "right", degrees, ..] => {
        outcome.veer = @turn(word, degrees)
        at += 2
      }
      ["spin", side, degrees, ..] => {
        outcome.spin = @turn(side, degrees)
        at += 3
      }
      ["left" | "right" | "spin", ..] => fail @mistake(:bad_turn, word)
      ["drift", part, ..] => {
        outcome.drift = percent(part) else fail @mistake(:bad_drift, part)
        at += 2
      }
      ["drift"] => fail @mistake(:bad_drift, word)
      ["mirror", ..] => {
        outcome.mirrors = true
        at += 1
      }
      else => fail @mistake(:unknown_word, word)
    }
  }

  outcome
}

fn Line.turn(self, side: Str, degrees: Str) -> Degrees {
  if side is not "left" | "right" { fail @mistake(:bad_turn, side) }
  number = degrees.parse_digits(10) else fail @mistake(:bad_turn, degrees)
  angle = Degrees.of(number) else fail @mistake(:bad_turn, degrees)
  if side == "left" { -angle } else { angle }
}

fn percent(word: Str) -> Percent? {
  digits = try word.strip_suffix("%")
  Percent.of(try digits.parse_digits(10))
}

fn share(word: Str) -> Share? { Share.of(try percent(word)) }

fn wobble(word: Str) -> Wobble? { Wobble.of(try word.parse_digits(10)) }
