test "reads settings, rules and every word of an outcome" {
  source = """
    # A comment, and then a blank line.

    title The  Old Oak
    spin left 7
    wobble 0
    leap -> leap 80%, veer 60% left 30 mirror,veer 55% drift 20% spin right 9 right 25  # three
    veer->sinks
    """
  leap = Rule {
    name: "leap",
    line: 6,
    outcomes: [
      Outcome { rule: 0, keeps: 80 },
      Outcome { rule: 1, keeps: 60, veer: -30, mirrors: true },
      Outcome { rule: 1, keeps: 55, veer: 25, spin: 9, drift: 20 },
    ],
  }

  veer = Rule { name: "veer", line: 7, outcomes: [] }
  expect parse(source) == Grammar {
    title: Title { text: "The Old Oak", line: 3 },
    spin: -7,
    wobble: 0,
    rules: [leap, veer],
  }
}

test "a stone spins and wobbles a little unless the rules say otherwise" {
  expect parse("a -> sinks") == Grammar {
    title: none,
    spin: 3,
    wobble: 4,
    rules: [Rule { name: "a", line: 1, outcomes: [] }],
  }
}

expect parse("\u{feff}a -> a 50%\r\n") == parse("a -> a 50%")

fn refusal(source: Str) -> (Int, Problem, Text) {
  _ = parse(source) catch e { return (e.line, e.problem, e.word) }
  panic("the rules were accepted")
}

test "a hop can't keep all of its energy, or gain any" {
  amount = each("100%", "120%", "0%", "-5%", "80", "0.8", "99999999999999999999999%")
  expect refusal("\na -> a {amount}") == (2, :bad_share, amount)
}

test "each mistake is reported with its line and word" {
  expect refusal("# nothing") == (1, :no_rules, "")
  expect refusal("a -> sinks\nhello there") == (2, :unknown_line, "hello")
  expect refusal("long leap -> sinks") == (1, :bad_name, "")
  expect refusal("-> sinks") == (1, :bad_name, "")
  expect refusal("a -> sinks\n\na -> a 5%") == (3, :repeated, "a")
  expect refusal("wobble 1\nwobble 2") == (2, :repeated, "wobble")
  expect refusal("a -> a 5% left 1 right 2") == (1, :repeated, "right")
  expect refusal("a ->") == (1, :empty_outcome, "")
  expect refusal("a -> a 5%,") == (1, :empty_outcome, "")
  expect refusal("a -> b 5%") == (1, :unknown_skip, "b")
  expect refusal("a -> a") == (1, :bad_share, "a")
  expect refusal("a -> a 5% left") == (1, :bad_turn, "left")
  expect refusal("a -> a 5% left 181") == (1, :bad_turn, "181")
  expect refusal("a -> a 5% spin up 4") == (1, :bad_turn, "up")
  expect refusal("spin 4") == (1, :bad_turn, "")
  expect refusal("a -> a 5% drift 101%") == (1, :bad_drift, "101%")
  expect refusal("wobble 91") == (1, :bad_wobble, "")
  expect refusal("a -> a 5% a 6%") == (1, :unknown_word, "a")
}

test "a comma that's left out before a skip named veer is reported as that" {
  rules = "leap -> veer 62% left 35 veer 55% right 42\nveer -> sinks"
  expect refusal(rules) == (1, :unknown_word, "veer")
}

test "a word that an outcome doesn't know is reported as that, whatever came before it" (
  word: Text,
) {
  before = each("", "left 1", "right 1", "spin left 1", "drift 1%", "mirror")
  is_plain = not word.is_empty() and word.bytes.all(letter => letter.is_letter())
  if is_plain and word is not "left" | "right" | "spin" | "drift" | "mirror" {
    expect refusal("a -> a 5% {before} {word}") == (1, :unknown_word, word)
  }
}

test "bytes that aren't UTF-8 are reported with their line" {
  good = "title Öl\r\n\na -> sinks # "
  expect decode(good) == good
  expect decode(concat([good, [u8(0xc3)], "\nwobble 1"])) fails Mistake {
    line: 3,
    problem: :not_utf8,
    ..,
  }
}

test "blank lines and comments count toward a mistake's line" (before: u8, after: u8) {
  mistake = each("hello", "b -> c 5%", "a -> sinks", "two words -> sinks", "wobble 91")
  source = "a -> sinks\n" + "# note\r\n\n".repeat(before) + mistake + "\n".repeat(after)
  expect refusal(source).0 == 2 + 2 * Int(before)
}

test "damaged rules are refused, or name only rules that exist" (position: u16, new_byte: u8?) {
  var source =
    copy "title T\nspin left 2\nwobble 3\na -> b 9% left 4 drift 5%, a 8%\nb -> sinks".bytes
  index = Int(position) % source.size
  if new_byte is some(byte) { source[index] = byte } else { source.truncate(index) }
  grammar = parse(source.utf8_lossy()) catch mistake {
    expect 1 <= mistake.line <= 6
    return
  }

  expect grammar.rules.all(rule => rule.outcomes.all(outcome => outcome.rule < grammar.rules.size))
}

test "wherever rules are cut short, they may still be the beginning of rules" {
  source = "\u{feff}# Öl\r\n\ntitle T\nspin left 2\na -> b 9% left 4, a 8%\nwobble 3\nb -> sinks\n"
  expect reads_as_rules(source)
  for size in 0..=source.size { expect may_begin_rules(source.bytes[..size]) }
}

expect not may_begin_rules("<svg>\n<title>")

// Everything that means something elsewhere in rules, and some that doesn't.
table Piece | text: Str {
  hash      | "#"
  arrow     | "->"
  dash      | "-"
  comma     | ","
  share     | "50%"
  title     | "title"
  sinks     | "sinks"
  letters   | "Öl"
}

data Word { first: Piece, rest: List<Piece> }

fn Word.spelled(self) -> Text { @first.text + @rest.map(piece => piece.text).join("") }

test "a title keeps every word up to its comment, and changes nothing else" (drawn: List<Word>) {
  words = drawn.map(word => word.spelled()).filter(word => word != "#")
  if words.is_empty() or words[0].starts_with("->") { return }

  gap = each(" ", "\t ")
  comment = each("", " #", "\t# a -> b # c")
  expect parse("a -> a 50%\n{gap}title{gap}{words.join(gap)}{comment}\r\n")
    == Grammar { ..parse("a -> a 50%"), title: Title { text: words.join(" "), line: 2 } }
}

test "a rule can be named title" {
  start = each("title -> ", "title ->", "title->", "title-> ")
  rule = Rule { name: "title", line: 2, outcomes: [Outcome { rule: 0, keeps: 70, veer: -20 }] }
  expect parse("title Here -> There\n{start}title 70% left 20 #a rule named title\n") == Grammar {
    title: Title { text: "Here -> There", line: 1 },
    spin: 3,
    wobble: 4,
    rules: [rule],
  }
}

test "outside a title, any # starts a comment" (word: Word) {
  line = each("", "wobble 2", "spin left 1 ", "b -> a 5%", "title -> sinks", "titles -> sinks")
  expect parse("a -> sinks\n{line}#{word.spelled()}") == parse("a -> sinks\n{line}")
}

test "a title needs a word, and can be given only once" {
  line = each("title", "title #", "title # draft", "title # -> sinks", "title#2 Oak")
  expect refusal("a -> sinks\n{line}") == (2, :unknown_line, "title")
  expect refusal("title #1\ntitle a -> b") == (2, :repeated, "title")
}

table Ending | text: Str {
  lf         | "\n"
  cr_lf      | "\r\n"
  cr         | "\r"
}

// Lines of every kind, with a mistake for each stage of reading.
table Sample | text: Str {
  blank      | ""
  comment    | "# note"
  title      | "title Opus #2"
  noted      | "title Mine # draft"
  wobble     | "wobble 0"
  fork       | "a -> a 70% left 20, b 60% # fork"
  sinking    | "b -> sinks"
  bad_name   | "two words -> sinks"
  bad_share  | "c -> c 0%"
  not_utf8   | "# Öl"  // This loses half of its Ö.
}

fn written(lines: [(Sample, Ending)]) -> List<u8> {
  var source = List<u8>()
  for (sample, ending) in lines {
    source.extend(sample.text.bytes.filter(byte => byte != 0xc3))

    // A CR and then an LF would be a single ending.
    if source.last() == '\r' and ending is :lf { source.push(' ') }
    source.extend(ending.text)
  }

  source
}

type Reading = rules(Grammar) | mistake(Mistake)

fn reading(source: [u8]) -> Reading {
  rules = parse(decode(source)) catch mistake { return :mistake(mistake) }
  :rules(rules)
}

test "however lines end, they make the same rules or the same mistake" (
  drawn: List<(Sample, Ending)>,
  last: Ending,
) {
  // Most lists have a mistake, so each of their beginnings is tried too.
  for count in 0..=drawn.size {
    lines = drawn[..count].list() + [(Sample.sinking, last)]
    source = written(lines)
    usual = reading(written(lines.map(line => (line.0, Ending.lf))))
    expect reading(source) == usual and reads_as_rules(source) == (usual is :rules(_))
    if usual is :rules(_) {
      for size in 0..=source.size { expect may_begin_rules(source[..size]) }
    }
  }
}
