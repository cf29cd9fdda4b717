import ./scenes { title_size }

expect before_crossing(1830).text().contains(">1,830 ways, it sank.<")
expect before_crossing(1).text().contains(">1 way, it sank.<")
expect not before_crossing(0).text().contains("sank")

test "a title is only text, whatever is in it" {
  expect first("<script>Oak & Ash", 7).text().contains(">or, &lt;script&gt;Oak &amp; Ash<")
}

test "a long line is set smaller, and a short one isn't" {
  expect line("x".repeat(96), 0, 72, :italic).text().contains("font-size=\"20\"")
  expect line("The Elm", 0, 72, :italic).text().contains("font-size=\"72\"")
}

// The widths of the printable ASCII characters, from the space on, in hundredths of the font's
// size. Chromium measured them in Liberation Serif Italic.
const measured: List<Int> = [
  25, 33, 42, 50, 50, 83, 78, 21, 33, 33, 50, 67, 25, 33, 25, 28, 50, 50, 50, 50, 50, 50, 50, 50,
  50, 50, 33, 33, 67, 67, 67, 50, 92, 61, 61, 67, 72, 61, 61, 72, 72, 33, 44, 67, 56, 83, 67, 72,
  61, 72, 61, 50, 56, 72, 61, 83, 61, 56, 56, 39, 28, 39, 42, 50, 33, 50, 50, 44, 50, 44, 28, 50,
  50, 28, 28, 44, 28, 72, 50, 50, 50, 50, 39, 39, 28, 50, 44, 67, 44, 44, 39, 40, 27, 40, 54,
]

fn size_of(title: Str) -> F64 { title_size(first(title, 1).text()) }

// The ornaments begin just over 500 from the middle of the card.
fn expect_clear_of_ornaments(title: Str) {
  hundredths = "or, {title}".bytes.sum(letter => measured[letter - ' '])
  expect size_of(title) * F64(hundredths) / 100 < 1000
}

test "a title in capitals stays clear of the ornaments" {
  expect_clear_of_ornaments("THE GREAT WEEPING WILLOW")
}

type Printable = u8 where ' ' <= it <= '~'
type Repeats = Int where 1 <= it <= 40

test "any title stays clear of the ornaments" (letters: [Printable; 3], repeats: Repeats) {
  var word = ""
  for letter in letters { word.push(letter) }
  expect_clear_of_ornaments(word.repeat(repeats))
}

test "no character is wider than a card allows for" {
  expect_clear_of_ornaments("{Char(u8(each(32..=126)))}".repeat(80))
}

test "a title of any length up to 100 is given a size, and one that fits" {
  title = "o".repeat(each(1..=100))
  expect_clear_of_ornaments(title)
  expect not first(title, 1).text().contains("font-size=\"0\"")
}

test "a title with keycaps is set as it is with waves in their place" {
  keycaps = "14159265358979".chars.map(digit => "{digit}\u{fe0f}\u{20e3}").join("")
  waves = "🌊".repeat(14)
  expect size_of("Pi 3\u{fe0f}\u{20e3}.{keycaps} Skips") == size_of("Pi 🌊.{waves} Skips")
}

// Characters of several parts, and their widths as Chromium measured them, with Noto Color Emoji.
table Compound | text: Str                                     | hundredths: Int {
  keycap       | "3\u{fe0f}\u{20e3}"                           | 125
  bare_keycap  | "#\u{20e3}"                                   | 87
  emoji_digit  | "3\u{fe0f}"                                   | 125
  emoji_letter | "\u{2139}\u{fe0f}"                            | 125
  flag         | "\u{1f1eb}\u{1f1f7}"                          | 125
  family       | "\u{1f468}\u{200d}\u{1f469}\u{200d}\u{1f467}" | 125
  toned_thumb  | "\u{1f44d}\u{1f3fd}"                          | 125
  toned_letter | "a\u{1f3fd}"                                  | 87
  accented     | "e\u{301}"                                    | 44
}

test "a title of emoji and accents stays clear of the ornaments" (
  compounds: [Compound; 3],
  repeats: Repeats,
) {
  title = compounds.map(compound => compound.text).join("").repeat(repeats)
  hundredths = "or, ".bytes.sum(letter => measured[letter - ' '])
    + repeats * compounds.sum(compound => compound.hundredths)
  expect size_of(title) * F64(hundredths) / 100 < 1000
}

test "every emoji has as much room as a wave, whatever it begins with" {
  ranges = unicode.property_ranges("Emoji") else panic("Unicode lists its emoji")
  for range in ranges.chunks(2) {
    for code in range[0]..=range[1] {
      emoji = Char.of(u32(code)) else panic("an emoji is a character")

      // A skin tone is no character by itself, but part of the one before.
      base = if emoji is '\u{1f3fb}'..='\u{1f3ff}' { "\u{1f44d}" } else { "" }
      expect size_of("{base}{emoji}\u{fe0f}.".repeat(20)) == size_of("🌊.".repeat(20))
    }
  }
}

test "an accent takes no room" {
  expect size_of("e\u{301}".repeat(60)) == size_of("e".repeat(60))
}
