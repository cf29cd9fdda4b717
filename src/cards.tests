expect before_crossing(1830).text().contains(">1,830 ways, it sank.<")
expect before_crossing(1).text().contains(">1 way, it sank.<")
expect not before_crossing(0).text().contains("sank")

test "a title is only text, whatever is in it" {
  expect opening("<script>Oak & Ash", 7).text().contains(">or, &lt;script&gt;Oak &amp; Ash<")
}

test "a long line is set smaller, and a short one isn't" {
  expect line("x".repeat(96), 0, 72, :italic).text().contains("font-size=\"20\"")
  expect line("The Elm", 0, 72, :italic).text().contains("font-size=\"72\"")
}

// The widths of the printable ASCII characters, from the space on, in hundredths of the font's
// size. Chromium measured them in Liberation Serif Italic.
const measured: List<Int> = [
  25, 33, 42, 50, 50, 83, 78, 21, 33, 33, 50, 67, 25, 33, 25, 28, 50, 50, 50, 50, 50, 50, 50, 50,
  50, 50, 33, 33, 67, 67, 67, 50, 92, 61, 61, 67, 72, 61, 61, 72, 72, 33, 44, 67, 56, 83, 67, 72,
  61, 72, 61, 50, 56, 72, 61, 83, 61, 56, 56, 39, 28, 39, 42, 50, 33, 50, 50, 44, 50, 44, 28, 50,
  50, 28, 28, 44, 28, 72, 50, 50, 50, 50, 39, 39, 28, 50, 44, 67, 44, 44, 39, 40, 27, 40, 54,
]

fn size_of(title: Str) -> F64 {
  byline = opening(title, 1).text().cut_text("\" font-style=\"italic\">or, ").0
  byline.cut_last('"').1?.to_float() else panic("the title has no size")
}

// The ornaments begin just over 500 from the middle of the card.
fn expect_clear_of_ornaments(title: Str) {
  hundredths = "or, {title}".bytes.sum(letter => measured[letter - ' '])
  expect size_of(title) * F64(hundredths) / 100 < 1000
}

test "a title in capitals stays clear of the ornaments" {
  expect_clear_of_ornaments("THE GREAT WEEPING WILLOW")
}

type Printable = u8 where ' ' <= it <= '~'
type Repeats = Int where 1 <= it <= 40

test "any title stays clear of the ornaments" (letters: [Printable; 3], repeats: Repeats) {
  var word = ""
  for letter in letters { word.push(letter) }
  expect_clear_of_ornaments(word.repeat(repeats))
}

test "no character is wider than a card allows for" {
  expect_clear_of_ornaments("{Char(u8(each(32..=126)))}".repeat(80))
}

test "a title of any length is given a size, and one that fits" {
  title = "o".repeat(each(1, 2, 3, 5, 7) * each(10, 100, 1000, 10_000))
  expect_clear_of_ornaments(title)
  expect not opening(title, 1).text().contains("font-size=\"0\"")
}

test "a title with keycaps is set as it is with waves in their place" {
  keycaps = "14159265358979".chars.map(digit => "{digit}\u{fe0f}\u{20e3}").join("")
  expect size_of("Pi 3\u{fe0f}\u{20e3}.{keycaps} Skips") == size_of("Pi 🌊.{"🌊".repeat(14)} Skips")
}
