// How a title reaches the first card, and when it's too long.
import server/scenarios { CommandResult, read_file, run_command, write_file }
import ../main { filmed_outputs, with_tool }
import ../samples { fork, halves, halves_sheet, too_long }
import ../scenes { title_size }

test "the first card shows a title that has a # or an arrow" with scenarios {
  (written, shown) = each(
    ("Opus #2", "Opus #2"),
    ("#2", "#2"),
    ("Here -> There", "Here -&gt; There"),
    ("Prelude in C# minor # draft", "Prelude in C# minor"),
  )
  with_tool(() => {
    expect run_command("- --hops 1 -o old.svg", input: "title {written}\n{fork}")
      == CommandResult {}
    expect read_file("old.svg")?.contains(">or, {shown}</text>") == true
  })
}

test "a title of 100 characters is filmed, though ten are keycaps and a comment follows"
    with scenarios {
  keycaps = "0123456789".chars.map(digit => "{digit}\u{fe0f}\u{20e3}").join("")
  with_tool(() => {
    expect run_command("- --cues", input: "title {"skip ".repeat(18)} {keycaps} # draft\n{halves}")
      == CommandResult { stdout: halves_sheet }
  })
}

test "a title of 101 characters is refused, and can still be printed" with scenarios {
  output = each(filmed_outputs(still_at: "7"))
  with_tool(() => {
    write_file("long", too_long)
    expect run_command("long -o old.svg {output}") == CommandResult {
      exit_code: 1,
      stderr: "stone: line 2: a title can have at most 100 characters\n",
    }

    expect run_command("long --print-rules") == CommandResult { stdout: too_long }
  })
}

test "any other mistake is reported before a title that's too long" with scenarios {
  mistake = each("b -> b 0%", "b -> c 5%", "two words -> sinks", "title Again", "b -> b 95%")
  with_tool(() => {
    run = run_command("- --calm 5", input: too_long + mistake)
    expect run.exit_code == 1 and run.stderr.starts_with("stone: line 3: ")
  })
}

test "an unused share that --calm raises too high is reported before a long title too"
    with scenarios {
  rules = "title {"skip ".repeat(19)}across\na -> a 94%\nunused -> a 95%\n"
  with_tool(() => {
    run = run_command("- --cues --calm 5", input: rules)
    expect run.exit_code == 1 and run.stdout == "" and run.stderr.starts_with("stone: line 3: ")
  })
}

// Each of these is one character to a reader.
table Glyph | text: Str {
  narrow    | "i"
  wide      | "W"
  escaped   | "&"
  accented  | "e\u{301}"
  keycap    | "#\u{fe0f}\u{20e3}"
  flag      | "\u{1f1eb}\u{1f1f7}"
  family    | "\u{1f468}\u{200d}\u{1f469}\u{200d}\u{1f467}"
}

type TitleSize = Int where 1 <= it <= 1000
type WordSize = Int where 1 <= it <= 200

// A title of `size` characters, if each gap between its words counts as one.
fn title_of(size: Int, glyphs: [Glyph], word_size: WordSize) -> Text {
  List
    .filled_by(size, at => {
      is_gap = at % (word_size + 1) == word_size and at < size - 1
      if is_gap { " \t " } else { glyphs[at % glyphs.size].text }
    })
    .join("")
}

test "a title is set large enough to read, or else refused for having over 100 characters" (
  glyphs: [Glyph; 3],
  word_size: WordSize,
  any_size: TitleSize,
  blank_lines: u8,
) with scenarios {
  output = each(filmed_outputs(still_at: "0"))
  with_tool(() => {
    for size in [100, 101, any_size] {
      title = title_of(size, glyphs, word_size)
      rules = "\n".repeat(blank_lines) + "title  {title}  # draft\na -> sinks"
      run = run_command("- {output}", input: rules)
      if size > 100 {
        expect run.exit_code == 1 and run.stdout == ""
        expect run.stderr.contains("line {Int(blank_lines) + 1}: ") and run.stderr.contains("100")
        continue
      }

      expect run.exit_code == 0
      if output != "--cues" { expect title_size(run.stdout) >= 7.5 }
    }
  })
}
