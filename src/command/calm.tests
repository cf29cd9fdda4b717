// What --calm does to a film, and what it refuses.
import server/scenarios { CommandResult, run_command, write_file }
import ../calm { Calm }
import ../main { filmed_outputs, with_tool }
import ../samples { SmallLimit, fork, halves, halves_sheet, lively, steady }

test "flights last longer on calmer water" with scenarios {
  calmer = """
    0.0 title
    4.0 one stone
    6.0 beat 1: 1 flying, 0 sinking
    8.0 beat 2: 1 flying, 0 sinking
    9.2 stillness
    11.2 card: one way
    14.2 bright 1: a
    16.2 bright 2: b
    17.4 bright 3: c
    18.2 end

    """
  with_tool(() => {
    expect run_command("- --cues --calm 0", input: halves) == CommandResult { stdout: halves_sheet }
    expect run_command("- --cues --calm 10", input: halves) == CommandResult { stdout: calmer }
  })
}

test "another hop may land on calmer water" with scenarios {
  rules = """
    leap -> long 60% left 10, short 40% right 10
    long -> sinks
    short -> plop 30%
    plop -> sinks
    """
  sheet = """
    0.0 title
    4.0 one stone
    6.0 beat 1: 1 flying, 0 sinking
    8.0 card: every way
    11.0 beat 2: 2 flying, 1 sinking
    12.6 stillness
    14.6 card: one way
    17.6 bright 1: leap
    19.6 bright 2: short
    20.8 bright 3: plop
    21.4 end

    """
  with_tool(() => {
    expect run_command("- --cues", input: steady(rules)).stdout.contains("bright 2: long")
    expect run_command("- --cues --calm 20", input: steady(rules))
      == CommandResult { stdout: sheet }
  })
}

test "a file's rules are calmed within --hops, and printed as they were written" with scenarios {
  mine = steady("a -> a 70% left 20, a 60% right 30 drift 40% # mine\n")
  sheet = """
    0.0 title
    4.0 one stone
    6.0 beat 1: 1 flying, 0 sinking
    8.0 card: every way
    11.0 beat 2: 2 flying, 0 sinking
    12.5 beat 3: 3 flying, 3 sinking
    13.5 stillness
    15.5 card: one way
    18.5 bright 1: a
    20.5 bright 2: a
    22.0 bright 3: a
    23.2 end

    """
  with_tool(() => {
    write_file("mine", mine)
    expect run_command("mine --cues --calm 5 --hops 7") == CommandResult { stdout: sheet }
    expect run_command("mine --print-rules --calm 5") == CommandResult { stdout: mine }
  })
}

// Edits the text of rules as a person would, raising every percentage that isn't a drift.
fn raised_by_hand(rules: Str, points: Int) -> Text {
  var raised = ""
  pieces = rules.split('%').list()
  for piece in pieces[..pieces.size - 1] {
    (before, digits) = piece.cut_last(' ')
    number = digits?.to_int() else panic("every % follows a number")
    raised.add("{before} {if before.ends_with("drift") { number } else { number + points }}%")
  }

  raised + pieces[pieces.size - 1]
}

// `source` chooses the rules, and is empty for the seed's. A refusal has to name the same line.
fn expect_as_by_hand(source: Str, points: Calm, seed: Int, options: Str) {
  written = run_command("--seed {seed} --print-rules {source}", input: fork).stdout
  by_hand = run_command("--seed {seed} {options} -", input: raised_by_hand(written, points))
  calmed = run_command("--seed {seed} {options} --calm {points} {source}", input: fork)
  expect calmed.exit_code == by_hand.exit_code and calmed.stdout == by_hand.stdout
  expect calmed.stderr.cut_text(" at ").0 == by_hand.stderr.cut_text(" at ").0
}

test "every output on calmer water is that of the shares raised by hand" with scenarios {
  source = each("fork", "-", "--tree willow")
  output = each(filmed_outputs(still_at: "12.5"))
  with_tool(() => expect_as_by_hand(source, 3, 5, "--hops 20 {output}"))
}

test "any calm is filmed or refused just as the shares raised by hand are" (
  points: Calm,
  seed: Int,
  limit: SmallLimit,
) with scenarios {
  source = each("", "--tree willow", "--tree elm", "--tree fern")
  with_tool(() => expect_as_by_hand(source, points, seed, "--hops {limit} --cues"))
}

test "--calm 0 changes no output" with scenarios {
  command = "--tree willow --hops 20 " + each(filmed_outputs(still_at: "end"))
  with_tool(() => {
    expect run_command("{command} --calm 0")
      == CommandResult { stdout: run_command(command).stdout }
  })
}

test "--calm is a whole number from 0 to 20" with scenarios {
  wrong = each("21", "2.5", "-1", "5%", "99999999999999999999", "21 --print-rules")
  with_tool(() => {
    run = run_command("fork --calm {wrong}")
    expect run.exit_code == 2 and run.stdout == "" and run.stderr.contains("calm")
  })
}

test "a share of 0% is a mistake on calmer water too" with scenarios {
  with_tool(() => {
    run = run_command("- --calm 10", input: "a -> b {each(50, 95)}%\nb -> b 0%\n")
    expect run.exit_code == 1 and run.stdout == "" and run.stderr.contains("line 2: at '0%'")
  })
}

test "a share that's raised too high is reported, and can still be printed" with scenarios {
  with_tool(() => {
    write_file("lively", lively)
    expect run_command("lively --calm 5 -o old.svg") == CommandResult {
      exit_code: 1,
      stderr: "stone: line 2: at '95%': --calm raises this share above 99%, "
        + "and every hop has to lose some energy\n",
    }

    expect run_command("lively --calm 5 --print-rules") == CommandResult { stdout: lively }
  })
}
