// What --out promises: it never replaces rules, and a run that fails costs no file. test/run.sh
// tries links, pipes and devices too.
import file_details
import server/scenarios {
  CommandResult, check_all_or_nothing, main_host, read_file, read_file_bytes, run_command,
  write_file,
}
import ../main { earlier_film, filmed_outputs, with_tool }
import ../samples { cr_rules, fork, lively, too_long }
import ../seeded

const refused = CommandResult { exit_code: 2, stderr: "stone: --out would overwrite the rules\n" }

test "my rules aren't replaced by their own film" with scenarios {
  with_tool(() => {
    expect run_command("fork -o ./fork") == refused and read_file("fork") == fork
  })
}

test "my rules aren't replaced by a seed's rules, or by a starter's film" with scenarios {
  command =
    each("--seed 10 --print-rules", "--tree elm --hops 20", "--tree fern --still end", "--cues")
  with_tool(() => {
    expect run_command("{command} -o fork") == refused
    expect read_file("fork") == fork
  })
}

test "rules whose lines end in a lone CR are safe from --out" with scenarios {
  with_tool(() => {
    write_file("mine", cr_rules)
    expect run_command("--tree elm --hops 20 -o mine") == refused and read_file("mine") == cr_rules
  })
}

test "rules are safe though --calm would raise a share of theirs too high" with scenarios {
  with_tool(() => {
    write_file("mine", lively)
    expect run_command("fork --calm 5 --hops 3 -o mine") == refused and read_file("mine") == lively
  })
}

test "rules are safe though their title is too long" with scenarios {
  output = each(filmed_outputs(still_at: "7"))
  with_tool(() => {
    write_file("mine", too_long)
    expect run_command("--tree elm --hops 20 -o mine {output}") == refused
    expect read_file("mine") == too_long
  })
}

test "a file is replaced if, and only if, the program doesn't accept it as rules" (
  seed: Int,
  position: u16,
  new_byte: u8?,
) with scenarios {
  command = each("fork", "-", "--tree elm", "--seed {seed}") + each(" --hops 1", " --print-rules")

  // Some of this damage leaves other rules, and the rest makes a mistake.
  whole = seeded.rules(seed).into_bytes()
  var damaged = copy whole
  index = Int(position) % whole.size
  if new_byte is some(byte) { damaged.insert(index, byte) } else { damaged.truncate(index) }
  with_tool(() => {
    output = run_command(command, input: fork).stdout
    for held in [whole, damaged] {
      write_file("mine", held)
      are_rules = run_command("mine --print-rules").exit_code == 0
      saved = run_command("{command} -o mine", input: fork)
      if are_rules and held != output.bytes {
        expect saved == refused and read_file_bytes("mine") == held
      } else {
        expect saved == CommandResult {} and read_file("mine") == output
      }
    }
  })
}

test "rules can be printed onto a file that already holds just those bytes" with scenarios {
  with_tool(() => {
    expect run_command("fork --print-rules -o fork") == CommandResult {}
    expect run_command("- --print-rules -o fork", input: fork) == CommandResult {}
    expect run_command("- --print-rules -o fork", input: "{fork}\n") == refused
    expect run_command("fork --print-rules") == CommandResult { stdout: fork }
  })
}

test "a file that can be written but not read is left alone" with scenarios {
  with_tool(() => {
    main_host().edit_disk(disk => {
      with Fs, Disk, FileInfo, FileControl = edit disk { file_details.chmod("old.svg", 0o200) }
    })

    expect run_command("fork --hops 3 -o old.svg").exit_code == 3
    expect read_file("old.svg") == earlier_film
  })
}

test "rules that are refused cost no file" with scenarios {
  (rules, options) = each(("\na -> a 100%\n", ""), (lively, "--calm 5"), (too_long, ""))
  output = each(filmed_outputs(still_at: "7"))
  with_tool(() => {
    write_file("mine", rules)
    expect run_command("mine -o old.svg {options} {output}").exit_code == 1
    expect read_file("old.svg") == earlier_film and read_file("mine") == rules
  })
}

test "a mistake in the rules is reported before an --out is refused" with scenarios {
  with_tool(() => {
    run = run_command("- -o fork", input: "a -> sinks\ntitle # draft\n")
    expect run.exit_code == 1 and run.stderr.starts_with("stone: line 2: ")
    expect read_file("fork") == fork
  })
}

test "a file that can't be written has its own exit code" with scenarios {
  with_tool(() => {
    expect run_command("fork --hops 3 -o nowhere/new.svg").exit_code == 3
    run = run_command("- --cues -o nowhere/cues.txt", input: "a -> sinks\n")
    expect run.exit_code == 3 and run.stdout == ""
  })
}

test "whatever fails, the saved film is the old one or the new one" with scenarios {
  with_tool(() => check_all_or_nothing("fork --hops 3 -o old.svg"))
}
