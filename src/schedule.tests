test "a time is whole seconds, perhaps with one decimal" {
  (text, tenths) =
    each(("0", 0), ("7", 70), ("7.2", 72), ("007.0", 70), ("{"0".repeat(40)}1.5", 15))
  expect Time.read(text) == Time { tenths }
}

test "a time that's too large to hold is the end" {
  expect Time.read(each("end", "922337203685477581", "9".repeat(40) + ".9")) == last_time
}

test "nothing else is a time" {
  text = each(
    "",
    ".",
    "7.25",
    "7.",
    ".5",
    "-1",
    "+5",
    "1e3",
    "1.2.3",
    "7,5",
    " 7",
    "7s",
    "7.x",
    "End",
    "\u{667}",
  )
  expect Time.read(text) is none
}
