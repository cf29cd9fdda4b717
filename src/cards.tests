expect before_crossing(1830).text().contains(">1,830 ways, it sank.<")
expect before_crossing(1).text().contains(">1 way, it sank.<")
expect not before_crossing(0).text().contains("sank")

test "a title is only text, whatever is in it" {
  expect opening("<script>Oak & Ash", 7).text().contains(">or, &lt;script&gt;Oak &amp; Ash<")
}

test "a long line is set smaller, and a short one isn't" {
  expect line("x".repeat(96), 0, 72, :italic).text().contains("font-size=\"20\"")
  expect line("The Elm", 0, 72, :italic).text().contains("font-size=\"72\"")
}
