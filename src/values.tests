test "a number is written in one way, with its unit" {
  expect tidy(each("5", " 5 ", "05", "5.0", "5.", "5s", "5.00 s", "5\u{a0}s"), "s") == "5 s"
  expect tidy(each(".5", "0.50"), "s") == "0.5 s"
  expect tidy(each("0", "-0.0"), "s") == "0 s"
  expect tidy("100", "s") == "100 s" and tidy("-02.050", "Hz") == "-2.05 Hz"
  expect tidy(each("80", "80 %"), "%") == "80%"
}

test "anything else is only trimmed" {
  typed = each("Off", "500 ms", "1,000", "1.2.3", ".", "-", "s")
  expect tidy(" {typed} ", "s") == typed
  expect tidy("1.10", "") == "1.10"
}

test "a blank value is refused, whichever spaces it's made of" {
  expect read_value(each("", " ", "\u{a0}"), "s") fails e and e.kind is :invalid
}

test "tidying a value again doesn't change it" (typed: Text, whole: i16, fraction: u8) {
  once = tidy(each(copy typed, "{whole}.{fraction}"), "s")
  expect tidy(once, "s") == once
}

test "tidying never changes how much a number is" (whole: i16, fraction: u8, zeros: u8) {
  padding = "0".repeat(zeros % 3)
  typed = "{whole}{padding}.{padding}{fraction}{padding}"
  expect tidy(typed, "s").strip_suffix(" s") is some(number)
    and number.to_float() == typed.to_float()
}

test "a unit that begins with a digit or a point is only recognized after a space" {
  expect tidy(each("121", "121 1/min", "121.0 1/min", "121\u{a0}1/min"), "1/min") == "121 1/min"
  expect tidy("121/min", "1/min") == "121/min"
  expect tidy("110 ms", "10 ms") == "110 ms"
  expect tidy("1.5 s", ".5 s") == "1.5 s"
}
