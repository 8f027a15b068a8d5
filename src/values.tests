test "a number is written in one way, with its unit" {
  expect tidy(each("5", " 5 ", "05", "5.0", "5.", "5s", "5.00 s", "5\u{a0}s"), "s") == "5 s"
  expect tidy(each(".5", "0.50"), "s") == "0.5 s"
  expect tidy(each("0", "-0.0"), "s") == "0 s"
  expect tidy("100", "s") == "100 s" and tidy("-02.050", "Hz") == "-2.05 Hz"
  expect tidy(each("80", "80 %"), "%") == "80%"
}

test "anything else is only trimmed" {
  typed = each("Off", "500 ms", "1,000", "1.2.3", ".", "-", "s")
  expect tidy(" {typed} ", "s") == typed
  expect tidy("1.10", "") == "1.10"
}

test "a blank value is refused, whichever spaces it's made of" {
  expect read_value(each("", " ", "\u{a0}"), "s") fails e and e.kind is :invalid
}

test "tidying a value again doesn't change it" (typed: Text, whole: i16, fraction: u8) {
  once = tidy(each(copy typed, "{whole}.{fraction}"), "s")
  expect tidy(once, "s") == once
}

test "tidying never changes how much a number is" (whole: i16, fraction: u8, zeros: u8) {
  padding = "0".repeat(zeros % 3)
  typed = "{whole}{padding}.{padding}{fraction}{padding}"
  expect tidy(typed, "s").strip_suffix(" s") is some(number)
    and number.to_float() == typed.to_float()
}

test "a unit that begins with a digit or a point is only recognized after a space" {
  expect tidy(each("121", "121 1/min", "121.0 1/min", "121\u{a0}1/min"), "1/min") == "121 1/min"
  expect tidy("121/min", "1/min") == "121/min"
  expect tidy("110 ms", "10 ms") == "110 ms"
  expect tidy("1.5 s", ".5 s") == "1.5 s"
}

// What a reader would take the number at the start of the text to be.
fn leading_number(text: Str) -> F64? {
  sign_size = if text.starts_with("-") { 1 } else { 0 }
  text[..text.bytes.skip(sign_size, ascii_set("0123456789."))].to_float()
}

// Gives every text of up to three characters that could be part of a number or a unit.
fn short_texts() -> List<Text> {
  pieces: List<Text> = ["", "0", "1", ".", "-", " ", "s", "%"]
  all = pieces.flat_map(a => pieces.flat_map(b => pieces.map(c => "{a}{b}{c}")))
  Set.of(all).into_list()
}

test "whatever its unit, a value begins with the number that was typed" {
  texts = short_texts()
  for unit in texts.filter(it => it == it.trim()) {
    typed = texts.map(start => Text("{start}{unit}".trim()))
    misread = typed.first_where(it => leading_number(tidy(it, unit)) != leading_number(it))
    expect misread.map(it => "“{it}” in “{unit}”") is none
  }
}
