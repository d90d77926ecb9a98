// Reads a listing, and writes it again.
fn reprinted(text: Str) -> Text {
  var parser = Parser.new(), output = ""
  for line in text.lines() {
    match parser.add_line(line) {
      some(:attributes(attributes)) => output.add(attributes_text(attributes))
      some(:frame(frame)) => output.add(frame_text(frame))
      none => {}
    }
  }

  if parser.finish() is some(frame) { output.add(frame_text(frame)) }
  output
}

fn complaint(text: Str) -> Text {
  _ = reprinted(text) catch mistake { return "{mistake}" }
  "accepted"
}

test "a listing reads back as it was written" {
  text = """
    attributes radius:float größe:x:int
    frame 10
    7 -0.000000001  0.1 -0 1e+30  2 0 0  0.01 9223372036854775807
    -2 10  NaN Infinity -Infinity  0 0 0  1e-45 -9223372036854775808
    frame -4000000000
    frame 0.041666667

    """
  expect reprinted(text) == text
}

test "comments, blank lines and extra spaces are skipped" {
  expect reprinted("# a splash\n\nattributes\n frame\t1.50\n  # none yet\n1 1 0 0 0 0 0 0")
    == "attributes\nframe 1.5\n1 1  0 0 0  0 0 0\n"
  expect reprinted("attributes") == "attributes\n"
}

test "every float but a NaN reads back with the same bits" (bits: u32) {
  float = Float { bits }
  var text = ""
  add_float(edit text, float)
  parsed = parse_float(text.trim(), 1)
  expect if float.value().is_nan() { parsed.value().is_nan() } else { parsed == float }
}

test "every time reads back the same" (time: Time) {
  expect parse_time(frames.seconds_text(time), 1) == time
}

test "a mistake in the attributes is reported" {
  expect complaint(each("", "frame 0")) == "line 1: {no_attributes}"
  expect complaint("attributes a:int a:float") == "line 1: two attributes have the same name"
  word = each("a", "a:text", ":int", "a\u{1b}:int")
  expect complaint("attributes {word}")
    == "line 1: expected NAME:float or NAME:int, but found {word}"
}

test "a mistake in a frame is reported with its line" {
  expect complaint("attributes\n1 0 0 0 0 0 0 0") == "line 2: expected `frame` and a time"
  expect complaint("attributes\nframe") == "line 2: expected `frame` and a time"
  expect complaint("attributes\nframe 1\nframe 1.0") == "line 3: there's already a frame at 1.0 s"
  expect complaint("attributes\nframe 1\n5 2 0 0 0 0 0 0\nframe 2")
    == "line 2: in this frame, droplet 5 appears before its birth"
  expect complaint("attributes n:int\nframe 1\n5 0 0 0 0 0 0 0")
    == "line 3: expected 9 values, but found 8"
}

test "a value that doesn't fit is refused, and never rounded" {
  expect complaint("attributes n:int\nframe 1\n5 0 0 0 0 0 0 0 1.5")
    == "line 3: expected a 64-bit whole number, but found 1.5"
  expect complaint("attributes\nframe 1\n5 0 1e39 0 0 0 0 0")
    == "line 3: expected a 32-bit float, but found 1e39"
  expect complaint("attributes\nframe {each("0.0000000001", "4000000001")}")
    .starts_with("line 2: expected a time")
}
