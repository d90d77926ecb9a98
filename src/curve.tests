import ./curve_file { curve_of }
import ./models/irregular { Start }
import ./models/ramps { Few, Legs }

fn complaint(text: Str) -> Text {
  _ = curve_of(text) catch Mistake(mistake) { return "{mistake}" }
  "accepted"
}

test "a key has a number, a time and perhaps an ease" {
  expect curve_of("\u{feff}# a ramp\n0 -1\n\n \t7\t0.0000000015  ease 3 \r\n1000000 4e9").keys == [
    Key { line_number: 2, number: 0, time: -1_000_000_000, ease: 0 },
    Key { line_number: 4, number: 7, time: 2, ease: 3 },
    Key { line_number: 5, number: 1_000_000, time: frames.max_time, ease: 0 },
  ]
}

test "a malformed line is reported" {
  line = each(
    "5",
    "5 1 2",
    "5 1 ease",
    "5 1 Ease 1",
    "5 1 ease 1 1",
    "5 1 # why",
    "5.0 1",
    "-1 1",
    "1000001 1",
    "5 soon",
    "5 4000000001",
    "5 1 ease 0",
    "5 1 ease -1",
    "5 1 ease 1.5",
    "5 1 ease 99999999999999999999",
  )
  expect complaint("0 0\n{line}\n9 9").starts_with("line 2: expected a ")
  expect parse_key([0x23, 0xff], 3) fails Mistake { line_number: 3, .. }
}

test "a curve needs a key" {
  expect curve_of(each("", "# none\n\n")) fails NoKeys {}
  expect complaint("5 1") == "accepted"
}

test "numbers have to rise" {
  number = each(4, 5)
  expect complaint("5 0\n\n{number} 1") == "line 3: frame {number} doesn't come after frame 5"
}

test "rounded times have to advance by 10 microseconds per frame" {
  expect complaint("1 1\n4 {each("1.00003", "1.0000299995")}") == "accepted"
  expect complaint("1 1\n4 {each("1.0000299994", "1", "0.5")}")
    == "line 2: time has to advance by at least 10 microseconds per frame"
}

test "the first and last keys have no ease" {
  (text, line) = each(("1 0 ease 1", 1), ("1 0 ease 1\n9 1", 1), ("1 0\n9 1 ease 1\n# end", 2))
  expect complaint(text) == "line {line}: the first and last keys can't have an ease"
}

test "eases may touch, but not overlap, and the later key is reported" {
  expect complaint("0 0\n3 1 ease 3\n8 2 ease 2\n10 3") == "accepted"
  expect complaint("0 0\n3 1 ease 3\n8 2 ease 3\n20 3")
    == "line 3: the eases at frames 3 and 8 add up to more than their difference, 5"
  expect complaint("0 0\n3 1 ease {each(4, Int.max_value())}\n20 3")
    .starts_with("line 2: the eases")
  expect complaint("0 0\n9 1 ease 4\n12 3").starts_with("line 3: the eases")
}

fn times_of(text: Str) -> List<Int> {
  curve = curve_of(text)
  var times = List<Int>()
  while curve.time_at(curve.first_number() + times.size) is some(time) { times.push(time) }
  expect curve.time_at(curve.first_number() - 1) is none
  times
}

test "time advances steadily between keys, and a tie is rounded to the later nanosecond" {
  expect times_of("7 0.5") == [500_000_000]
  expect times_of("0 -20001e-9\n2 0\n4 20001e-9\n5 1")
    == [-20_001, -10_000, 0, 10_001, 20_001, 1_000_000_000]
}

test "an ease changes the speed evenly, and moves its key's own frame" {
  expect times_of("0 0\n3 240e-6 ease 2\n6 288e-6")
    == [0, 80_000, 152_000, 208_000, 248_000, 272_000, 288_000]
}

test "a curve's times match the model" (first: Few, start: Start, legs: Legs) {
  keys = ramps.draw(first, start.time, legs)
  expect times_of(ramps.write(keys)) == ramps.times(keys)
}

test "the longest ease over the widest times doesn't overflow" {
  curve = curve_of("0 -4e9\n500000 -3999999995 ease 500000\n1000000 4e9")
  expect [0, 1, 500_000, 999_999, 1_000_000].map(number => curve.time_at(number) else 0) == [
    -frames.max_time,
    -frames.max_time + 8_010_000,
    -1_999_999_997_500_000_000,
    3_999_984_000_008_010_000,
    frames.max_time,
  ]
}
