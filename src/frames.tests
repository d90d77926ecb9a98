fn at_rest(number: Int, birth: Time) -> Droplet {
  zero = [Float.of(0); 3]
  Droplet { identity: Identity { number, birth }, position: zero, velocity: zero }
}

test "a frame keeps its droplets in the order that they came" {
  droplets: List<Droplet> = [at_rest(9, -5), at_rest(2, 10)]
  frame = Frame.checked(10, droplets, [:ints([1, 2])])
  expect frame.droplets == droplets and frame.columns == [:ints([1, 2])]
}

test "a frame may be empty" {
  expect Frame.checked(0, [], [:floats([])]).droplets.is_empty()
}

test "a droplet can't be in a frame even a nanosecond before its birth" {
  expect Frame.checked(10, [at_rest(1, 0), at_rest(2, 11)], []) fails :unborn(2)
}

test "two droplets can't share a number in one frame, whatever their births" {
  droplets: List<Droplet> = [at_rest(1, 0), at_rest(2, 0), at_rest(1, each(0, 5))]
  expect Frame.checked(10, droplets, []) fails :repeated(1)
}

test "a time with more than 9 places is rounded, to the later nanosecond in a tie" {
  (text, ticks) = each(
    ("0.833333333333", 833_333_333),
    ("0.041666666666666664", 41_666_667),
    ("0.0000000005", 1),
    ("-0.0000000005000", 0),
    ("-0.00000000050000000000000000000000000000000000000001", -1),
    ("0.00000000049999999999999999999999999999999999999999", 0),
    ("-1.5E-9", -1),
    ("+.9999999995", 1_000_000_000),
    ("9e-11", 0),
    ("-1e-999", 0),
    ("0.00000000000000000000000000012345678905e28", 1_234_567_891),
    ("4000000000.0000000004", max_time),
    ("-4000000000.0000000005", -max_time),
  )
  expect parse_rounded_seconds(text) == ticks
}

test "otherwise it's written as in a listing" {
  expect parse_rounded_seconds(
    each(
      "",
      ".",
      "1/24",
      "nan",
      "inf",
      "0.0000000001s",
      "1e-1000",
      "1E-0010",
      "1e0001",
      "1e999",
      "4000000000.0000000005",
      "-4000000000.0000000006",
      "9223372036.8547758079",
      "99999999999.0000000001",
    )
  ) is none
}

type Thousandths = Int where -499 <= it <= 500

test "a time that's off by a part of a nanosecond is rounded back" (
  time: Time,
  early: Thousandths,
) {
  picoseconds = i128(time) * 1000 - early
  expect parse_rounded_seconds(decimal.text(picoseconds, 12)) == time
  expect parse_rounded_seconds("{picoseconds}e-12") == time
}
