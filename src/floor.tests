import ./listed

fn floor_at(text: Str) -> Floor { Floor.read(text) else panic("it's a height") }

// Each row has a floor, a droplet's height and vertical velocity, and what those two become.
test "a droplet below the floor is lifted onto it, and stops moving down" {
  (floor, height, velocity, new_height, new_velocity) = each(
    ("0", "-1", "-2", "0", "0"),
    ("0", "-1", "2", "0", "2"),
    ("0", "-1e-45", "-1e-45", "0", "0"),
    ("0", "-Infinity", "-Infinity", "0", "0"),
    ("0", "-1", "-0", "0", "-0"),
    ("0", "-1", "NaN", "0", "NaN"),
    ("-0", "-1", "-2", "-0", "0"),
    ("-0.5", "-0.50000006", "-2", "-0.5", "0"),
    ("2.5", "1", "-2", "2.5", "0"),
  )
  frame = listed.frame(["frame 1", "7 0  -3 {height} -4  -5 {velocity} -6  -7 -8"])
  expect listed.lines(floor_at(floor).lift(frame))
    == ["frame 1", "7 0  -3 {new_height} -4  -5 {new_velocity} -6  -7 -8"]
}

test "a droplet that's on the floor, above it or at no height is left alone" {
  (floor, height) = each(
    ("0", "0"),
    ("0", "-0"),
    ("-0", "0"),
    ("0", "1e-45"),
    ("0", "Infinity"),
    ("0", "NaN"),
    ("0", "-NaN"),
    ("-0.5", "-0.25"),
    ("0.7", "0.7"),  // Both are stored as a little less than 0.7.
  )
  frame = listed.frame(["frame 1", "7 0  -3 {height} -4  -5 -2 -6  -7 -8"])
  expect floor_at(floor).lift(frame) == frame
}

test "droplets keep their order and their attributes" {
  lines = [
    "frame 1",
    "3 0  1 2 0  0 -1 0  1 10",
    "0 0  2 -2 0  0 -1 0  2 20",
    "1 1  3 1 0  0 -1 0  3 30",
  ]
  expect listed.lines(floor_at("0").lift(listed.frame(lines)))
    == [lines[0], lines[1], "0 0  2 0 0  0 0 0  2 20", lines[3]]
  expect listed.lines(floor_at("0").lift(listed.frame(["frame 1"]))) == ["frame 1"]
}

test "a floor is read and rounded as a listing's height is" {
  text = each(
    "0",
    "-0",
    "+.5",
    "-1.5E2",
    "0.1",
    "-1e-60",
    "-3.4028235e38",
    "1.00000005960464477539062500001",  // Going through an F64 would round this down to 1.
  )
  frame = listed.frame(["frame 0", "1 0  0 {text} 0  0 0 0  0 0"])
  expect floor_at(text).height == frame.droplets[0].position[1]
}

test "one that's malformed, too large, infinite or NaN is refused" {
  expect Floor.read(
    each("", "low", "1/2", "1,5", " 1", "1e39", "-3.4028236e38", "inf", "-Infinity", "nan")
  ) is none
}
