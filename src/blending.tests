import ./listed

// Returns the frame a quarter of the way from one at 0 s to one at 1 s, without its first line.
fn quarter_way(earlier: [Str], later: [Str]) -> List<Text> {
  (first, second) = (listed.frame(["frame 0"] + earlier), listed.frame(["frame 1"] + later))
  lines = listed.lines(frame_at(Gap(first, second), 250_000_000))
  expect lines[0] == "frame 0.25"
  copy lines[1..]
}

test "floats are blended and whole numbers are held, whatever the order of the rows" {
  earlier = ["1 0  0 0 0  4 0 0  1 0", "2 0  0 9 0  0 0 8  0 9007199254740993"]
  later = ["2 0  0 9 8  0 0 8  4 -5", "1 0  4 0 0  4 0 0  3 100"]
  expect quarter_way(earlier, later)
    == ["1 0  1 0 0  4 0 0  1.5 0", "2 0  0 9 2  0 0 8  1 9007199254740993"]
}

test "a dying droplet coasts on, and a newborn one is traced back" {
  expect quarter_way(["1 0  0 0 0  4 0 0  1 7"], ["2 0.1  0 9 0  0 4 0  2 8"])
    == ["1 0  1 0 0  4 0 0  1 7", "2 0.1  0 6 0  0 4 0  2 8"]
}

test "two droplets that share a number share nothing else" {
  earlier = ["1 0  0 0 0  0 0 0  1 7"]
  expect quarter_way(earlier, ["1 0.5  9 9 9  0 0 0  2 8"]) == ["1 0  0 0 0  0 0 0  1 7"]
  expect quarter_way(earlier, ["1 0.2  9 9 9  0 0 0  2 8"]) == ["1 0.2  9 9 9  0 0 0  2 8"]
}

test "a gap between empty frames has empty frames" { expect quarter_way([], []).is_empty() }
