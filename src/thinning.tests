import ./listed

// Simulations often number their droplets in a pattern, such as a block for each emitter.
test "about the right share is kept, whatever pattern the numbers have" {
  stride = each(1, -1, 10, 1024, 1_000_000_000, 1 << 32)
  (fraction, expected): (Fraction, Int) = each((0.01, 200), (0.1, 2000), (0.5, 10_000))
  var kept = 0
  for i in 0..20_000 { kept += Int(is_kept(i * stride, fraction)) }

  // That's four standard deviations, or a little more.
  expect (kept - expected).abs() <= 4 * expected.isqrt()
}

// An artist who makes a preview again expects the same droplets. These were worked out separately.
test "the choice doesn't change between releases" {
  expect List.filled_by(30, i => i).filter(number => is_kept(number, 0.25))
    == [1, 3, 4, 5, 6, 13, 15, 17, 24]
}

test "kept droplets keep their order and their values" {
  lines = [
    "frame 1",
    "3 0  1 0 0  0 0 0  1 10",
    "0 0  2 0 0  0 0 0  2 20",
    "1 1  3 0 0  0 0 0  3 30",
  ]
  frame = listed.frame(lines)
  expect listed.lines(thin(frame, 0.25)) == [lines[0], lines[1], lines[3]]
  expect listed.lines(thin(frame, 0)) == [lines[0]]
  expect thin(frame, 1) == frame
}
