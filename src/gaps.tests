import ./frames { Droplet, Float }

// Each droplet is given by its number and birth.
fn frame_of(time: Time, identities: [(Int, Time)]) -> Frame {
  zero = [Float.of(0); 3]
  droplets = identities.map(((number, birth)) => {
    Droplet { identity: Identity { number, birth }, position: zero, velocity: zero }
  })

  Frame.checked(time, droplets, [])
}

// The frames are at 10 and 20.
fn sources(earlier: [(Int, Time)], later: [(Int, Time)], time: Time) -> List<Source> {
  (first, second) = (frame_of(10, earlier), frame_of(20, later))
  Gap(first, second).sources_at(time)
}

test "droplets are matched by identity, and not by row" {
  expect sources([(1, 0), (2, 0), (3, 5)], [(3, 5), (1, 0), (2, 0)], 15)
    == [:both(0, 1), :both(1, 2), :both(2, 0)]
}

test "a droplet appears at its birth, and not a nanosecond sooner" {
  expect sources([], [(1, 15), (2, 20)], 14).is_empty()
  expect sources([], [(1, 15), (2, 20)], each(15, 19)) == [:newborn(0)]
}

test "a droplet that dies lasts to the end of the gap" {
  expect sources([(1, 0)], [], each(11, 19)) == [:dying(0)]
}

test "a reused number changes hands at the second droplet's birth" {
  expect sources([(1, 0)], [(1, 15)], 14) == [:dying(0)]
  expect sources([(1, 0)], [(1, 15)], 15) == [:newborn(0)]
}

test "a droplet that the earlier frame missed is there for the whole gap" {
  expect sources([], [(1, each(3, 10))], 11) == [:newborn(0)]
  expect sources([(1, 5)], [(1, each(3, 6))], 11) == [:newborn(0)]
}
