import ./frames { Identity }

const second = frames.ticks_per_second

// A droplet that only moves up and down.
fn at_height(height: F32, speed: F32) -> Droplet {
  zero = Float.of(0)
  Droplet {
    identity: Identity { number: 1, birth: 0 },
    position: [zero, Float.of(height), zero],
    velocity: [zero, Float.of(speed), zero],
  }
}

fn Droplet.height(self) -> F32 { @position[1].value() }

// A time inside a gap of two seconds.
type Tick = Int where 0 < it < 2 * second

fn instant_at(tick: Tick) -> Instant { Instant(0, tick, 2 * second) }

test "a droplet in free fall follows its parabola" (launch_speed: i8, tick: Tick) {
  speed = F32(launch_speed)
  (from, to) = (at_height(3, speed), at_height(3 + 2 * speed - 20, speed - 20))
  t = F64(tick) / 1e9
  droplet = between(from, to, instant_at(tick))
  expect (F64(droplet.height()) - (3.0 + F64(speed) * t - 5.0 * t * t)).abs() < 2e-5
  expect (wide(droplet.velocity[1]) - (F64(speed) - 10.0 * t)).abs() < 2e-5
}

test "a droplet that comes to rest doesn't dip through the floor" (
  height: u8,
  speed: u16,
  tick: Tick,
) {
  droplet = between(at_height(F32(height), -F32(speed)), at_height(0, 0), instant_at(tick))
  expect 0 <= droplet.height() <= F32(height)
}

test "rounding doesn't take a droplet through the floor" {
  expect between(at_height(5, 0), at_height(0, 0), instant_at(1_999_999_996)).height() >= 0
}

test "a droplet that's held in place doesn't wobble" (tick: Tick) {
  expect between(at_height(1, -3), at_height(1, -3), instant_at(tick)) == at_height(1, -3)
}

test "a droplet coasts forward and backward" {
  expect coast(at_height(1, 4), 0.5) == at_height(3, 4)
  expect coast(at_height(1, 4), -0.5) == at_height(-1, 4)
}

test "a blend lies between its two values" (a: u32, b: u32, tick: Tick) {
  (from, to) = (Float { bits: a }, Float { bits: b })
  blend = mix(from, to, instant_at(tick))
  if from.value().is_finite() and to.value().is_finite() {
    expect min(from.value(), to.value()) <= blend.value() <= max(from.value(), to.value())
  } else {
    expect blend == from
  }

  expect mix(from, from, instant_at(tick)) == from
}

test "a droplet that blows up stays where it was until the frame that says so" {
  broken = each(F32.nan(), F32.infinity(), -F32.infinity())
  expect between(at_height(1, 2), at_height(broken, broken), instant_at(second)) == at_height(1, 2)
  expect coast(at_height(1, broken), 1) == at_height(1, broken)
  expect coast(at_height(3e38, 3e38), 1).height() == 3e38
}
