// Why a curve's times rise: an ease joins the steady times at both of its ends, and each of its
// steps is a weighted average of the two steady ones.
part of curve

proof fn numbers_rise(keys: [Key]) {
  require every i in 1..keys.size { can_follow(keys[i - 1], keys[i]) }

  claim every i in 0..keys.size {
    every j in 0..i { keys[j].number < keys[i].number }
  }
}

proof fn meets_keys(from: Key, to: Key) {
  require from.number < to.number

  claim steady_time(from, to, from.number) == from.time
  claim steady_time(from, to, to.number) == to.time
}

proof fn shows_its_ends(curve: Curve) {
  spec last = curve.keys[curve.keys.size - 1]
  claim curve.due_time(curve.keys[0].number) == curve.keys[0].time
  claim curve.due_time(last.number) == last.time

  if curve.keys.size > 1 { is_steady_between_eases(curve, 0, curve.keys[0].number) }
}

proof fn starts_steadily(before: Key, key: Key, after: Key) {
  spec number = key.number - key.ease

  require is_eased(before, key, after, number)

  claim eased_time(before, key, after, number) == steady_time(before, key, number)

  cancels(
    before.time * (key.number - number) + key.time * (number - before.number),
    key.number - before.number,
    4 * key.ease * (after.number - key.number),
  )
}

proof fn ends_steadily(before: Key, key: Key, after: Key) {
  spec number = key.number + key.ease

  require is_eased(before, key, after, number)

  claim eased_time(before, key, after, number) == steady_time(key, after, number)

  cancels(
    key.time * (after.number - number) + after.time * (number - key.number),
    after.number - key.number,
    4 * key.ease * (key.number - before.number),
  )
}

proof fn steady_advances(from: Key, to: Key, number: Int) {
  require can_follow(from, to)

  claim steady_time(from, to, number + 1) - steady_time(from, to, number) >= 10_000
}

proof fn ease_advances(before: Key, key: Key, after: Key, number: Int) {
  require is_eased(before, key, after, number) and number < key.number + key.ease

  claim eased_time(before, key, after, number + 1) - eased_time(before, key, after, number)
    >= 10_000

  scale = (key.number - before.number) * (after.number - key.number)
  a = (key.time - before.time) * (after.number - key.number)
  b = (after.time - key.time) * (key.number - before.number)
  is_one_parabola(key.time, a, b, scale, key.ease, number - key.number)
  is_one_parabola(key.time, a, b, scale, key.ease, number + 1 - key.number)
  parabola_advances(a, b, scale, key.ease, number - key.number)
}

// An eased time, counted from its key's, at x frames after it. The speeds are a and b over `scale`.
spec fn parabola(a: Int, b: Int, scale: Int, ease: Int, x: Int) -> Int {
  require scale >= 1 and ease >= 1

  nearest(b * (ease + x) * (ease + x) - a * (ease - x) * (ease - x), 4 * ease * scale)
}

proof fn is_one_parabola(time: Int, a: Int, b: Int, scale: Int, ease: Int, x: Int) {
  require scale >= 1 and ease >= 1

  claim ease_formula(time, a, b, scale, ease, x) == time + parabola(a, b, scale, ease, x)
}

proof fn parabola_advances(a: Int, b: Int, scale: Int, ease: Int, x: Int) {
  require scale >= 1 and a >= 10_000 * scale and b >= 10_000 * scale and -ease <= x < ease

  claim parabola(a, b, scale, ease, x + 1) - parabola(a, b, scale, ease, x) >= 10_000
}

proof fn never_goes_back(curve: Curve, from: Int, to: Int) {
  require curve.keys[0].number <= from <= to <= curve.keys[curve.keys.size - 1].number

  claim curve.due_time(from) is some(earlier)
    and curve.due_time(to) is some(later)
    and earlier <= later

  if from < to {
    never_goes_back(curve, from, to - 1)
    advances(curve, to - 1)
  }
}

proof fn cancels(dividend: Int, divisor: Int, factor: Int) {
  require divisor >= 1 and factor >= 1

  claim nearest(dividend * factor, divisor * factor) == nearest(dividend, divisor)
}

// ## Why nothing overflows

// Each half of an ease's parabola is no more than the time between its two keys.
proof fn is_small(ticks: Int, span: Int, other_span: Int, ease: Int, side: Int) {
  require 0 <= ticks <= 2 * frames.max_time and 1 <= other_span <= 1_000_000
  require 1 <= ease <= span <= 1_000_000 and 0 <= side <= 2 * ease

  claim 0 <= ticks * other_span * side <= ticks * other_span * side * side
  claim ticks * other_span * side * side <= ticks * (4 * ease * span * other_span)
  claim 4 * ease * span * other_span <= 4_000_000_000_000_000_000
  claim ticks * (4 * ease * span * other_span) <= 8_000_000_000_000_000_000 * frames.max_time
}

proof fn rounds_between(dividend: Int, divisor: Int, low: Int, high: Int) {
  require divisor >= 1 and low * divisor <= dividend <= high * divisor

  claim low <= nearest(dividend, divisor) <= high
}
