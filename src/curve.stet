// A retime curve, which says what simulated time each frame of a shot shows.
//
//   # Into slow motion at the impact.
//   1001 0
//   1013 0.5 ease 4
//   1077 0.833333333333
//
// Each line is a key: a frame's number, its time, and perhaps how many frames to ease on each side.
import ./frames { Time, nearest }
import ./text_lines { Mistake, not_a }

part proofs/curve

const min_ticks_per_frame = 10_000

pub type Number = Int where 0 <= it <= 1_000_000
pub type Ease = Int where it >= 0  // It's 0 for a key that has none.

pub data Key { line_number: Int, number: Number, time: Time, ease: Ease }

// Returns none for a comment or a blank line.
pub fn parse_key(line: [u8], line_number: Int) -> Key? fails Mistake {
  words = text_lines.words_of(line, line_number)
  ease = match words {
    [] => return none
    [_, _] => 0
    [_, _, "ease", word] => parse_ease(word)
      else fail not_a("whole number of frames to ease, from 1 up", word, line_number)
    else => fail Mistake {
      line_number,
      message: "expected a frame number and a time, and then `ease` and a number, or nothing",
    }
  }

  number = parse_number(words[0])
    else fail not_a("whole frame number from 0 to 1,000,000", words[0], line_number)
  time = frames.parse_rounded_seconds(words[1])
    else fail not_a("time within 4e9 seconds of 0", words[1], line_number)
  Key { line_number, number, time, ease }
}

fn parse_number(word: Str) -> Number? { Number.of(try word.to_int()) }

fn parse_ease(word: Str) -> Ease? {
  ease = try word.to_int()
  if ease >= 1 { ease } else { none }
}

pub fn Key.mistake(self, message: Str) -> Mistake { Mistake { line_number: @line_number, message } }

pub type Curve { pub readonly keys: List<Key> }
  claim is_valid(@keys)

// The limit is written out here, so that a change to the code's can't change it too.
pub spec fn is_valid(keys: [Key]) -> Bool {
  keys.size >= 1
    and keys[0].ease == 0
    and keys[keys.size - 1].ease == 0
    and every i in 1..keys.size { can_follow(keys[i - 1], keys[i]) }
}

spec fn can_follow(from: Key, to: Key) -> Bool {
  from.number < to.number
    and to.time - from.time >= 10_000 * (to.number - from.number)
    and from.ease + to.ease <= to.number - from.number
}

pub type NoKeys {}

pub fn Curve.new(take keys: List<Key>) -> Curve fails Mistake | NoKeys {
  claim succeeds == is_valid(old keys)
  claim if succeeds { result.keys == old keys }

  if keys.is_empty() { fail NoKeys {} }
  for end in [keys[0], keys[keys.size - 1]] {
    if end.ease > 0 {
      fail end.mistake("the first and last keys can't have an ease")
    }
  }

  for i in 1..keys.size { check_neighbors(keys[i - 1], keys[i]) }

  Curve { keys }
}

fn check_neighbors(from: Key, to: Key) {
  span = to.number - from.number
  if span < 1 {
    fail to.mistake("frame {to.number} doesn't come after frame {from.number}")
  }

  if to.time - from.time < min_ticks_per_frame * span {
    fail to.mistake("time has to advance by at least 10 microseconds per frame")
  }

  if to.ease > span - from.ease {
    fail to.mistake(
      "the eases at frames {from.number} and {to.number} add up to more than their difference, {span}"
    )
  }
}

pub fn Curve.first_number(self) -> Number { @keys[0].number }

// Returns the time that a frame shows, or none if the curve doesn't have that frame.
pub fn Curve.time_at(self, number: Int) -> Int? {
  claim result == @due_time(number)
  claim never panics

  proof numbers_rise(@keys)
  at = @keys.partition_point(key => key.number <= number) - 1
  from = try @keys.get(at)
  to = @keys.get(at + 1) else return if number == from.number { from.time } else { none }

  // Eases don't overlap, so at most one of them moves this frame.
  if number - from.number < from.ease { return ease_through(@keys[at - 1], from, to, number) }
  if to.number - number < to.ease { return ease_through(from, to, @keys[at + 2], number) }
  proof rounds_between(
    (to.time - from.time) * (number - from.number),
    to.number - from.number,
    0,
    to.time - from.time,
  )
  from.time + round(i128(to.time - from.time) * (number - from.number), to.number - from.number)
}

// With speeds a and b before and after the key, a frame that's x after it is due
// (b (E + x)² − a (E − x)²) / 4E later. On either side, that's its steady time plus
// (b − a)(E − |x|)² / 4E. Both speeds are multiplied by both spans, so that they're whole.
fn ease_through(before: Key, key: Key, after: Key, number: Number) -> Int {
  proved require is_eased(before, key, after, number)

  claim result == eased_time(before, key, after, number)
  claim never panics

  (span_before, span_after) = (key.number - before.number, after.number - key.number)
  a = i128(key.time - before.time) * span_after
  b = i128(after.time - key.time) * span_before
  (done, left) = (key.ease + (number - key.number), key.ease - (number - key.number))
  proof is_one_parabola(key.time, a, b, span_before * span_after, key.ease, number - key.number)
  proof is_small(key.time - before.time, span_before, span_after, key.ease, left)
  proof is_small(after.time - key.time, span_after, span_before, key.ease, done)
  proof rounds_between(
    b * done * done - a * left * left,
    4 * key.ease * span_before * span_after,
    before.time - key.time,
    after.time - key.time,
  )
  key.time + round(b * done * done - a * left * left, 4 * key.ease * span_before * span_after)
}

// Divides to the nearest whole number, and to the larger in a tie.
fn round(dividend: i128, divisor: Int) -> Int {
  proved require divisor >= 1
    and -2 * frames.max_time <= nearest(dividend, divisor) <= 2 * frames.max_time

  claim result == nearest(dividend, divisor)
  claim never panics

  Int((2 * dividend + divisor).floor_div(2 * i128(divisor)))
}

// ## What a curve means

// A frame's exact time, rounded to the nearest nanosecond.
pub spec fn Curve.due_time(self, number: Int) -> Int? {
  opaque

  if number > @keys[@keys.size - 1].number { return none }
  at = try @keys.find_last_where(key => key.number <= number)
  if at == @keys.size - 1 { return @keys[at].time }
  (from, to) = (@keys[at], @keys[at + 1])
  if number - from.number < from.ease { return eased_time(@keys[at - 1], from, to, number) }
  if to.number - number < to.ease { return eased_time(from, to, @keys[at + 2], number) }
  steady_time(from, to, number)
}

spec fn steady_time(from: Key, to: Key, number: Int) -> Int {
  require from.number < to.number

  nearest(
    from.time * (to.number - number) + to.time * (number - from.number),
    to.number - from.number,
  )
}

// Whether a frame is in a key's ease, or at one of its ends.
spec fn is_eased(before: Key, key: Key, after: Key, number: Int) -> Bool {
  can_follow(before, key)
    and can_follow(key, after)
    and key.ease >= 1
    and -key.ease <= number - key.number <= key.ease
}

spec fn eased_time(before: Key, key: Key, after: Key, number: Int) -> Int {
  require is_eased(before, key, after, number)

  scale = (key.number - before.number) * (after.number - key.number)
  a = (key.time - before.time) * (after.number - key.number)
  b = (after.time - key.time) * (key.number - before.number)
  ease_formula(key.time, a, b, scale, key.ease, number - key.number)
}

// The steady time plus (b − a)(E − d)² / 4E, at x frames after a key. The speeds and `steady` are
// multiplied by `scale`.
spec fn ease_formula(time: Int, a: Int, b: Int, scale: Int, ease: Int, x: Int) -> Int {
  require scale >= 1 and ease >= 1

  (steady, d) = if x < 0 { (time * scale + a * x, -x) } else { (time * scale + b * x, x) }
  nearest(4 * ease * steady + (b - a) * (ease - d) * (ease - d), 4 * ease * scale)
}

// There's a time for each number from the first key's to the last's, and for no other.
pub proof fn has_each_number(curve: Curve, number: Int) {
  claim (curve.due_time(number) is not none)
    == (curve.keys[0].number <= number <= curve.keys[curve.keys.size - 1].number)
}

// Between two keys and outside their eases, time advances steadily. So a key that has no ease shows
// its own time.
pub proof fn is_steady_between_eases(curve: Curve, at: Int, number: Int) {
  require 0 <= at < curve.keys.size - 1

  spec from = curve.keys[at]
  spec to = curve.keys[at + 1]

  require from.number + from.ease <= number <= to.number - to.ease

  claim curve.due_time(number) == steady_time(from, to, number)

  numbers_rise(curve.keys)
  if number == to.number {
    meets_keys(from, to)
    if at + 2 < curve.keys.size { meets_keys(to, curve.keys[at + 2]) }
  }
}

// Every frame of an ease has its eased time, whatever the other keys are.
pub proof fn follows_each_ease(curve: Curve, at: Int, number: Int) {
  require 1 <= at < curve.keys.size - 1

  spec before = curve.keys[at - 1]
  spec key = curve.keys[at]
  spec after = curve.keys[at + 1]

  require key.ease >= 1 and -key.ease <= number - key.number <= key.ease

  claim curve.due_time(number) == eased_time(before, key, after, number)

  numbers_rise(curve.keys)
  if number == key.number - key.ease {
    starts_steadily(before, key, after)
  } else if number == key.number + key.ease {
    is_steady_between_eases(curve, at, number)
    ends_steadily(before, key, after)
  }
}

// No ease holds or plays backward: each frame is at least 10 microseconds after the one before it.
pub proof fn advances(curve: Curve, number: Int) {
  require curve.keys[0].number <= number < curve.keys[curve.keys.size - 1].number

  claim curve.due_time(number) is some(earlier)
    and curve.due_time(number + 1) is some(later)
    and later - earlier >= 10_000

  keys = curve.keys
  at = keys.find_last_where(key => key.number <= number) else return
  (from, to) = (keys[at], keys[at + 1])
  if number - from.number < from.ease {
    follows_each_ease(curve, at, number)  // Both frames are in the earlier key's ease.
    follows_each_ease(curve, at, number + 1)
    ease_advances(keys[at - 1], from, to, number)
  } else if to.number - number <= to.ease {
    follows_each_ease(curve, at + 1, number)
    follows_each_ease(curve, at + 1, number + 1)
    ease_advances(from, to, keys[at + 2], number)
  } else {
    is_steady_between_eases(curve, at, number)  // Both frames are between the eases.
    is_steady_between_eases(curve, at, number + 1)
    steady_advances(from, to, number)
  }
}

// No ease overshoots the first key's time or the last's.
pub proof fn stays_between_its_ends(curve: Curve, number: Int) {
  claim if curve.due_time(number) is some(time) {
    curve.keys[0].time <= time <= curve.keys[curve.keys.size - 1].time
  }

  (first, last) = (curve.keys[0], curve.keys[curve.keys.size - 1])
  if first.number <= number <= last.number {
    shows_its_ends(curve)
    never_goes_back(curve, first.number, number)
    never_goes_back(curve, number, last.number)
  }
}
