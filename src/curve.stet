// A retime curve, which says what simulated time each frame of a shot shows.
//
//   # Into slow motion at the impact.
//   1001 0
//   1013 0.5 ease 4
//   1077 0.833333333333
//
// Each line is a key: a frame's number, its time, and perhaps how many frames to ease on each side.
import ./frames { Time }
import ./text_lines { Mistake, not_a }

const min_ticks_per_frame = 10_000

pub type Number = Int where 0 <= it <= 1_000_000
pub type Ease = Int where it >= 0  // It's 0 for a key that has none.

pub data Key { line_number: Int, number: Number, time: Time, ease: Ease }

// Returns none for a comment or a blank line.
pub fn parse_key(line: [u8], line_number: Int) -> Key? fails Mistake {
  words = text_lines.words_of(line, line_number)
  ease = match words {
    [] => return none
    [_, _] => 0
    [_, _, "ease", word] => parse_ease(word)
      else fail not_a("whole number of frames to ease, from 1 up", word, line_number)
    else => fail Mistake {
      line_number,
      message: "expected a frame number and a time, and then `ease` and a number, or nothing",
    }
  }

  number = parse_number(words[0])
    else fail not_a("whole frame number from 0 to 1,000,000", words[0], line_number)
  time = frames.parse_rounded_seconds(words[1])
    else fail not_a("time within 4e9 seconds of 0", words[1], line_number)
  Key { line_number, number, time, ease }
}

fn parse_number(word: Str) -> Number? { Number.of(try word.to_int()) }

fn parse_ease(word: Str) -> Ease? {
  ease = try word.to_int()
  if ease >= 1 { ease } else { none }
}

pub fn Key.mistake(self, message: Str) -> Mistake { Mistake { line_number: @line_number, message } }

pub type Curve { pub readonly keys: List<Key> }
  claim is_valid(@keys)

// The limit is written out here, so that a change to the code's can't change it too.
pub spec fn is_valid(keys: [Key]) -> Bool {
  keys.size >= 1
    and keys[0].ease == 0
    and keys[keys.size - 1].ease == 0
    and every i in 1..keys.size { can_follow(keys[i - 1], keys[i]) }
}

spec fn can_follow(from: Key, to: Key) -> Bool {
  from.number < to.number
    and to.time - from.time >= 10_000 * (to.number - from.number)
    and from.ease + to.ease <= to.number - from.number
}

pub type NoKeys {}

pub fn Curve.new(take keys: List<Key>) -> Curve fails Mistake | NoKeys {
  claim succeeds == is_valid(old keys)
  claim if succeeds { result.keys == old keys }

  if keys.is_empty() { fail NoKeys {} }
  for end in [keys[0], keys[keys.size - 1]] {
    if end.ease > 0 {
      fail end.mistake("the first and last keys can't have an ease")
    }
  }

  for i in 1..keys.size { check_neighbors(keys[i - 1], keys[i]) }

  Curve { keys }
}

fn check_neighbors(from: Key, to: Key) {
  span = to.number - from.number
  if span < 1 {
    fail to.mistake("frame {to.number} doesn't come after frame {from.number}")
  }

  if to.time - from.time < min_ticks_per_frame * span {
    fail to.mistake("time has to advance by at least 10 microseconds per frame")
  }

  if to.ease > span - from.ease {
    fail to.mistake(
      "the eases at frames {from.number} and {to.number} add up to more than their difference, {span}"
    )
  }
}

pub fn Curve.first_number(self) -> Number { @keys[0].number }

// Returns the time that a frame shows, or none if the curve doesn't have that frame.
pub fn Curve.time_at(self, number: Int) -> Int? {
  at = @keys.partition_point(key => key.number <= number) - 1
  from = try @keys.get(at)
  to = @keys.get(at + 1) else return if number == from.number { from.time } else { none }

  // Eases don't overlap, so at most one of them moves this frame.
  if number - from.number < from.ease { return ease_through(@keys[at - 1], from, to, number) }
  if to.number - number < to.ease { return ease_through(from, to, @keys[at + 2], number) }
  from.time + round(i128(to.time - from.time) * (number - from.number), to.number - from.number)
}

// With speeds a and b before and after the key, a frame that's x after it is due
// (b (E + x)² − a (E − x)²) / 4E later. On either side, that's its steady time plus
// (b − a)(E − |x|)² / 4E. Both speeds are multiplied by both spans, so that they're whole.
fn ease_through(before: Key, key: Key, after: Key, number: Number) -> Int {
  (span_before, span_after) = (key.number - before.number, after.number - key.number)
  a = i128(key.time - before.time) * span_after
  b = i128(after.time - key.time) * span_before
  (done, left) = (key.ease + (number - key.number), key.ease - (number - key.number))
  key.time + round(b * done * done - a * left * left, 4 * key.ease * span_before * span_after)
}

// Divides to the nearest whole number, and to the larger in a tie.
fn round(dividend: i128, divisor: Int) -> Int {
  Int((2 * dividend + divisor).floor_div(2 * i128(divisor)))
}
