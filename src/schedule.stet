// Chooses the times of the new frames. Each is worked out exactly from its index and then rounded
// to a nanosecond, so that no error builds up, however long the recording is. At a steady rate or
// along a curve, it then snaps to an old time that's very near, since the old times may have been
// rounded too.
import ./curve { Curve, Key }
import ./frames { Time, nearest, seconds_text, ticks_per_second }
import ./ratio { Ratio }
import ./text_lines { Mistake }

part proofs/schedule

pub type Pace =
  | slowed(Ratio)      // this many new frames for each old one
  | per_second(Ratio)  // this many new frames for each second of the simulation
  | along(Curve)       // a new frame for each of this curve's numbers

const snap_ticks = 1000
const max_snapping_rate = 100_000

// The new frames would be less than a nanosecond apart, so some might have the same time.
pub type TooFine {}

pub type Schedule { old_times: List<Time>, pace: Pace }
  claim are_rising(@old_times)
  claim is_possible(@old_times, @pace)

spec fn are_rising(times: [Time]) -> Bool {
  every i in 0..times.size {
    every j in 0..i { times[j] < times[i] }
  }
}

spec fn is_possible(old_times: [Time], pace: Pace) -> Bool {
  match pace {
    :slowed(factor) => every i in 1..old_times.size {
      is_divisible(old_times[i] - old_times[i - 1], factor)
    }
    :per_second(rate) => is_divisible(ticks_per_second, rate)
    :along(curve) => every key in curve.keys { is_nearly_inside(old_times, key.time) }
  }
}

spec fn is_nearly_inside(old_times: [Time], time: Int) -> Bool {
  old_times.size >= 1 and old_times[0] - 1000 <= time <= old_times[old_times.size - 1] + 1000
}

spec fn is_divisible(ticks: Int, parts: Ratio) -> Bool {
  ticks * parts.denominator >= parts.numerator
}

pub fn Schedule.new(take old_times: List<Time>, take pace: Pace) -> Schedule
    fails TooFine | Mistake {
  require every i in 1..old_times.size { old_times[i - 1] < old_times[i] }

  claim succeeds == is_possible(old old_times, old pace)
  claim if succeeds {
    result.old_times == old old_times and result.pace == old pace
  }

  // A slowed recording divides each of its gaps, and a rate divides each second.
  match pace {
    :slowed(factor) => for i in 1..old_times.size {
      check_division(old_times[i] - old_times[i - 1], factor)
    }
    :per_second(rate) => check_division(ticks_per_second, rate)
    :along(curve) => for key in curve.keys { check_inside(old_times, key) }
  }

  Schedule { old_times, pace }
}

fn check_division(ticks: Int, parts: Ratio) {
  if i128(ticks) * parts.denominator < parts.numerator { fail TooFine {} }
}

fn check_inside(old_times: [Time], key: Key) {
  (some(first), some(last)) = (old_times.first(), old_times.last())
    else fail key.mistake("this key is outside the recording, which has no frames")
  if key.time < first - snap_ticks or key.time > last + snap_ticks {
    extent = "from {seconds_text(first)} s to {seconds_text(last)} s"
    fail key.mistake("this key is outside the recording, which runs {extent}")
  }
}

// Returns the time of a new frame, or none if it would come after the last old one, or the last
// key.
pub fn Schedule.time_of(self, index: Size) -> Time? {
  claim result == @due_time(index)

  match @pace {
    :slowed(factor) => slowed_time(@old_times, factor, index)
    :per_second(rate) => time_at_rate(@old_times, rate, index)
    :along(curve) => snap(@old_times, try curve.time_at(curve.first_number() + index), snap_ticks)
  }
}

pub fn Schedule.is_recorded(self, time: Time) -> Bool {
  claim result == @has_old_time(time)

  @old_times.get(@old_times.partition_point(recorded => recorded < time)) == time
}

pub spec fn Schedule.has_old_time(self, time: Int) -> Bool {
  any recorded in @old_times { recorded == time }
}

// A new frame's exact time, rounded to the nearest nanosecond, and then snapped unless it's slowed.
pub spec fn Schedule.due_time(self, index: Int) -> Int? {
  opaque

  match @pace {
    :slowed(factor) => {
      position = index * factor.denominator
      if not is_inside(@old_times, factor, position) { return none }
      nearest(scaled_time(@old_times, factor, position), factor.numerator)
    }
    :per_second(rate) => snapped_rate_time(@old_times, rate, index)
    :along(curve) => snapped(@old_times, try curve.due_time(curve.keys[0].number + index), 1000)
  }
}

// Each new frame comes after the one before it, and once a schedule has ended it has no more.
pub proof fn times_rise(schedule: Schedule, index: Int) {
  require index >= 0

  claim if schedule.due_time(index + 1) is some(later) {
    schedule.due_time(index) is some(earlier) and earlier < later
  }

  match schedule.pace {
    :slowed(factor) => if is_inside(schedule.old_times, factor, (index + 1) * factor.denominator) {
      slowed_times_rise(schedule.old_times, factor, index)
    }
    :per_second(rate) => if schedule.old_times.first() is some(first) {
      rate_times_rise(rate, first_frame_from(first - snap_reach(rate), rate) + index)
    }
    :along(keyed) => {
      number = keyed.keys[0].number + index
      if keyed.due_time(number + 1) is not none { curve.advances(keyed, number) }
    }
  }
}

// No new frame is before the first old one, or after the last.
pub proof fn times_are_inside(schedule: Schedule, index: Int) {
  require index >= 0

  claim if schedule.due_time(index) is some(time) {
    schedule.old_times.first() is some(first)
      and schedule.old_times.last() is some(last)
      and first <= time <= last
  }

  if index > 0 {
    times_are_inside(schedule, index - 1)
    times_rise(schedule, index - 1)
  }

  if schedule.pace is :slowed(factor)
      and is_inside(schedule.old_times, factor, index * factor.denominator) {
    is_not_past_the_end(schedule.old_times, factor, index * factor.denominator)
  }

  if schedule.pace is :along(keyed) {
    curve.stays_between_its_ends(keyed, keyed.keys[0].number + index)
  }
}

// A curve gives one frame for each number from its first key's to its last's, and no others.
pub proof fn has_a_frame_for_each_number(schedule: Schedule, keyed: Curve, index: Int) {
  require schedule.pace == :along(keyed) and index >= 0

  spec number = keyed.keys[0].number + index
  claim (schedule.due_time(index) is not none) == (number <= keyed.keys[keyed.keys.size - 1].number)
}

// Along a curve, or at up to 100,000 a second, a new frame that's within a microsecond of an old
// one is exactly on one. The limits are written out here, so that a change to the code's can't
// change them too.
pub proof fn never_just_misses(schedule: Schedule, index: Int, recorded: Time) {
  require schedule.pace is :along(_)
    or (schedule.pace is :per_second(rate) and rate.numerator <= 100_000 * rate.denominator)
  require index >= 0 and schedule.old_times.has(recorded)

  claim if schedule.due_time(index) is some(time) and -1000 <= time - recorded <= 1000 {
    any exact in schedule.old_times { exact == time }
  }
}

// An old frame that's within a microsecond of an evenly spaced time isn't lost, even if it's the
// first or the last. Only another that's as near can take its place.
pub proof fn loses_no_near_frame(schedule: Schedule, rate: Ratio, frame: Int, recorded: Time) {
  require schedule.pace == :per_second(rate) and rate.numerator <= 100_000 * rate.denominator
  require schedule.old_times.has(recorded) and distance(recorded, rate_time(rate, frame)) <= 1000

  spec index = frame - first_frame_from(schedule.old_times[0] - 1000, rate)
  claim index >= 0
  claim schedule.due_time(index) is some(time)
    and (any exact in schedule.old_times { exact == time })
    and is_preferred(time, recorded, rate_time(rate, frame))
}

// A position counts `factor.numerator` steps for each gap of the recording.
spec fn is_inside(old_times: [Time], factor: Ratio, position: Int) -> Bool {
  0 <= position <= (old_times.size - 1) * factor.numerator
}

// The exact time at a position, multiplied by `factor.numerator`.
spec fn scaled_time(old_times: [Time], factor: Ratio, position: Int) -> Int {
  require is_inside(old_times, factor, position)

  (gap, steps) = (position / factor.numerator, position % factor.numerator)
  if steps == 0 { return old_times[gap] * factor.numerator }
  old_times[gap] * (factor.numerator - steps) + old_times[gap + 1] * steps
}

fn slowed_time(old_times: [Time], factor: Ratio, index: Size) -> Time? {
  proved require is_possible(old_times, :slowed(factor))

  spec due = index * factor.denominator
  claim (result is not none) == is_inside(old_times, factor, due)
  claim if result is some(time) {
    time == nearest(scaled_time(old_times, factor, due), factor.numerator)
  }

  // A new frame that's due on an old one has just that frame's time. So at 4 times slower, that's
  // every fourth frame.
  claim every i in 0..old_times.size {
    if index * factor.denominator == i * factor.numerator { result == old_times[i] }
  }

  position = i128(index) * factor.denominator
  (whole, rest) = (position / factor.numerator, Int(position % factor.numerator))
  if whole >= old_times.size { return none }
  start = old_times[Int(whole)]
  if rest == 0 { return start }

  end = try old_times.get(Int(whole) + 1)
  offset = (end - start).mul_div(rest, factor.numerator, :half_up)
    else panic("a part of a gap is no larger than the gap")
  start + offset
}

spec fn rate_time(rate: Ratio, frame: Int) -> Int {
  nearest(frame * ticks_per_second * rate.denominator, rate.numerator)
}

// The first frame at this rate that isn't before `start`.
spec fn first_frame_from(start: Int, rate: Ratio) -> Int {
  claim rate_time(rate, result - 1) < start <= rate_time(rate, result)

  period = 2 * ticks_per_second * rate.denominator
  ((2 * start - 1) * rate.numerator + period - 1).floor_div(period)
}

// An evenly spaced time counts if it's inside the recording, or near enough to snap to either end.
spec fn snapped_rate_time(old_times: [Time], rate: Ratio, index: Int) -> Int? {
  (first, last, reach) = (try old_times.first(), try old_times.last(), snap_reach(rate))
  time = rate_time(rate, first_frame_from(first - reach, rate) + index)
  if time <= last + reach { snapped(old_times, time, reach) } else { none }
}

// How far a new time may move to fall on an old one.
fn snap_reach(rate: Ratio) -> Int {
  claim result == if rate.numerator <= 100_000 * rate.denominator { 1000 } else { 0 }

  if rate.numerator <= i128(max_snapping_rate) * rate.denominator { snap_ticks } else { 0 }
}

spec fn distance(a: Int, b: Int) -> Int { max(a - b, b - a) }

// Whether one time is at least as near to `time` as another is, and isn't the earlier in a tie.
spec fn is_preferred(one: Int, other: Int, time: Int) -> Bool {
  distance(one, time) < distance(other, time)
    or (distance(one, time) == distance(other, time) and one >= other)
}

// The nearest old time that's within reach, or `time` itself if there's none.
spec fn snapped(old_times: [Time], time: Int, reach: Int) -> Int {
  claim if any recorded in old_times { distance(recorded, time) <= reach } {
    (any recorded in old_times { recorded == result })
      and every recorded in old_times { is_preferred(result, recorded, time) }
  } else {
    result == time
  }

  last = old_times.last() else return time
  rest = old_times[..old_times.size - 1]
  is_chosen = distance(last, time) <= reach
    and every other in rest { is_preferred(last, other, time) }
  if is_chosen { last } else { snapped(rest, time, reach) }
}

// The frames are counted from time 0 and not from `first`, which may have been rounded itself. That
// way, every fourth frame at 96 a second falls exactly on one that was recorded at 24.
fn time_at_rate(old_times: [Time], rate: Ratio, index: Size) -> Time? {
  proved require are_rising(old_times)

  claim result == snapped_rate_time(old_times, rate, index)

  (first, last, reach) = (try old_times.first(), try old_times.last(), snap_reach(rate))

  // Frame n is at n * period / scale. Both are doubled so that adding half of `scale` is exact.
  period = 2 * i128(ticks_per_second) * rate.denominator
  half = i128(rate.numerator)
  scale = 2 * half
  first_frame = ((first - reach) * scale - half + period - 1).floor_div(period)  // This rounds up.
  time = ((first_frame + index) * period + half).floor_div(scale)
  if time <= last + reach { snap(old_times, Int(time), reach) } else { none }
}

fn snap(old_times: [Time], time: Int, reach: Int) -> Int {
  proved require are_rising(old_times)

  claim result == snapped(old_times, time, reach)

  next = old_times.partition_point(recorded => recorded < time)
  closest = match (old_times.get(next - 1), old_times.get(next)) {
    (some(earlier), some(later)) => if time - earlier < later - time { earlier } else { later }
    (some(only), none) | (none, some(only)) => only
    (none, none) => return time
  }

  if (closest - time).abs() <= reach { closest } else { time }
}
