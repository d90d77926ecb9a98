// Chooses the times of the new frames. Each is worked out exactly from its index and then rounded
// to a nanosecond, so that no error builds up, however long the recording is.
import ./frames { Time, ticks_per_second }
import ./ratio { Ratio }

pub type Pace =
  | slowed(Ratio)      // this many new frames for each old one
  | per_second(Ratio)  // this many new frames for each second of the simulation

// The new frames would be less than a nanosecond apart, so some might have the same time.
pub type TooFine {}

pub type Schedule { old_times: List<Time>, pace: Pace }

pub fn Schedule.new(take old_times: List<Time>, pace: Pace) -> Schedule fails TooFine {
  require every i in 1..old_times.size { old_times[i - 1] < old_times[i] }

  // A slowed recording divides each of its gaps, and a rate divides each second.
  match pace {
    :slowed(factor) => for i in 1..old_times.size {
      check_division(old_times[i] - old_times[i - 1], factor)
    }
    :per_second(rate) => check_division(ticks_per_second, rate)
  }

  Schedule { old_times, pace }
}

fn check_division(ticks: Int, parts: Ratio) {
  if i128(ticks) * parts.denominator < parts.numerator { fail TooFine {} }
}

// Returns the time of a new frame, or none if it would come after the last old one.
pub fn Schedule.time_of(self, index: Size) -> Time? {
  match @pace {
    :slowed(factor) => slowed_time(@old_times, factor, index)
    :per_second(rate) => time_at_rate(try @old_times.first(), try @old_times.last(), rate, index)
  }
}

fn slowed_time(old_times: [Time], factor: Ratio, index: Size) -> Time? {
  // A new frame that's due on an old one has just that frame's time. So at 4 times slower, that's
  // every fourth frame.
  claim every i in 0..old_times.size {
    if index * factor.denominator == i * factor.numerator { result == old_times[i] }
  }

  position = i128(index) * factor.denominator
  (whole, rest) = (position / factor.numerator, Int(position % factor.numerator))
  if whole >= old_times.size { return none }
  start = old_times[Int(whole)]
  if rest == 0 { return start }

  end = try old_times.get(Int(whole) + 1)
  offset = (end - start).mul_div(rest, factor.numerator, :half_up)
    else panic("a part of a gap is no larger than the gap")
  start + offset
}

// The frames are counted from time 0 and not from `first`, which may have been rounded itself. That
// way, every fourth frame at 96 a second falls exactly on one that was recorded at 24.
fn time_at_rate(first: Time, last: Time, rate: Ratio, index: Size) -> Time? {
  // Frame n is at n * period / scale. Both are doubled so that adding half of `scale` is exact.
  period = 2 * i128(ticks_per_second) * rate.denominator
  half = i128(rate.numerator)
  scale = 2 * half
  first_frame = (first * scale - half + period - 1).floor_div(period)  // This rounds up.
  time = ((first_frame + index) * period + half).floor_div(scale)
  if time <= last { Int(time) } else { none }
}
