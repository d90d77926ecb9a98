import ./curve_file { curve_of }
import ./models/irregular { Shot, Start }
import ./models/ramps { Legs }
import ./ratio { Term }

fn ratio_of(text: Str) -> Ratio { Ratio.read(text) else panic("it's a ratio") }

// Returns the first 200 times at most.
fn new_times(old_times: [Time], pace: Pace) -> List<Time> {
  schedule = Schedule(copy old_times, pace)
  var times = List<Time>()
  while times.size < 200 and schedule.time_of(times.size) is some(time) { times.push(time) }
  times
}

fn slowed(old_times: [Time], factor: Str) -> List<Time> {
  new_times(old_times, :slowed(ratio_of(factor)))
}

fn at_rate(old_times: [Time], rate: Str) -> List<Time> {
  new_times(old_times, :per_second(ratio_of(rate)))
}

test "slowing divides each gap, even if the gaps differ" {
  expect slowed([-10, 0, 100], "3") == [-10, -7, -3, 0, 33, 67, 100]
  expect slowed([0, 100, 200, 300], "2.5") == [0, 40, 80, 120, 160, 200, 240, 280]
  expect slowed([0, 7, 9, 50], "1") == [0, 7, 9, 50]
  expect slowed([0, 7, 9, 50], "1/2") == [0, 9]
}

test "a recording may have one frame, or none" {
  expect slowed([5], "4") == [5] and slowed([], "4").is_empty()
  expect at_rate([0], "24") == [0]
    and at_rate([5], "24") == [5]
    and at_rate([1001], "24").is_empty()
    and at_rate([], "24").is_empty()
}

test "a rate spaces frames evenly, whatever the old gaps" {
  expect at_rate([-15, -14, 20], "1e8") == [-10, 0, 10, 20]
  expect at_rate([0, 90_000_000], "24000/1001") == [0, 41_708_333, 83_416_667]
}

fn time_at_24(frame: Int) -> Time { frame.mul_div(ticks_per_second, 24, :half_even) else never }

test "96 frames a second meet those that were rounded from 24" (frame: i32) {
  old_times: List<Time> = [time_at_24(frame), time_at_24(Int(frame) + 1)]
  times = at_rate(old_times, "96")
  expect times.size == 5 and times[0] == old_times[0] and times[4] == old_times[1]
}

test "a rate snaps to the nearest old time within a microsecond, and to the later in a tie" {
  expect at_rate([1000, 18_999, 31_001, 39_000], "1e5") == [1000, 10_000, 20_000, 30_000, 39_000]
  expect at_rate([1001, 18_999], "1e5") == [10_000]
  expect at_rate([-900, -400, 401], "24") == [-400] and at_rate([-400, 400, 900], "24") == [400]
  expect at_rate([1, 9999], "1e5") == [1, 9999] and at_rate([1, 9999], "100000.000000001") == []
}

// An old time that's a little before or after an evenly spaced one. Ties are common, and so are
// times that are within a nanosecond of being a microsecond away.
type FrameAtRate = Int where 0 <= it <= 3
type HalfMicroseconds = Int where -3 <= it <= 3
type Nudge = Int where -1 <= it <= 1
data NearMiss { frame: FrameAtRate, offset: HalfMicroseconds, nudge: Nudge }

test "a rate snaps to old times as the model does" (misses: List<NearMiss>, start: Start) {
  (count, ticks) = each((24, ticks_per_second), (1, 10_000), (100_001, ticks_per_second))
  old_times = Set.of(misses.filter_map(miss => {
    Time.of(start.time + miss.frame * ticks / count + 500 * miss.offset + miss.nudge)
  }))
    .keys()
    .sorted()

  shots = old_times.map(time => Shot { time, samples: [] })
  expect at_rate(old_times, "{count * ticks_per_second}/{ticks}").map(time => Int(time))
    == irregular.times_at_rate(shots, count, ticks)
}

fn along(old_times: [Time], keys: Str) -> List<Time> {
  new_times(old_times, :along(curve_of(keys)))
}

test "a key may be a microsecond outside the recording, and no more" {
  expect along([0, 18_000], "5 -1000e-9\n7 19000e-9") == [0, 9000, 18_000]
  expect along([7], "0 {each(-993, 1007)}e-9") == [7]
  expect along([7], "0 {each(-994, 1008)}e-9") fails Mistake { line_number: 1, .. }
}

test "a curve's frames may snap toward each other, and still rise" {
  expect along([1000, 9000], "0 0\n1 10000e-9") == [1000, 9000]
}

data CurveMiss { frame: u8, offset: HalfMicroseconds, nudge: Nudge }

test "a curve snaps to old times as the model does" (misses: List<CurveMiss>, legs: Legs) {
  keys = ramps.draw(1001, -20_000, legs)
  exact = ramps.times(keys)
  old_times = Set.of(misses.filter_map(miss => {
    Time.of(exact[miss.frame % exact.size] + 500 * miss.offset + miss.nudge)
  }))
    .keys()
    .sorted()

  recorded = old_times.map(time => Int(time))
  if keys.any(key => ramps.is_outside(key, recorded)) {
    expect along(old_times, ramps.write(keys)) fails Mistake { .. }
  } else {
    expect along(old_times, ramps.write(keys)).map(time => Int(time))
      == ramps.snapped_times(keys, recorded)
  }

  wide: List<Time> = [-frames.max_time] + old_times + [frames.max_time]
  chosen = along(wide, ramps.write(keys)).map(time => Int(time))
  expect chosen == ramps.snapped_times(keys, recorded)
  expect every i in 1..chosen.size { chosen[i] - chosen[i - 1] >= 8000 }
}

test "frames that would be under a nanosecond apart are refused" {
  expect slowed([0, 100, 104], "4").last() == 104
  expect slowed([0, 100, 104], "4.000000001") fails TooFine {}
  expect at_rate([0, 2], "1e9") == [0, 1, 2]
  expect at_rate([0, 2], "1000000001") fails TooFine {}
}

test "new times rise, and stay inside the recording" (times: Set<Time>, ratio: Ratio) {
  old_times = times.keys().sorted()
  pace: Pace = each(:slowed(ratio), :per_second(ratio))
  chosen = new_times(old_times, pace) catch TooFine {} { return }
  for i, time in chosen {
    expect old_times[0] <= time <= old_times[old_times.size - 1]
    expect i == 0 or chosen[i - 1] < time
  }
}

test "the widest recording and the largest ratios don't overflow" {
  widest: List<Time> = [-frames.max_time, frames.max_time]
  (large, larger): (Term, Term) = (Int.max_value() - 1, Int.max_value())
  ratio = Ratio { numerator: each(1, large), denominator: larger }
  expect new_times(widest, :slowed(ratio)) == [-frames.max_time]
  expect new_times(widest, :per_second(ratio)).is_sorted()
  expect at_rate([widest[0] + 1, widest[1] - 1], "1/4000000000")
    == [widest[0] + 1, 0, widest[1] - 1]
  expect slowed(widest, "2") == [-frames.max_time, 0, frames.max_time]
}
