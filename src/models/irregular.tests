// A model of a whole run, for recordings that are too irregular for lifetimes.tests. The gaps are
// uneven, new times need rounding, droplets jump about on every axis, frames miss some of them, and
// there may be any attributes. It calls none of the program's code.
import decimal
import random { Rng }

pub type Kind = float | int
pub type Extra = float(F32) | int(Int)
pub data Axis { position: F32, velocity: F32 }
pub data Sample { number: Int, birth: Int, axes: List<Axis>, extras: List<Extra> }
pub data Shot { time: Int, samples: List<Sample> }

const second = 1_000_000_000

// A gap is from 1 to 4 of these, in nanoseconds. With the least, a birth often falls on a new time.
// With the next, a new time is often near an old one, at rates on both sides of 100,000 a second.
pub table Spacing | ticks: Int {
  tiny            | 7
  brief           | 10_000
  usual           | 41_666_667
  long            | 3_000_000_001
}

pub table Start | time: Int {
  earliest      | -4_000_000_000 * second
  before_zero   | -10
  zero          | 0
  late          | 3_999_999_900 * second
}

// Makes up to five frames, in order of time, with droplets numbered from 0 to 7.
pub fn record(kinds: [Kind], start: Start, spacing: Spacing, edit rng: Rng) -> List<Shot> {
  var shots = List<Shot>(), births = List.filled(8, start.time), time = start.time
  for _ in 0..rng.below(6) {
    previous = shots.last()?.time else time
    var samples = List<Sample>()
    for number, edit birth in births {
      // The number is reused, perhaps by a droplet that the previous frame missed.
      if rng.below(3) == 0 {
        birth = max(time - rng.below(time - previous + 3), start.time)
      }

      if rng.below(4) > 0 {
        samples.push(random_sample(number, birth, kinds, spacing, edit rng))
      }
    }

    rng.shuffle(edit samples)
    shots.push(Shot { time, samples })
    time += spacing.ticks + rng.below(3 * spacing.ticks)
  }

  shots
}

// Gives some droplets a new birth from one frame on. It's so many nanoseconds before the previous
// frame, on one side or the other of the limit for reuse.
pub fn shift_births(edit shots: List<Shot>, edit rng: Rng) {
  for i in 1..shots.size {
    number = rng.below(8)
    birth = shots[i - 1].time - [0, 999, 1000, 1001, second][rng.below(5)]
    was = shots[i].samples.first_where(sample => sample.number == number)?.birth
    for edit shot in shots[i..] {
      for edit sample in shot.samples {
        if sample.number == number and sample.birth == was { sample.birth = birth }
      }
    }
  }
}

// Describes each number that neighboring frames give to two droplets which were alive at once.
pub fn two_births(shots: [Shot]) -> List<Text> {
  var found = List<Text>()
  for i in 1..shots.size {
    (earlier, later) = (shots[i - 1], shots[i])
    for a in earlier.samples {
      for b in later.samples {
        if a.number == b.number and a.birth != b.birth and earlier.time - b.birth > 1000 {
          found.push("droplet {a.number} has two births: {seen(a, earlier)}, and {seen(b, later)}")
        }
      }
    }
  }

  found
}

fn seen(sample: Sample, shot: Shot) -> Text {
  (birth, time) = (decimal.text(sample.birth, 9), decimal.text(shot.time, 9))
  "{birth.without_trailing_zeros()} s in the frame at {time.without_trailing_zeros()} s"
}

fn random_sample(
  number: Int,
  birth: Int,
  kinds: [Kind],
  spacing: Spacing,
  edit rng: Rng,
) -> Sample {
  // A velocity covers about as much ground in a gap as the positions do, so that both matter.
  axes = List.filled_by(3, _ => Axis {
    position: F32(rng.float() * 100.0 - 50.0),
    velocity: F32(F64(rng.below(9) - 4) * 20.0 / seconds(spacing.ticks)),
  })

  extras = kinds.map(kind => match kind {
    :float => Extra.float(F32(rng.float() * 100.0 - 50.0))
    :int => Extra.int(rng.below(1 << 62) - (1 << 61))
  })

  Sample { number, birth, axes, extras }
}

fn seconds(ticks: Int) -> F64 { F64(ticks) / 1e9 }

fn rounded(dividend: i128, divisor: Int) -> Int {
  Int(dividend.floor_div(divisor)) + Int(2 * dividend.floor_mod(divisor) >= divisor)
}

// Cuts each gap into equal parts, and takes one cut in every `stride`.
pub fn slowed_times(shots: [Shot], parts: Int, stride: Int) -> List<Int> {
  var cuts = shots.first_items(1).map(shot => shot.time), times = List<Int>()
  for i in 1..shots.size {
    (from, to) = (i128(shots[i - 1].time), i128(shots[i].time))
    for part in 1..=parts { cuts.push(rounded(from * (parts - part) + to * part, parts)) }
  }

  for i, cut in cuts {
    if i % stride == 0 { times.push(cut) }
  }

  times
}

// Has `count` frames in every so many ticks, counting from time 0.
pub fn times_at_rate(shots: [Shot], count: Int, ticks: Int) -> List<Int> {
  first = shots.first()?.time else return []
  var times = List<Int>(), frame = i128(first) * count / ticks - 2
  loop {
    even = rounded(frame * ticks, count)
    near =
      shots.filter(shot => count * second <= 100_000 * ticks and (shot.time - even).abs() <= 1000)
    time = near.min_by(shot => ((shot.time - even).abs(), -shot.time))?.time else even
    if shots.all(shot => shot.time < time) { return times }
    if time >= first { times.push(time) }
    frame += 1
  }
}

// Returns the frame that should be made at a time inside the recording.
pub fn shot_at(shots: [Shot], time: Int) -> Shot {
  earlier = shots.last_where(shot => shot.time <= time) else panic("it's inside the recording")
  later = shots.first_where(shot => shot.time >= time) else panic("it's inside the recording")
  if earlier.time == time { return earlier }

  var samples = List<Sample>()
  for number in Set.of((earlier.samples + later.samples).map(sample => sample.number)) {
    before = earlier.samples.first_where(sample => sample.number == number)
    after = later.samples.first_where(sample => sample.number == number and sample.birth <= time)
    match (before, after) {
      (some(from), some(to)) if from.birth == to.birth =>
        samples.push(blend(from, to, time - earlier.time, later.time - earlier.time))
      (_, some(to)) => samples.push(drift(to, time - later.time))
      (some(from), none) => samples.push(drift(from, time - earlier.time))
      (none, none) => {}
    }
  }

  Shot { time, samples }
}

fn drift(sample: Sample, ticks: Int) -> Sample {
  axes = sample.axes.map(axis => {
    Axis { ..axis, position: F32(F64(axis.position) + F64(axis.velocity) * seconds(ticks)) }
  })

  Sample { ..sample, axes }
}

fn blend(from: Sample, to: Sample, ticks: Int, gap: Int) -> Sample {
  share = F64(ticks) / F64(gap)
  axes = List.filled_by(3, i => Axis {
    position: F32(along_cubic(from.axes[i], to.axes[i], share, seconds(gap))),
    velocity: F32(along_line(from.axes[i].velocity, to.axes[i].velocity, share)),
  })

  extras = List.filled_by(from.extras.size, i => match (from.extras[i], to.extras[i]) {
    (:float(a), :float(b)) => Extra.float(F32(along_line(a, b, share)))
    else => from.extras[i]
  })

  Sample { ..from, axes, extras }
}

fn along_line(from: F64, to: F64, share: F64) -> F64 { from + (to - from) * share }

// This finds the cubic as a Bézier curve, which isn't how the program does.
fn along_cubic(from: Axis, to: Axis, share: F64, duration: F64) -> F64 {
  (start, end) = (F64(from.position), F64(to.position))
  var points: List<F64> = [
    start,
    start + F64(from.velocity) * duration / 3.0,
    end - F64(to.velocity) * duration / 3.0,
    end,
  ]
  while points.size > 1 {
    points = List.filled_by(points.size - 1, i => along_line(points[i], points[i + 1], share))
  }

  turns_around = min(from.velocity, to.velocity) < 0 < max(from.velocity, to.velocity)
  if turns_around { points[0] } else { points[0].clamp(min(start, end), max(start, end)) }
}

// Returns what a floor makes of a frame.
pub fn lifted(take shot: Shot, floor_height: F32) -> Shot {
  for edit sample in shot.samples {
    Axis { position, velocity } = sample.axes[1]
    if position < floor_height {
      sample.axes[1] = Axis { position: floor_height, velocity: max(velocity, 0) }
    }
  }

  shot
}

// Whether two samples differ only as two ways of working out a float may, by a rounding.
pub fn Sample.is_close_to(self, other: Sample) -> Bool {
  (@number, @birth, @extras.size) == (other.number, other.birth, other.extras.size)
    and (every i, axis in @axes {
      is_close(axis.position, other.axes[i].position)
        and is_close(axis.velocity, other.axes[i].velocity)
    })
    and every i, extra in @extras {
      match (extra, other.extras[i]) {
        (:float(a), :float(b)) => is_close(a, b)
        (a, b) => a == b
      }
    }
}

fn is_close(a: F64, b: F64) -> Bool { (a - b).abs() <= 1.2e-7 * a.abs() + 1e-5 }

// ## Listings

pub fn write(kinds: [Kind], shots: [Shot]) -> Text {
  var text = "attributes"
  for i, kind in kinds { text.add(" extra{i}:{kind.name}") }
  for shot in shots {
    text.add("\nframe {decimal.text(shot.time, 9)}")
    for sample in shot.samples {
      text.add("\n{sample.number} {decimal.text(sample.birth, 9)}")
      for axis in sample.axes { text.add(" {axis.position}") }
      for axis in sample.axes { text.add(" {axis.velocity}") }
      for extra in sample.extras {
        text.add(match extra {
          :float(value) => " {value}"
          :int(value) => " {value}"
        })
      }
    }
  }

  text + "\n"
}

pub fn parse(kinds: [Kind], text: Str) -> List<Shot>? {
  lines = text.lines()
  if not text.starts_with(write(kinds, [])) { return none }
  var shots = List<Shot>()
  for line in lines[1..] {
    words = line.words().list()
    if words is ["frame", time] {
      shots.push(Shot { time: try decimal.read(time, 9), samples: [] })
    } else {
      shots[shots.size - 1].samples.push(try parse_sample(kinds, words))
    }
  }

  shots
}

fn parse_sample(kinds: [Kind], words: [Str]) -> Sample? {
  if words.size != 8 + kinds.size { return none }
  var axes = List<Axis>(), extras = List<Extra>()
  for i in 0..3 {
    axes.push(Axis { position: try words[2 + i].to_f32(), velocity: try words[5 + i].to_f32() })
  }

  for i, kind in kinds {
    extras.push(match kind {
      :float => :float(try words[8 + i].to_f32())
      :int => :int(try words[8 + i].to_int())
    })
  }

  Sample { number: try words[0].to_int(), birth: try decimal.read(words[1], 9), axes, extras }
}
