// A slow model of a retime curve, which follows "Retime curves" in README.md in exact fractions.
// It calls none of the program's code.
import decimal

pub data Key { number: Int, time: Int, ease: Int }

// About how far time moves in a frame. The least is the limit, and ties are common near it.
pub table Speed | ticks: Int {
  least         | 10_000
  slow          | 10_500
  usual         | 41_666_667
  fast          | 1_000_000_007
}

pub type Few = Int where 0 <= it <= 6
pub data Leg { frames_less_one: Few, speed: Speed, extra_ticks: Few, ease: Few }
pub type Legs = List<Leg> where it.size <= 6

// Makes a valid curve. Each ease is cut down to the room that it has, so they often touch.
pub fn draw(number: Int, time: Int, legs: [Leg]) -> List<Key> {
  var keys: List<Key> = [Key { number, time, ease: 0 }]
  for i, leg in legs {
    (previous, span) = (keys[i], leg.frames_less_one + 1)
    room_after = if legs.get(i + 1) is some(next) { next.frames_less_one + 1 } else { 0 }
    keys.push(Key {
      number: previous.number + span,
      time: previous.time + span * leg.speed.ticks + leg.extra_ticks,
      ease: min(leg.ease, min(span - previous.ease, room_after)),
    })
  }

  keys
}

pub fn write(keys: [Key]) -> Text {
  var text = ""
  for key in keys {
    text.add("{key.number} {decimal.text(key.time, 9)}")
    text.add(if key.ease > 0 { " ease {key.ease}\n" } else { "\n" })
  }

  text
}

data Fraction { above: i128, below: i128 }

fn Fraction.plus(self, other: Fraction) -> Fraction {
  Fraction { above: @above * other.below + other.above * @below, below: @below * other.below }
}

fn Fraction.times(self, above: Int, below: Int) -> Fraction {
  Fraction { above: @above * above, below: @below * below }
}

fn speed(from: Key, to: Key) -> Fraction {
  Fraction { above: to.time - from.time, below: to.number - from.number }
}

// Returns each frame's time, rounded but not snapped.
pub fn times(keys: [Key]) -> List<Int> {
  List.filled_by(keys[keys.size - 1].number - keys[0].number + 1, index => {
    number = keys[0].number + index
    at = keys.find_last_where(key => key.number <= number) else panic("the first key is")
    var time = Fraction { above: keys[at].time, below: 1 }
    if keys[at].number < number {
      time = time.plus(speed(keys[at], keys[at + 1]).times(number - keys[at].number, 1))
    }

    for i, key in keys {
      d = (number - key.number).abs()
      if d >= key.ease { continue }
      (a, b) = (speed(keys[i - 1], key), speed(key, keys[i + 1]))
      time = time.plus(b.plus(a.times(-1, 1)).times((key.ease - d).pow(2), 4 * key.ease))
    }

    Int(time.above.floor_div(time.below)) + Int(2 * time.above.floor_mod(time.below) >= time.below)
  })
}

pub fn snapped_times(keys: [Key], recorded: [Int]) -> List<Int> {
  times(keys).map(time => {
    near = recorded.filter(other => (other - time).abs() <= 1000)
    near.min_by(other => ((other - time).abs(), -other)) else time
  })
}

pub fn is_outside(key: Key, recorded: [Int]) -> Bool {
  recorded.all(time => key.time < time - 1000) or recorded.all(time => key.time > time + 1000)
}

// What `plan` should print for frames at these times.
pub fn plan(first_number: Int, new_times: [Int], recorded: [Int]) -> Text {
  var text = "", step = 0
  for i, time in new_times {
    if i + 1 < new_times.size { step = new_times[i + 1] - time }
    text.add("{first_number + i} {seconds(time)} {seconds(step)}")
    text.add(if recorded.has(time) { " recorded\n" } else { "\n" })
  }

  text
}

fn seconds(ticks: Int) -> Text { decimal.text(ticks, 9).without_trailing_zeros() }
