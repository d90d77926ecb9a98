// A slow, plain model of a whole run. It knows each droplet's real life, so it has nothing to match
// up, and it calls none of the program's code. Times are in quarters of a second, and the recording
// has a frame at each whole second, so every value is exact.

pub const last_quarter = 12

// With only four numbers, they're often reused.
pub type Number = Int where 0 <= it <= 3
pub type Birth = Int where -2 <= it <= last_quarter
pub type Span = Int where 1 <= it <= 16
pub data Life { number: Number, birth: Birth, span: Span, speed: i8 }

fn Life.is_alive(self, quarter: Int) -> Bool { @birth <= quarter < @birth + @span }

// Leaves out each life whose number would still be in use.
pub fn possible(lives: [Life]) -> List<Life> {
  var kept = List<Life>()
  for life in lives {
    clashes = kept.any(other => {
      other.number == life.number and (other.is_alive(life.birth) or life.is_alive(other.birth))
    })

    if not clashes { kept.push(life) }
  }

  kept
}

fn seconds(quarter: Int) -> F64 { F64(quarter) / 4.0 }

// Each life's values have a range of their own, so that a mix-up always shows.
fn line(index: Int, life: Life, quarter: Int, radius_quarter: Int, bounces_quarter: Int) -> Text {
  x = F64(1000 * index) + F64(life.speed) * seconds(quarter)
  extras = "{100 * index + radius_quarter} {100 * index + bounces_quarter}"
  "{life.number} {seconds(life.birth)}  {x} {index} 0  {life.speed} 0 0  {extras}"
}

pub const attributes = "attributes radius:float bounces:int"

pub fn frame_line(quarter: Int) -> Text { "frame {seconds(quarter)}" }

// Returns the lines of the droplets that should be in a frame, recorded or new, in no special
// order.
pub fn droplet_lines(lives: [Life], quarter: Int) -> List<Text> {
  (before, after) = (quarter / 4 * 4, (quarter + 3) / 4 * 4)
  var lines = List<Text>()
  for index, life in lives {
    if life.birth > quarter { continue }
    is_replaced = lives.any(other => {
      other.number == life.number and other.is_alive(after) and other.birth <= quarter
    })

    if life.is_alive(before) and life.is_alive(after) {
      lines.push(line(index, life, quarter, quarter, before))
    } else if life.is_alive(after) {
      lines.push(line(index, life, quarter, after, after))
    } else if life.is_alive(before) and not is_replaced {
      lines.push(line(index, life, quarter, before, before))
    }
  }

  lines
}
