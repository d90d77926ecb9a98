// Keeps droplets above a level floor.
import ./frames { Droplet, Float, Frame }

// The place of the height in a position, and of the vertical speed in a velocity.
const up = 1

pub data Floor { height: Float }

pub Floor is Shown {
  fn text(self) -> Text { "{@height.value()}" }
}

pub Floor is FromText {
  misfit = "must be a finite number that fits a 32-bit float, such as 0 or -1.5"

  fn read(text: Str) -> Floor? { Floor { height: Float.of(try text.to_f32()) } }
}

// Whether `made` is what a floor makes of `frame`.
pub spec fn is_lifted(made: Frame, frame: Frame, floor: Floor) -> Bool {
  made.time == frame.time
    and identical(made.columns, frame.columns)
    and made.droplets.size == frame.droplets.size
    and every row, droplet in frame.droplets { made.droplets[row] == lifted(droplet, floor) }
}

pub spec fn lifted(droplet: Droplet, floor: Floor) -> Droplet {
  if not is_below(droplet, floor) { return droplet }
  Droplet { identity, position, velocity } = droplet
  rise = if is_moving_down(droplet) { Float.of(0) } else { velocity[1] }
  Droplet {
    identity,
    position: [position[0], floor.height, position[2]],
    velocity: [velocity[0], rise, velocity[2]],
  }
}

// Neither of these is true of a NaN.
spec fn is_below(droplet: Droplet, floor: Floor) -> Bool {
  droplet.position[1].value() < floor.height.value()
}

spec fn is_moving_down(droplet: Droplet) -> Bool { droplet.velocity[1].value() < 0 }

pub fn Floor.lift(self, frame: Frame) -> Frame {
  claim is_lifted(result, frame, self)

  // Nothing is left under the floor, and no droplet is ever moved lower.
  claim every droplet in result.droplets { not is_below(droplet, self) }
  claim every row, droplet in frame.droplets {
    not (result.droplets[row].position[1].value() < droplet.position[1].value())
  }

  // Each droplet keeps its place, and all but its height and its downward velocity.
  claim every row, droplet in frame.droplets {
    made = result.droplets[row]
    made.identity == droplet.identity
      and (made.position[0], made.position[2]) == (droplet.position[0], droplet.position[2])
      and (made.velocity[0], made.velocity[2]) == (droplet.velocity[0], droplet.velocity[2])
      and (made.velocity[1] == droplet.velocity[1] or is_moving_down(droplet))
  }

  // One that's on the floor or above it, or whose height is NaN, keeps every bit.
  claim every row, droplet in frame.droplets {
    height = droplet.position[1].value()
    if height >= @height.value() or height.is_nan() { result.droplets[row] == droplet }
  }

  Frame(frame.time, frame.droplets.map(droplet => @lift_droplet(droplet)), frame.columns)
}

fn Floor.lift_droplet(self, take droplet: Droplet) -> Droplet {
  if droplet.position[up].value() < @height.value() {
    droplet.position[up] = @height
    if droplet.velocity[up].value() < 0 { droplet.velocity[up] = Float.of(0) }
  }

  droplet
}
