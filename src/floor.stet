// Keeps droplets above a level floor.
import ./frames { Droplet, Float, Frame }

// The place of the height in a position, and of the vertical speed in a velocity.
const up = 1

pub data Floor { height: Float }

pub Floor is Shown {
  fn text(self) -> Text { "{@height.value()}" }
}

pub Floor is FromText {
  misfit = "must be a finite number that fits a 32-bit float, such as 0 or -1.5"

  fn read(text: Str) -> Floor? { Floor { height: Float.of(try text.to_f32()) } }
}

pub fn Floor.lift(self, frame: Frame) -> Frame {
  Frame(frame.time, frame.droplets.map(droplet => @lift_droplet(droplet)), frame.columns)
}

fn Floor.lift_droplet(self, take droplet: Droplet) -> Droplet {
  if droplet.position[up].value() < @height.value() {
    droplet.position[up] = @height
    if droplet.velocity[up].value() < 0 { droplet.velocity[up] = Float.of(0) }
  }

  droplet
}
