// Works out one droplet's values at a time between two frames.
import ./frames { Droplet, Float, Time }

// A time inside a gap, in seconds from each of its ends.
pub data Instant { since_earlier: F64, until_later: F64 }

pub fn Instant.new(earlier: Time, time: Time, later: Time) -> Instant {
  Instant { since_earlier: seconds(time - earlier), until_later: seconds(later - time) }
}

fn seconds(ticks: Int) -> F64 { F64(ticks) / F64(frames.ticks_per_second) }

fn Instant.gap_seconds(self) -> F64 { @since_earlier + @until_later }

// How much of the gap has passed, from 0 to 1.
fn Instant.progress(self) -> F64 { @since_earlier / @gap_seconds() }

// Returns a droplet on its way from one of its recorded states to the next.
pub fn between(from: Droplet, to: Droplet, instant: Instant) -> Droplet {
  proved require from.identity == to.identity

  claim result.identity == from.identity

  position = frames.vector(axis => {
    cubic = Cubic {
      start: wide(from.position[axis]),
      end: wide(to.position[axis]),
      start_slope: wide(from.velocity[axis]) * instant.gap_seconds(),
      end_slope: wide(to.velocity[axis]) * instant.gap_seconds(),
    }

    finite_or(from.position[axis], cubic.at(instant.progress()))
  })

  velocity = frames.vector(axis => mix(from.velocity[axis], to.velocity[axis], instant))
  Droplet { identity: from.identity, position, velocity }
}

// Returns a droplet that has kept its velocity for some seconds, which may be negative.
pub fn coast(droplet: Droplet, duration: F64) -> Droplet {
  claim result.identity == droplet.identity and result.velocity == droplet.velocity

  position = frames.vector(axis => {
    start = droplet.position[axis]
    finite_or(start, wide(start) + wide(droplet.velocity[axis]) * duration)
  })

  Droplet { ..droplet, position }
}

// Blends two values in proportion to the time.
pub fn mix(from: Float, to: Float, instant: Instant) -> Float {
  progress = instant.progress()
  finite_or(from, wide(from) * (1.0 - progress) + wide(to) * progress)
}

// A droplet's path along one axis, as a cubic Hermite spline, which follows free fall exactly.
data Cubic { start: F64, end: F64, start_slope: F64, end_slope: F64 }

fn Cubic.at(self, progress: F64) -> F64 {
  rest = 1.0 - progress
  eased = (@end - @start) * progress * progress * (3.0 - 2.0 * progress)
  position = @start + eased + progress * rest * (@start_slope * rest - @end_slope * progress)
  if @start_slope * @end_slope < 0.0 or not position.is_finite() { return position }

  // A droplet that didn't turn around stays between its two positions. Otherwise, one that has just
  // landed would dip through the floor.
  position.clamp(min(@start, @end), max(@start, @end))
}

// A simulation that blew up leaves infinities and NaNs. Nothing sensible can be worked out from
// those, so the recorded value is held.
fn finite_or(recorded: Float, computed: F64) -> Float {
  narrow = F32(computed)
  if narrow.is_finite() { Float.of(narrow) } else { recorded }
}

fn wide(float: Float) -> F64 { F64(float.value()) }
