// Turns a stream of old frames into a stream of new ones, lifted onto a floor if there is one. It
// holds only the last old frame.
import ./blending
import ./floor { Floor, is_lifted }
import ./frames { Frame, Time }
import ./gaps { Gap }
import ./motion { Instant }
import ./plain
import ./schedule { Schedule }

pub type Retimer {
  pub readonly schedule: Schedule,
  pub readonly floor: Floor?,
  pub readonly frames_made: Size,
  pub readonly previous: Frame?,
}
  // It has made every frame that was due by the last old one.
  claim if @previous is some(earlier) and @schedule.due_time(@frames_made) is some(next) {
    earlier.time < next
  }

pub fn Retimer.new(take schedule: Schedule, floor: Floor?) -> Retimer {
  Retimer { schedule, floor, frames_made: 0, previous: none }
}

// Whether a new frame has the right contents for its time, given the last two old ones.
spec fn is_retimed(made: Frame, previous: Frame?, later: Frame) -> Bool {
  if made.time == later.time { return identical(made, later) }
  previous is some(earlier)
    and earlier.time < made.time < later.time
    and blending.have_same_attributes(made, earlier)
    and made.rows() == plain.rows_between(
      earlier.rows(),
      later.rows(),
      made.time,
      Instant(earlier.time, made.time, later.time),
    )
}

// The same, with a floor. That lifts each frame in a gap, and none that falls on an old one.
pub spec fn is_written(
  made: Frame,
  previous: Frame?,
  later: Frame,
  optional_floor: Floor?,
) -> Bool {
  if optional_floor is some(floor) and made.time != later.time {
    any unlifted: Frame {
      is_retimed(unlifted, previous, later) and is_lifted(made, unlifted, floor)
    }
  } else {
    is_retimed(made, previous, later)
  }
}

// Takes the next old frame, and emits the new ones up to its time.
pub fn Retimer.add<E>(edit self, take frame: Frame, emit: fn(Frame) fails E) {
  require @previous is not some(earlier) or earlier.time < frame.time
  require @previous is not none or @next_time_before(frame.time) is none

  claim identical(@schedule, old @schedule) and @floor == old @floor
  claim if succeeds { identical(@previous, some(old frame)) }

  // The only old frame that a new one can fall on here is this one, and then it's an exact copy.
  claim before deliver(made, _, _) {
    (old @previous is not some(earlier) or earlier.time < made.time)
      and (made.time < old frame.time or identical(made, old frame))
  }

  if @previous is some(earlier) and @next_time_before(frame.time) is not none {
    gap = Gap(earlier, frame)
    while @next_time_before(frame.time) is some(time) {
      proof schedule.times_rise(@schedule, @frames_made)
      deliver(frame_in_gap(gap, time, @floor), edit @frames_made, emit)
    }
  }

  proof schedule.times_rise(@schedule, @frames_made)
  if @schedule.time_of(@frames_made) == frame.time { deliver(frame, edit @frames_made, emit) }

  @previous = frame
}

// Only these frames are lifted, since one that falls on an old frame has to keep the old values.
fn frame_in_gap(gap: Gap, time: Time, optional_floor: Floor?) -> Frame {
  blended = blending.frame_at(gap, time)
  if optional_floor is some(floor) { floor.lift(blended) } else { blended }
}

fn deliver<E>(frame: Frame, edit count: Size, emit: fn(Frame) fails E) {
  emit(frame)
  count += 1
}

fn Retimer.next_time_before(self, end: Time) -> Time? {
  time = try @schedule.time_of(@frames_made)
  if time < end { time } else { none }
}
