// Turns a stream of old frames into a stream of new ones. It holds only the last old frame.
import ./blending
import ./frames { Frame, Time }
import ./gaps { Gap }
import ./schedule { Schedule }

pub type Retimer { schedule: Schedule, pub readonly frames_made: Size, previous: Frame? }

pub fn Retimer.new(take schedule: Schedule) -> Retimer {
  Retimer { schedule, frames_made: 0, previous: none }
}

// Takes the next old frame, and emits the new ones up to its time.
pub fn Retimer.add<E>(edit self, take frame: Frame, emit: fn(Frame) fails E) {
  require @previous is not some(earlier) or earlier.time < frame.time

  // The only old frame that a new one can fall on here is this one, and then it's an exact copy.
  claim before deliver(made, _, _) {
    (old @previous is not some(earlier) or earlier.time < made.time)
      and (made.time < old frame.time or identical(made, old frame))
  }

  if @previous is some(earlier) and @next_time_before(frame.time) is not none {
    gap = Gap(earlier, frame)
    while @next_time_before(frame.time) is some(time) {
      deliver(blending.frame_at(gap, time), edit @frames_made, emit)
    }
  }

  if @schedule.time_of(@frames_made) == frame.time { deliver(frame, edit @frames_made, emit) }

  @previous = frame
}

fn deliver<E>(frame: Frame, edit count: Size, emit: fn(Frame) fails E) {
  emit(frame)
  count += 1
}

fn Retimer.next_time_before(self, end: Time) -> Time? {
  time = try @schedule.time_of(@frames_made)
  if time < end { time } else { none }
}
