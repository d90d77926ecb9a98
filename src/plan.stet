// Says when each new frame of a schedule is, without making it.
import ./frames { Time, seconds_text }
import ./schedule { Schedule }

pub data Entry { number: Int, time: Time, step: Int, is_recorded: Bool }

// Returns none after the schedule's last frame.
pub fn entry_at(schedule: Schedule, first_number: Int, index: Size) -> Entry? {
  time = try schedule.time_of(index)
  step = if schedule.time_of(index + 1) is some(next) {
    next - time
  } else if index > 0 and schedule.time_of(index - 1) is some(previous) {
    time - previous
  } else {
    0
  }

  Entry { number: first_number + index, time, step, is_recorded: schedule.is_recorded(time) }
}

pub fn Entry.line(self) -> Text {
  mark = if @is_recorded { " recorded" } else { "" }
  "{@number} {seconds_text(@time)} {seconds_text(@step)}{mark}\n"
}
