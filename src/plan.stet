// Says when each new frame of a schedule is, without making it.
import ./frames { Time, seconds_text }
import ./schedule { Schedule, times_rise }

pub data Entry { number: Int, time: Time, step: Int, is_recorded: Bool }

pub spec fn is_planned(entry: Entry, schedule: Schedule, first_number: Int, index: Int) -> Bool {
  entry.number == first_number + index
    and schedule.due_time(index) == entry.time
    and entry.is_recorded == schedule.has_old_time(entry.time)
    and if schedule.due_time(index + 1) is not none {
      schedule.due_time(index + 1) == entry.time + entry.step
    } else if index > 0 {
      schedule.due_time(index - 1) == entry.time - entry.step
    } else {
      entry.step == 0
    }
}

// Returns none after the schedule's last frame.
pub fn entry_at(schedule: Schedule, first_number: Int, index: Size) -> Entry? {
  claim (result is none) == (schedule.due_time(index) is none)
  claim if result is some(entry) { is_planned(entry, schedule, first_number, index) }

  time = try schedule.time_of(index)
  proof if index > 0 { times_rise(schedule, index - 1) }
  step = if schedule.time_of(index + 1) is some(next) {
    next - time
  } else if index > 0 and schedule.time_of(index - 1) is some(previous) {
    time - previous
  } else {
    0
  }

  Entry { number: first_number + index, time, step, is_recorded: schedule.is_recorded(time) }
}

pub fn Entry.line(self) -> Text {
  mark = if @is_recorded { " recorded" } else { "" }
  "{@number} {seconds_text(@time)} {seconds_text(@step)}{mark}\n"
}
