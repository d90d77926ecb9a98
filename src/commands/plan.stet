// `splash plan` says when each frame of a curve would be, without making it.
import io
import ../cache_file
import ../curve_file { read_curve }
import ../frames { Time, seconds_text }
import ../schedule { Schedule, times_rise }

pub fn run(input: Path, curve_path: Path) {
  claim never uses files except [files.read]

  // The schedule is made just as `retime` makes it.
  claim before Schedule.new(times, pace) {
    last cache_file.open(input) returned _
      and last cache_file.Recording.times returned recorded
      and times == recorded
      and last read_curve(curve_path) returned keyed
      and pace == :along(keyed)
  }

  claim before write_plan(followed, first, _) {
    last Schedule.new returned made
      and identical(followed, made)
      and last read_curve returned keyed
      and first == keyed.keys[0].number
  }

  claim if succeeds { write_plan returned _ }

  keyed = read_curve(curve_path)
  first_number = keyed.first_number()
  planned = Schedule(cache_file.open(input).times(), :along(keyed))
  io.with_stdout(add => write_plan(planned, first_number, bytes => add(bytes)))
}

// Each frame gets one line, in order. How a line is written is only tested.
fn write_plan(planned: Schedule, first_number: Int, add: fn([u8]) fails io.Error) {
  claim before Entry.line(entry) {
    is_planned(entry, planned, first_number, Entry.line.calls.size)
  }

  claim if succeeds { planned.due_time(Entry.line.calls.size) is none }

  var index = 0
  while entry_at(planned, first_number, index) is some(entry) {
    invariant index == Entry.line.calls.size

    add(entry.line())
    index += 1
  }
}

data Entry { number: Int, time: Time, step: Int, is_recorded: Bool }

spec fn is_planned(entry: Entry, schedule: Schedule, first_number: Int, index: Int) -> Bool {
  entry.number == first_number + index
    and schedule.due_time(index) == entry.time
    and entry.is_recorded == schedule.has_old_time(entry.time)
    and if schedule.due_time(index + 1) is not none {
      schedule.due_time(index + 1) == entry.time + entry.step
    } else if index > 0 {
      schedule.due_time(index - 1) == entry.time - entry.step
    } else {
      entry.step == 0
    }
}

// Returns none after the schedule's last frame.
fn entry_at(schedule: Schedule, first_number: Int, index: Size) -> Entry? {
  claim (result is none) == (schedule.due_time(index) is none)
  claim if result is some(entry) { is_planned(entry, schedule, first_number, index) }

  time = try schedule.time_of(index)
  proof if index > 0 { times_rise(schedule, index - 1) }
  step = if schedule.time_of(index + 1) is some(next) {
    next - time
  } else if index > 0 and schedule.time_of(index - 1) is some(previous) {
    time - previous
  } else {
    0
  }

  Entry { number: first_number + index, time, step, is_recorded: schedule.is_recorded(time) }
}

fn Entry.line(self) -> Text {
  mark = if @is_recorded { " recorded" } else { "" }
  "{@number} {seconds_text(@time)} {seconds_text(@step)}{mark}\n"
}
