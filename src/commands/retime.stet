// `splash retime` writes a cache with frames at new times.
import cli
import io
import ../births
import ../cache
import ../cache_file
import ../curve_file { read_curve }
import ../floor { Floor }
import ../frames { Frame }
import ../ratio { Ratio }
import ../retimer { Retimer, is_written }
import ../saving
import ../schedule { Pace, Schedule }
import ../thinning { Fraction }

pub data Retiming {
  slow: Ratio?,      // make N new frames for each old one, such as 4, 2.5 or 10/3
  fps: Ratio?,       // or make N evenly spaced frames for each simulated second
  curve: cli.File?,  // or make the frames that this curve asks for
  keep: Fraction?,   // keep this fraction of the droplets, the same ones in every frame
  // lift droplets that are below height Y onto it, and stop their fall;
  // a frame that falls on an old one keeps the old values
  floor: Floor?,
}
  where slow is none or fps is none, "--slow and --fps can't be used together",
    curve is none or (slow is none and fps is none), "--curve can't be used with --slow or --fps"

pub Retiming is cli.Cli {
  slow as "--slow N",
  fps as "--fps N",
  curve as "--curve CURVE",
  keep as "--keep FRACTION",
  floor as "--floor Y"
}

pub fn run(input: Path, output: Path, options: Retiming) {
  // The file that's protected from the save is the recording.
  claim before saving.save_cache(protected, _, _) { last cache_file.open(protected) returned _ }

  // The curve is protected too.
  claim before io.save_with(saved, _, _) {
    options.curve is not some(file) or io.is_same_file(file.path(), saved) returned false
  }

  // Each frame that's decoded goes to the retimer. It's thinned only if --keep says so.
  claim before write_frames_up_to(frame, _, _) {
    last cache.decode_frame returned recorded and match options.keep {
      none => identical(frame, recorded)
      some(fraction) => thinning.is_thinned(frame, recorded, fraction)
    }
  }

  claim if succeeds {
    write_frames_up_to.calls.size == cache.decode_frame.calls.size
  }

  // Each is checked for two births as it was recorded, whatever the options, and none may fail.
  claim births.Checker.new.calls.size <= 1
  claim before births.Checker.add(_, frame) {
    last cache.decode_frame returned recorded and identical(frame, recorded)
  }

  claim if succeeds {
    births.Checker.add.calls.size == cache.decode_frame.calls.size
      and births.Checker.add never failed
  }

  // The floor is the one that was asked for.
  claim before write_frames_up_to(_, retimer, _) { retimer.floor == options.floor }

  // There's one schedule, for the pace that was asked for and all of the recording's times.
  claim Schedule.new.calls.size <= 1
  claim before Schedule.new(times, _) {
    last cache_file.Recording.times returned recorded and times == recorded
  }

  claim before Schedule.new(_, pace) { was_asked_for(pace, options) }

  // Every frame that's encoded comes from a retimer that follows that schedule, and has counted it.
  claim never uses cache.encode_frame except [write_frames_up_to]
  claim before write_frames_up_to(_, retimer, _) {
    last Schedule.new returned planned and identical(retimer.schedule, planned)
  }

  claim never uses write_frames_up_to except [write_frames]
  claim before write_frames(_, retimer, _, _, _) {
    retimer.frames_made == cache.encode_frame.calls.size
  }

  // The retimer gets a frame for each of the recording's times, so it reaches the schedule's end.
  claim before write_frames_up_to(frame, _, _) {
    last cache_file.Recording.times returned recorded
      and recorded.get(write_frames_up_to.calls.size) == frame.time
  }

  claim if succeeds {
    last cache_file.Recording.times returned recorded
      and write_frames_up_to.calls.size == recorded.size
  }

  if options.curve is some(file) { saving.protect_curve(file.path(), output) }
  pace = read_pace(options)
  recording = cache_file.open(input)
  old_times = recording.times()
  var retimer = Retimer(Schedule(old_times, pace), options.floor)
  saving.save_cache(input, output, add => {
    add(cache.encode_start(recording.attributes))
    write_frames(recording, edit retimer, options, output, bytes => add(bytes))
  })

  summary = "wrote {retimer.frames_made.with_noun("frame", "frames")} from {old_times.size}\n"
  io.with_stdout(add => add(summary))
}

fn read_pace(options: Retiming) -> Pace {
  if options.curve is some(file) { return :along(read_curve(file.path())) }
  if options.fps is some(rate) { return :per_second(rate) }
  :slowed(options.slow else Ratio { numerator: 1, denominator: 1 })
}

spec fn was_asked_for(pace: Pace, options: Retiming) -> Bool {
  match pace {
    :along(keyed) =>
      options.curve is some(file) and last read_curve(file.path()) returned read and keyed == read
    :per_second(rate) => options.fps == rate
    :slowed(factor) => options.slow == factor
      or (options.slow is none
        and options.fps is none
        and options.curve is none
        and factor == Ratio { numerator: 1, denominator: 1 })
  }
}

fn write_frames(
  recording: cache_file.Recording,
  edit retimer: Retimer,
  options: Retiming,
  output: Path,
  add: fn([u8]) fails io.Error,
) {
  // Every frame that's decoded passes the check for two births, and goes to the retimer.
  claim if succeeds {
    write_frames_up_to.calls.size == cache.decode_frame.calls.size
      and births.Checker.add.calls.size == cache.decode_frame.calls.size
      and births.Checker.add never failed
  }

  // The retimer goes on counting each frame that's encoded.
  claim before write_frames_up_to(_, followed, _) {
    followed.frames_made == old retimer.frames_made + cache.encode_frame.calls.size
  }

  var checker = births.Checker()
  recording.each_frame(frame => {
    saving.stop_if_interrupted(output)
    recording.check_births(edit checker, frame)
    write_frames_up_to(thinning.thin(frame, options.keep else 1), edit retimer, add)
  })
}

// These claims are about the frames that get encoded, however the retimer passes them on.
fn write_frames_up_to(take frame: Frame, edit retimer: Retimer, add: fn([u8]) fails io.Error) {
  // What's written doesn't depend on --keep, so previews.stet can compare a preview with the whole.
  claim before cache.encode_frame(made) {
    is_written(made, old retimer.previous, old frame, old retimer.floor)
  }

  // A frame that falls on an old one is an exact copy of it, floor or no floor.
  claim before cache.encode_frame(made) {
    if made.time == old frame.time { identical(made, old frame) }
  }

  // Each has the schedule's next time, and the retimer counts none that wasn't encoded.
  claim before cache.encode_frame(made) {
    (old retimer.schedule).due_time(old retimer.frames_made + cache.encode_frame.calls.size)
      == made.time
  }

  claim if succeeds {
    retimer.frames_made == old retimer.frames_made + cache.encode_frame.calls.size
  }

  // The retimer has taken the frame in, and so has made every one that was due by its time.
  claim identical(retimer.schedule, old retimer.schedule) and retimer.floor == old retimer.floor
  claim if succeeds { identical(retimer.previous, some(old frame)) }

  // allow(slow-guard): the check is one binary search, and only for the first frame.
  retimer.add(frame, made => add(cache.encode_frame(made)))
}
