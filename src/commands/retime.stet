// `splash retime` writes a cache with frames at new times.
import cli
import io
import ../births
import ../cache
import ../cache_file
import ../curve_file { read_curve }
import ../floor { Floor }
import ../frames { Frame, Time }
import ../ratio { Ratio }
import ../retimer { Retimer, is_written }
import ../saving
import ../schedule { Pace, Schedule }
import ../thinning { Fraction }

pub data Retiming {
  slow: Ratio?,      // make N new frames for each old one, such as 4, 2.5 or 10/3
  fps: Ratio?,       // or make N evenly spaced frames for each simulated second
  curve: cli.File?,  // or make the frames that this curve asks for
  keep: Fraction?,   // keep this fraction of the droplets, the same ones in every frame
  // lift droplets that are below height Y onto it, and stop their fall;
  // a frame that falls on an old one keeps the old values
  floor: Floor?,
}
  where slow is none or fps is none, "--slow and --fps can't be used together",
    curve is none or (slow is none and fps is none), "--curve can't be used with --slow or --fps"

pub Retiming is cli.Cli {
  slow as "--slow N",
  fps as "--fps N",
  curve as "--curve CURVE",
  keep as "--keep FRACTION",
  floor as "--floor Y"
}

pub fn run(input: Path, output: Path, options: Retiming) {
  // Neither the recording nor the curve is replaced.
  claim before saving.save_cache(protected, _, _) { last cache_file.open(protected) returned _ }
  claim before io.save_with(saved, _, _) {
    options.curve is not some(file) or io.is_same_file(file.path(), saved) returned false
  }

  // There's one schedule, for all of the recording's times and the pace that was asked for.
  claim Schedule.new.calls.size <= 1
  claim before Schedule.new(times, pace) { are_recorded(times) and was_asked_for(pace, options) }

  // Every frame is read and written in one pass, by a new retimer that follows that schedule.
  claim never uses cache.decode_frame except [retime_recording]
  claim never uses births.Checker.add except [retime_recording]
  claim never uses cache.encode_frame except [retime_recording]
  claim retime_recording.calls.size <= 1
  claim if succeeds { retime_recording returned _ }
  claim before retime_recording(recording, retimer, keep, _, _) {
    are_recorded(recording.times())
      and is_at_start(retimer)
      and (keep, retimer.floor) == (options.keep, options.floor)
  }

  if options.curve is some(file) { saving.protect_curve(file.path(), output) }
  pace = read_pace(options)
  recording = cache_file.open(input)
  old_times = recording.times()
  var retimer = Retimer(Schedule(old_times, pace), options.floor)
  saving.save_cache(input, output, add => {
    add(cache.encode_start(recording.attributes))
    retime_recording(recording, edit retimer, options.keep, output, bytes => add(bytes))
  })

  summary = "wrote {retimer.frames_made.with_noun("frame", "frames")} from {old_times.size}\n"
  io.with_stdout(add => add(summary))
}

fn read_pace(options: Retiming) -> Pace {
  if options.curve is some(file) { return :along(read_curve(file.path())) }
  if options.fps is some(rate) { return :per_second(rate) }
  :slowed(options.slow else Ratio { numerator: 1, denominator: 1 })
}

// Checks and thins each old frame, and gives it to the retimer.
fn retime_recording(
  recording: cache_file.Recording,
  edit retimer: Retimer,
  keep: Fraction?,
  output: Path,
  add: fn([u8]) fails io.Error,
) {
  // Each frame is checked for two births as it was recorded, and none may fail.
  claim births.Checker.new.calls.size <= 1
  claim before births.Checker.add(_, frame) { was_just_decoded(frame, none) }
  claim if succeeds {
    births.Checker.add.calls.size == cache.decode_frame.calls.size
      and births.Checker.add never failed
  }

  // The retimer gets a frame for each of the recording's times, so it reaches the schedule's end.
  claim before write_frames_due(frame, _, _) {
    was_just_decoded(frame, keep)
      and recording.times().get(write_frames_due.calls.size) == frame.time
  }

  claim if succeeds {
    write_frames_due.calls.size == cache.decode_frame.calls.size
      and write_frames_due.calls.size == recording.times().size
  }

  // Every frame that's encoded comes from that retimer, which has counted all those before it.
  claim never uses cache.encode_frame except [write_frames_due]
  claim before write_frames_due(_, followed, _) {
    identical(followed.schedule, old retimer.schedule)
      and followed.floor == old retimer.floor
      and followed.frames_made == old retimer.frames_made + cache.encode_frame.calls.size
  }

  var checker = births.Checker()
  recording.each_frame(frame => {
    saving.stop_if_interrupted(output)
    recording.check_births(edit checker, frame)
    write_frames_due(thinning.thin(frame, keep else 1), edit retimer, add)
  })
}

// Gives the retimer one old frame, and writes the new ones that are due by its time. The claims are
// about the frames that get encoded, however the retimer passes them on.
fn write_frames_due(take frame: Frame, edit retimer: Retimer, add: fn([u8]) fails io.Error) {
  // What's written doesn't depend on --keep, so previews.stet can compare a preview with the whole.
  claim before cache.encode_frame(made) {
    is_written(made, old retimer.previous, old frame, old retimer.floor)
  }

  // A frame that falls on an old one is an exact copy of it, floor or no floor.
  claim before cache.encode_frame(made) {
    if made.time == old frame.time { identical(made, old frame) }
  }

  // Each has the schedule's next time, and the retimer counts none that wasn't encoded.
  claim before cache.encode_frame(made) {
    (old retimer.schedule).due_time(old retimer.frames_made + cache.encode_frame.calls.size)
      == made.time
  }

  claim if succeeds {
    retimer.frames_made == old retimer.frames_made + cache.encode_frame.calls.size
  }

  // The retimer has taken the frame in, and so has made every one that was due by its time.
  claim identical(retimer.schedule, old retimer.schedule) and retimer.floor == old retimer.floor
  claim if succeeds { identical(retimer.previous, some(old frame)) }

  // allow(slow-guard): the check is one binary search, and only for the first frame.
  retimer.add(frame, made => add(cache.encode_frame(made)))
}

// ## Terms for the claims

spec fn are_recorded(times: [Time]) -> Bool {
  last cache_file.Recording.times returned recorded and times == recorded
}

spec fn was_asked_for(pace: Pace, options: Retiming) -> Bool {
  match pace {
    :along(keyed) =>
      options.curve is some(file) and last read_curve(file.path()) returned read and keyed == read
    :per_second(rate) => options.fps == rate
    :slowed(factor) => options.slow == factor
      or (options.slow is none
        and options.fps is none
        and options.curve is none
        and factor == Ratio { numerator: 1, denominator: 1 })
  }
}

// Whether a retimer follows the schedule that was just made, and has made none of its frames.
spec fn is_at_start(retimer: Retimer) -> Bool {
  last Schedule.new returned planned
    and identical(retimer.schedule, planned)
    and retimer.frames_made == 0
}

// Whether this is the latest frame from the cache, thinned only if there's a fraction to keep.
spec fn was_just_decoded(frame: Frame, keep: Fraction?) -> Bool {
  last cache.decode_frame returned recorded and match keep {
    none => identical(frame, recorded)
    some(fraction) => thinning.is_thinned(frame, recorded, fraction)
  }
}
