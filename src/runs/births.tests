// Whole runs on recordings that give one number two births.
import random
import server/scenarios { read_file_bytes, run_command, write_file }
import ../models/irregular { Spacing }
import ./helpers { check_run, failure, old_cache, with_packed }

const waver = "attributes bounces:int\nframe 2\n1 0.5  4 0 0  0 0 0  2\n"
  + "frame 1\n1 0.500001  0 0 0  0 0 0  1\n"

test "retime refuses a droplet whose birth wavers, and the other commands accept it"
    with scenarios {
  with_packed(waver, () => {
    write_file("out.splash", old_cache)
    expect run_command("retime in.splash out.splash --slow 4 {each("", "--keep 0")}") == failure(
      1,
      "in.splash: droplet 1 has two births: 0.500001 s in the frame at 1 s, "
        + "and 0.5 s in the frame at 2 s",
    )
    expect read_file_bytes("out.splash") == copy old_cache.bytes

    write_file("ramp.txt", "1 1\n2 2\n")
    expect run_command("plan in.splash ramp.txt").exit_code == 0
    expect run_command("dump in.splash").exit_code == 0
  })
}

test "with any options, retime refuses just the recordings that have two births" (
  spacing: Spacing,
  seed: u64,
) with scenarios {
  var rng = random.new(seed), recorded = irregular.record([], :zero, spacing, edit rng)
  if recorded.is_empty() { return }
  irregular.shift_births(edit recorded, edit rng)
  refusals = irregular.two_births(recorded).map(fault => failure(1, "in.splash: {fault}"))
  var shuffled = copy recorded
  rng.shuffle(edit shuffled)

  with_packed(irregular.write([], shuffled), () => {
    write_file("first.txt", "1 0\n")

    // All but the first two skip some of the droplets or frames.
    for options in [
      "", "--slow 3 --floor 0", "--keep 0.25", "--keep 0", "--slow 1/9", "--fps 0.01",
      "--curve first.txt",
    ] {
      write_file("out.splash", old_cache)
      result = run_command("retime in.splash out.splash {options}")
      if refusals.is_empty() {
        expect result.exit_code == 0
      } else {
        expect refusals.has(result) and read_file_bytes("out.splash") == copy old_cache.bytes
      }
    }

    // A smaller overlap counts as reuse.
    if refusals.is_empty() {
      check_run([], recorded, "--slow 3", irregular.slowed_times(recorded, 3, 1))
    }
  })
}
