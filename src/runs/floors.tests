// Whole runs of `retime --floor`.
import random
import server/scenarios { CommandResult, read_file_bytes, run_command, write_file }
import ../models/irregular { Spacing }
import ./helpers { FloorHeight, Kinds, Parts, Preview, old_cache, retimed, sunk, with_packed }

// Droplet 1 dies as it lands, 2 bounces, 3 is born on its way up, and 4 is still falling.
const pool = """
  attributes radius:float bounces:int
  frame 0
  1 0  0 0.5 0  1 -1 0  0.5 0
  2 0  2 0.25 1  0 -4 2  0.25 0
  4 0  5 3 0  0 -2 0  1 3
  frame 1
  2 0  2 0.25 3  0 4 2  0.75 1
  3 0.25  -1 1 0  -1 2 0  0.125 0
  4 0  5 1 0  0 -2 0  1 3

  """

test "--floor keeps droplets above it in slow motion" with scenarios {
  with_packed(pool, () => {
    expect run_command("retime in.splash out.splash {each("--slow 4", "--fps 4")} --floor 0")
      == CommandResult { stdout: "wrote 5 frames from 2\n" }
    expect run_command("dump out.splash").stdout == """
      attributes radius:float bounces:int
      frame 0
      1 0  0 0.5 0  1 -1 0  0.5 0
      2 0  2 0.25 1  0 -4 2  0.25 0
      4 0  5 3 0  0 -2 0  1 3
      frame 0.25
      1 0  0.25 0.25 0  1 -1 0  0.5 0
      2 0  2 0 1.5  0 0 2  0.375 0
      4 0  5 2.5 0  0 -2 0  1 3
      3 0.25  -0.25 0 0  -1 2 0  0.125 0
      frame 0.5
      1 0  0.5 0 0  1 -1 0  0.5 0
      2 0  2 0 2  0 0 2  0.5 0
      4 0  5 2 0  0 -2 0  1 3
      3 0.25  -0.5 0 0  -1 2 0  0.125 0
      frame 0.75
      1 0  0.75 0 0  1 0 0  0.5 0
      2 0  2 0 2.5  0 2 2  0.625 0
      4 0  5 1.5 0  0 -2 0  1 3
      3 0.25  -0.75 0.5 0  -1 2 0  0.125 0
      frame 1
      2 0  2 0.25 3  0 4 2  0.75 1
      3 0.25  -1 1 0  -1 2 0  0.125 0
      4 0  5 1 0  0 -2 0  1 3

      """
  })
}

test "a floor may be negative, and goes with a curve" with scenarios {
  with_packed(pool, () => {
    write_file("ramp.txt", "1001 0.25\n1003 0.5\n1004 0.75\n")
    expect run_command("retime in.splash out.splash --curve ramp.txt --floor -0.5")
      == CommandResult { stdout: "wrote 4 frames from 2\n" }
    expect run_command("dump out.splash").stdout == """
      attributes radius:float bounces:int
      frame 0.25
      1 0  0.25 0.25 0  1 -1 0  0.5 0
      2 0  2 -0.5 1.5  0 -2 2  0.375 0
      4 0  5 2.5 0  0 -2 0  1 3
      3 0.25  -0.25 -0.5 0  -1 2 0  0.125 0
      frame 0.375
      1 0  0.375 0.125 0  1 -1 0  0.5 0
      2 0  2 -0.5 1.75  0 0 2  0.4375 0
      4 0  5 2.25 0  0 -2 0  1 3
      3 0.25  -0.375 -0.25 0  -1 2 0  0.125 0
      frame 0.5
      1 0  0.5 0 0  1 -1 0  0.5 0
      2 0  2 -0.5 2  0 0 2  0.5 0
      4 0  5 2 0  0 -2 0  1 3
      3 0.25  -0.5 0 0  -1 2 0  0.125 0
      frame 0.75
      1 0  0.75 -0.25 0  1 -1 0  0.5 0
      2 0  2 -0.5 2.5  0 2 2  0.625 0
      4 0  5 1.5 0  0 -2 0  1 3
      3 0.25  -0.75 0.5 0  -1 2 0  0.125 0

      """
  })
}

test "a floor that's refused is named, and leaves the output as it was" with scenarios {
  with_packed(pool, () => {
    write_file("out.splash", old_cache)
    for options in [
      "--slow 4 --floor nan",
      "--floor -1e39",
      "--floor inf",
      "--floor -inf",
      "--floor low",
      "--floor=",
      "--floor",
    ] {
      result = run_command("retime in.splash out.splash {options}")
      expect result.exit_code == 2 and result.stdout == ""
      expect result.stderr.lines()[0].contains("--floor")
      expect read_file_bytes("out.splash") == copy old_cache.bytes
    }

    expect run_command("retime --help").stdout.contains("--floor Y")
  })
}

test "a frame on an old one keeps its values below the floor" with scenarios {
  with_packed(sunk, () => {
    keep = each("", "--keep 1", "--keep 0.5")
    expect retimed("--floor 0 {keep}") == sunk

    // The gap is worked out from the recorded height, and not from a lifted one.
    expect retimed("{each("--slow 4", "--fps 4")} --floor 0 {keep}") == """
      attributes
      frame 0
      1 0  0 -1 0  0 -1 0
      frame 0.25
      1 0  0 0 0  0 1.5 0
      frame 0.5
      1 0  0 0 0  0 4 0
      frame 0.75
      1 0  0 1.0625 0  0 6.5 0
      frame 1
      1 0  0 3 0  0 9 0

      """
  })
}

test "a height is compared as it would be stored" with scenarios {
  // Half way, the droplet is 1e-9 below 1, which is stored as 1.
  with_packed("attributes\nframe 0\n1 0  0 1 0  0 -2e-9 0\nframe 1\n", () => {
    expect retimed("--slow 2 --floor 1") == retimed("--slow 2")
  })
}

test "a whole run with a floor is the run without one, lifted" (
  kinds: Kinds,
  spacing: Spacing,
  parts: Parts,
  floor_height: FloorHeight,
  preview: Preview,
  seed: u64,
) with scenarios {
  var rng = random.new(seed)
  recorded = irregular.record(kinds, :zero, spacing, edit rng)
  with_packed(irregular.write(kinds, recorded), () => {
    options = "--slow {parts} {preview.option}"
    plain = irregular.parse(kinds, retimed(options)) else panic("dump prints a listing")
    expected = plain.map(shot => {
      is_exact = recorded.any(earlier => earlier.time == shot.time)
      if is_exact { shot } else { irregular.lifted(shot, F32(floor_height)) }
    })

    expect irregular.parse(kinds, retimed("{options} --floor {floor_height}")) == expected
  })
}
