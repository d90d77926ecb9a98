// Whole runs of `retime --keep`, with a floor and without.
import random
import server/scenarios { CommandResult, run_command, write_file }
import ../frames
import ../models/irregular
import ./helpers {
  FloorHeight, Kinds, Preview, failure, keep_numbers, retimed, sample, sunk, with_packed,
}

test "a preview keeps the same droplet in every frame" with scenarios {
  with_packed(sample, () => {
    expect retimed("--slow 2 --keep 0.5") == """
      attributes radius:float bounces:int
      frame 0
      1 0  0 0 0  1 8 0  1 0
      frame 0.5
      1 0  0.5 3 0  1 4 0  2 0
      frame 1
      1 0  1 4 0  1 0 0  3 10

      """
  })
}

test "a preview keeps a recorded dip, and its gap is worked out from that" with scenarios {
  with_packed(sunk, () => {
    expect retimed("--slow 4/3 --floor 0 --keep 0.5")
      == "attributes\nframe 0\n1 0  0 -1 0  0 -1 0\nframe 0.75\n1 0  0 1.0625 0  0 6.5 0\n"
  })
}

// Droplet 1 is recorded below the floor twice. Droplet 2's number is reused, with the most overlap.
const dipped = """
  attributes bounces:int
  frame 0
  1 0  0 -0.5 0  0 -1 0  0
  2 -1  3 1 0  0 0 0  5
  frame 1
  1 0  0 -0.25 0  0 -1 0  1
  2 -0.000001  8 -1 0  2 -1 0  7

  """

test "a preview shows the dips that the full result has" with scenarios {
  with_packed(dipped, () => {
    write_file("out.splash", "")
    expect run_command("retime in.splash out.splash --slow 2 --floor 0 {each("", "--keep 0.999")}")
      == CommandResult { stdout: "wrote 3 frames from 2\n" }
    expect run_command("dump out.splash").stdout == """
      attributes bounces:int
      frame 0
      1 0  0 -0.5 0  0 -1 0  0
      2 -1  3 1 0  0 0 0  5
      frame 0.5
      1 0  0 0 0  0 0 0  0
      2 -0.000001  7 0 0  2 0 0  7
      frame 1
      1 0  0 -0.25 0  0 -1 0  1
      2 -0.000001  8 -1 0  2 -1 0  7

      """
  })
}

table Pacing | option: Str {
  unchanged  | ""
  slowed     | "--slow 3"
  skipping   | "--slow 2/3"
  at_a_rate  | "--fps 24"
  keyed      | "--curve curve.txt"
}

test "with any options, a preview is the full result with some droplets left out" (
  kinds: Kinds,
  pacing: Pacing,
  floor_height: FloorHeight?,
  seed: u64,
) with scenarios {
  var rng = random.new(seed)
  recorded = irregular.record(kinds, :zero, :usual, edit rng)
  [_, second, ..] = recorded else return
  options = pacing.option + (floor_height.map(y => " --floor {y}") else "")
  with_packed(irregular.write(kinds, recorded), () => {
    write_file("curve.txt", "1 0\n5 {frames.seconds_text(second.time)}\n")
    full = retimed(options).lines().map(line => "{line}")
    previews: List<(Str, [Int])> = [
      ("--keep 0", []),
      (Preview.quarter.option, Preview.quarter.numbers),
      ("--keep 0.999", Preview.whole.numbers),
    ]
    for (keep, numbers) in previews {
      expect retimed("{options} {keep}").lines().map(line => "{line}")
        == keep_numbers(full, numbers)
    }
  })
}

// The frames are out of order. The middle one misses droplet 3, and droplet 4 blows up in it.
const spray = """
  attributes radius:float bounces:int
  frame 1.5
  4 0  7 7 7  0 0 0  1 2
  3 -1  5 9 0  0 4 0  2 6
  2 0  2 2 2  0 0 0  1 0
  1 0  3 0 0  2 -3 0  3 1
  frame 0
  1 0  0 0 0  2 3 0  0 0
  2 0  2 2 2  0 0 0  1 0
  3 -1  5 0 0  0 2 0  1 5
  4 0  7 7 7  0 0 0  1 0
  frame 0.75
  2 0  2 2 2  0 0 0  1 0
  1 0  1.5 1.125 0  2 0 0  1.5 0
  4 0  Infinity 7 7  0 0 0  NaN 1

  """

test "a preview of an untidy recording outlasts the runs that fail to replace it" with scenarios {
  with_packed(spray, () => {
    expect run_command("retime in.splash in.splash --slow 2")
      == failure(2, "the output would overwrite the input")
    expect run_command("retime in.splash preview.splash --slow 3/2 --keep 0.25")
      == CommandResult { stdout: "wrote 4 frames from 3\n" }

    write_file("early.txt", "attributes\nframe 1\n5 1.000000001  0 0 0  0 0 0\n")
    expect run_command("pack early.txt preview.splash")
      == failure(1, "early.txt: line 2: in this frame, droplet 5 appears before its birth")
    expect run_command("retime missing.splash preview.splash")
      == failure(3, "missing.splash: no such file or folder")

    expect run_command("dump preview.splash") == CommandResult {
      stdout: """
        attributes radius:float bounces:int
        frame 0
        1 0  0 0 0  2 3 0  0 0
        3 -1  5 0 0  0 2 0  1 5
        4 0  7 7 7  0 0 0  1 0
        frame 0.5
        1 0  1 1 0  2 1 0  1 0
        3 -1  5 1 0  0 2 0  1 5
        4 0  7 7 7  0 0 0  1 0
        frame 1
        1 0  2 1 0  2 -1 0  2 0
        4 0  Infinity 7 7  0 0 0  NaN 1
        3 -1  5 7 0  0 4 0  2 6
        frame 1.5
        4 0  7 7 7  0 0 0  1 2
        3 -1  5 9 0  0 4 0  2 6
        1 0  3 0 0  2 -3 0  3 1

        """,
    }
  })
}
