// Whole runs of `retime` with --slow, with --fps, or with neither.
import random
import server/scenarios { CommandResult, read_file_bytes, run_command, write_file }
import ../cache
import ../frames { Frame }
import ../models/irregular { Spacing, Start }
import ../models/lifetimes { Life }
import ./helpers {
  Kinds, Parts, Preview, check_run, keep_numbers, retimed, sample, with_no_files, with_packed,
}

test "slow motion, worked by hand" with scenarios {
  with_packed(sample, () => {
    expect retimed(each("--slow 4", "--fps 4")) == """
      attributes radius:float bounces:int
      frame 0
      2 -1  5 0 0  4 0 0  2 7
      1 0  0 0 0  1 8 0  1 0
      frame 0.25
      2 -1  6 0 0  4 0 0  2 7
      1 0  0.25 1.75 0  1 6 0  1.5 0
      frame 0.5
      2 0.5  -9 1 0  0 2 0  8 1
      1 0  0.5 3 0  1 4 0  2 0
      frame 0.75
      2 0.5  -9 1.5 0  0 2 0  8 1
      1 0  0.75 3.75 0  1 2 0  2.5 0
      frame 1
      1 0  1 4 0  1 0 0  3 10
      2 0.5  -9 2 0  0 2 0  8 1

      """
  })
}

test "with no options, retime writes the same bytes" with scenarios {
  with_packed(sample, () => {
    expect run_command("retime in.splash out.splash")
      == CommandResult { stdout: "wrote 2 frames from 2\n" }
    expect read_file_bytes("out.splash") == read_file_bytes("in.splash")
  })
}

test "speeding up may leave just the first frame" with scenarios {
  with_packed("attributes\nframe 1.5\nframe 0\nframe 0.75\n", () => {
    expect run_command("retime in.splash out.splash --slow 0.4")
      == CommandResult { stdout: "wrote 1 frame from 3\n" }
    expect run_command("dump out.splash").stdout == "attributes\nframe 0\n"
  })
}

// A listing can't hold a NaN's bits, so the models never try them.
test "a cache that's slowed and sped up again has the same bytes, whatever its floats"
    with scenarios {
  odd_bits: [u32; 6] = [0xff80_0001, 0x7fc1_2345, 0x8000_0000, 1, 0x7f7f_ffff, 0xff80_0000]
  var recorded = cache.encode_start([frames.Attribute { name: "größe", kind: :float }])
  for i, bits in odd_bits {
    odd = frames.Float { bits }
    identity = frames.Identity { number: Int.min_value(), birth: 0 }
    droplet = frames.Droplet { identity, position: [odd; 3], velocity: [odd; 3] }
    recorded.append(cache.encode_frame(Frame.checked(10 * i * i, [droplet], [:floats([odd])])))
  }

  recorded.append(cache.encode_end())
  with_no_files(() => {
    write_file("in.splash", recorded)
    expect run_command("retime in.splash slow.splash --slow 3").stdout == "wrote 16 frames from 6\n"
    expect run_command("retime slow.splash out.splash --slow 1/3").exit_code == 0
    expect read_file_bytes("out.splash") == recorded
  })
}

test "a droplet that one frame misses is absent from just that frame" with scenarios {
  text = "attributes\nframe 0\n1 0 0 0 0 2 0 0\nframe 1\nframe 2\n1 0 9 9 0 0 4 0\n"
  with_packed(text, () => {
    expect retimed("--slow 2") == """
      attributes
      frame 0
      1 0  0 0 0  2 0 0
      frame 0.5
      1 0  1 0 0  2 0 0
      frame 1
      frame 1.5
      1 0  9 7 0  0 4 0
      frame 2
      1 0  9 9 0  0 4 0

      """
  })
}

test "--fps gives back frames whose times were recorded to six places" with scenarios {
  text = """
    attributes bounces:int
    frame 0.041667
    1 0  0 1 0  24 0 0  0
    2 0  5 1 0  0 0 0  0
    frame 0.083333
    1 0  1 1 0  24 0 0  1
    2 0  5 1 0  0 0 0  0
    frame 0.125
    1 0  2 1 0  24 0 0  2
    2 0  5 1 0  0 0 0  0
    frame 0.166667
    1 0  3 1 0  24 0 0  3
    frame 0.208333
    1 0  4 1 0  24 0 0  4

    """
  with_packed(text, () => {
    expect run_command("retime in.splash out.splash --fps 24")
      == CommandResult { stdout: "wrote 5 frames from 5\n" }
    expect run_command("dump out.splash") == CommandResult { stdout: text }
  })
}

test "--fps up to 100,000 snaps to the nearest frame within a microsecond" with scenarios {
  text = """
    attributes mark:int
    frame 0.000001
    1 0  0 0 0  0 0 0  1
    frame 0.0000095
    1 0  0 0 0  0 0 0  2
    frame 0.0000105
    1 0  0 0 0  0 0 0  3
    frame 0.000018999
    1 0  0 0 0  0 0 0  4
    frame 0.0000292
    1 0  0 0 0  0 0 0  5
    frame 0.0000309
    1 0  0 0 0  0 0 0  6
    frame 0.000039
    1 0  0 0 0  0 0 0  7

    """
  with_packed(text, () => {
    expect run_command("retime in.splash fine.splash --fps 200000")
      == CommandResult { stdout: "wrote 7 frames from 7\n" }
    expect run_command("retime in.splash out.splash --fps 100000")
      == CommandResult { stdout: "wrote 5 frames from 7\n" }
    expect run_command("dump out.splash").stdout == """
      attributes mark:int
      frame 0.000001
      1 0  0 0 0  0 0 0  1
      frame 0.0000105
      1 0  0 0 0  0 0 0  3
      frame 0.00002
      1 0  0 0 0  0 0 0  4
      frame 0.0000292
      1 0  0 0 0  0 0 0  5
      frame 0.000039
      1 0  0 0 0  0 0 0  7

      """
  })
}

// ## Against the models

// Writes out what a simulation would record, with its frames and their droplets in a random order.
fn shuffled_listing(lives: [Life], seed: u64) -> Text {
  var rng = random.new(seed), text = "{lifetimes.attributes}\n"
  var quarters = List.filled_by(lifetimes.last_quarter / 4 + 1, second => 4 * second)
  rng.shuffle(edit quarters)
  for quarter in quarters {
    var lines = lifetimes.droplet_lines(lives, quarter)
    rng.shuffle(edit lines)
    text.add("{lifetimes.frame_line(quarter)}\n{lines.join("\n")}\n")
  }

  text
}

// Returns a listing's lines, with each frame's droplets sorted.
fn sorted_lines(text: Str) -> List<Text> {
  text.split_text("frame ").flat_map(part => {
    lines = part.lines().map(line => "{line}")
    [if part.starts_with("attributes") { lines[0] } else { "frame {lines[0]}" }]
      + lines[1..].sorted()
  })
}

table Slowing | option: Str  | quarters_per_frame: Int {
  by_four     | "--slow 4"   | 1
  by_a_third  | "--slow 4/3" | 3
  not_at_all  | ""           | 4
  sped_up     | "--slow 0.4" | 10
  to_a_rate   | "--fps 2"    | 2
}

test "a whole run matches the model" (
  drawn: List<Life>,
  seed: u64,
  slowing: Slowing,
  preview: Preview,
) with scenarios {
  lives = lifetimes.possible(drawn)
  var expected: List<Text> = [lifetimes.attributes]
  for quarter in 0..=lifetimes.last_quarter by slowing.quarters_per_frame {
    expected.push(lifetimes.frame_line(quarter))
    expected.append(keep_numbers(lifetimes.droplet_lines(lives, quarter), preview.numbers).sorted())
  }

  with_packed(shuffled_listing(lives, seed), () => {
    expect sorted_lines(retimed("{slowing.option} {preview.option}")) == expected
  })
}

type Stride = Int where 1 <= it <= 4

test "a whole run on an irregular recording matches its model" (
  kinds: Kinds,
  start: Start,
  spacing: Spacing,
  parts: Parts,
  stride: Stride,
  seed: u64,
) with scenarios {
  var rng = random.new(seed)
  recorded = irregular.record(kinds, start, spacing, edit rng)
  var shuffled = copy recorded
  rng.shuffle(edit shuffled)

  with_packed(irregular.write(kinds, shuffled), () => {
    slowed = irregular.slowed_times(recorded, parts, stride)
    check_run(kinds, recorded, "--slow {parts}/{stride}", slowed)

    ticks = stride * spacing.ticks
    even = irregular.times_at_rate(recorded, parts, ticks)
    check_run(kinds, recorded, "--fps {parts * 1_000_000_000}/{ticks}", even)
  })
}
