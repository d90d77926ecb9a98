// What the tests of whole runs share. Each runs the real main on a simulated machine.
import server/scenarios { CommandResult, read_file_bytes, run_command, write_file }
import ../main
import ../models/irregular { Shot }

// ## Machines

// Runs a test's commands on a machine that has no files.
pub fn with_no_files(scene: fn()) { scenarios.run(main.main, autostart: false, scene: scene) }

// The same, with a listing as in.txt, and packed as in.splash.
pub fn with_packed(listing: Str, scene: fn()) {
  scenarios.run(main.main, autostart: false, files: [("in.txt", listing)], () => {
    expect run_command("pack in.txt in.splash") == CommandResult {}
    scene()
  })
}

// The same, with the impact as the listing, and the ramp as ramp.txt.
pub fn with_ramp(scene: fn()) {
  with_packed(impact, () => {
    write_file("ramp.txt", ramp)
    scene()
  })
}

// ## Files

// Droplet 1 is thrown upward. Droplet 2 dies, and its number is reused at 0.5 s.
pub const sample = """
  attributes radius:float bounces:int
  frame 0
  2 -1  5 0 0  4 0 0  2 7
  1 0  0 0 0  1 8 0  1 0
  frame 1
  1 0  1 4 0  1 0 0  3 10
  2 0.5  -9 2 0  0 2 0  8 1

  """

pub const impact = """
  attributes radius:float bounces:int
  frame 0
  1 0  0 0 0  1 0 0  0 0
  frame 1
  1 0  1 0 0  1 0 0  1 1
  2 0.75  0 5 0  0 0 1  2 7
  frame 2
  2 0.75  0 5 1  0 0 1  2 8
  1 0  2 0 0  1 0 0  2 2
  frame 3
  1 0  3 0 0  1 0 0  3 3
  2 2.5  9 9 1  0 0 2  4 0
  frame 4
  1 0  4 0 0  1 0 0  4 4

  """

pub const ramp = "# Into slow motion at the impact.\n1001 0.5\n\n1003 2.5 ease 2\n1007 3.5\n"

// The simulation itself has droplet 1 below a floor at 0, in its first frame.
pub const sunk = "attributes\nframe 0\n1 0  0 -1 0  0 -1 0\nframe 1\n1 0  0 3 0  0 9 0\n"

// It's damaged, but a run that succeeded would replace it.
pub const old_cache = "SPLASH01 old"

pub fn bytes_of(name: Str) -> List<u8> { read_file_bytes(name) else panic("{name} was written") }

// Copies in.splash to damaged.splash, with one bit of this byte changed.
pub fn write_damaged(at: Int) {
  var bytes = bytes_of("in.splash")
  bytes[at] ^= 1
  write_file("damaged.splash", bytes)
}

// The place of a byte among the droplets' values in the last frame of in.splash.
pub fn in_last_frame() -> Int { bytes_of("in.splash").size - 30 }

// ## Results

pub fn failure(exit_code: Int, message: Str) -> CommandResult {
  CommandResult { exit_code, stderr: "splash: {message}\n" }
}

pub const cut_short = "this line doesn't end in a newline, so the listing may have been cut short"

// Retimes in.splash as out.splash, and returns the listing of that.
pub fn retimed(options: Str) -> Text {
  expect run_command("retime in.splash out.splash {options}").exit_code == 0
  run_command("dump out.splash").stdout
}

// ## Comparing with the models

pub type Kinds = List<irregular.Kind> where it.size <= 6
pub type Parts = Int where 1 <= it <= 7           // The shortest gap has 7 ns.
pub type FloorHeight = Int where -60 <= it <= 60  // The recorded heights are from -50 to 50.

// The models number their droplets from 0 to 7. Those that a quarter keeps are as in
// thinning.tests.
pub table Preview | option: Str   | numbers: [Int] {
  whole           | ""            | [0, 1, 2, 3, 4, 5, 6, 7]
  quarter         | "--keep 0.25" | [1, 3, 4, 5, 6]
}

// Returns a listing's lines, without those of the droplets that have other numbers.
pub fn keep_numbers(lines: [Text], numbers: [Int]) -> List<Text> {
  lines.filter(line => line.cut(' ').0.to_int() is not some(number) or numbers.has(number))
}

// Retimes a packed recording, in full and as a preview.
pub fn check_run(kinds: Kinds, recorded: [Shot], pace: Str, times: [Int]) {
  full = irregular.parse(kinds, retimed(pace)) else panic("dump prints a listing")
  expect full.map(shot => shot.time) == times
  for shot in full {
    expected = irregular.shot_at(recorded, shot.time)
    if recorded.has(expected) { expect shot == expected }
    expect shot.samples.size == expected.samples.size
    for i, made in shot.samples { expect made.is_close_to(expected.samples[i]) }
  }

  preview = full.map(shot => {
    Shot { ..shot, samples: shot.samples.filter(made => Preview.quarter.numbers.has(made.number)) }
  })

  expect irregular.parse(kinds, retimed("{pace} {Preview.quarter.option}")) == preview
}
