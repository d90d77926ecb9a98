// Whole runs of `retime --curve` and `plan`.
import random
import server/scenarios { CommandResult, read_file_bytes, run_command, write_file }
import ../models/irregular { Spacing, Start }
import ../models/ramps { Few, Legs }
import ./helpers {
  Kinds, check_run, failure, in_last_frame, old_cache, ramp, retimed, with_packed, with_ramp,
  write_damaged,
}

test "--curve ramps into slow motion" with scenarios {
  with_ramp(() => {
    expect run_command("retime in.splash out.splash --curve ramp.txt")
      == CommandResult { stdout: "wrote 7 frames from 5\n" }
    expect run_command("dump out.splash").stdout == """
      attributes radius:float bounces:int
      frame 0.5
      1 0  0.5 0 0  1 0 0  0.5 0
      frame 1.40625
      1 0  1.40625 0 0  1 0 0  1.40625 1
      2 0.75  0 5 0.40625  0 0 1  2 7
      frame 2.125
      2 0.75  0 5 1.125  0 0 1  2 8
      1 0  2.125 0 0  1 0 0  2.125 2
      frame 2.65625
      2 2.5  9 9 0.3125  0 0 2  4 0
      1 0  2.65625 0 0  1 0 0  2.65625 2
      frame 3
      1 0  3 0 0  1 0 0  3 3
      2 2.5  9 9 1  0 0 2  4 0
      frame 3.25
      1 0  3.25 0 0  1 0 0  3.25 3
      2 2.5  9 9 1.5  0 0 2  4 0
      frame 3.5
      1 0  3.5 0 0  1 0 0  3.5 3
      2 2.5  9 9 2  0 0 2  4 0

      """
  })
}

test "plan prints each frame's number, time and step" with scenarios {
  with_ramp(() => {
    expect run_command("plan in.splash ramp.txt") == CommandResult {
      stdout: """
        1001 0.5 0.90625
        1002 1.40625 0.71875
        1003 2.125 0.53125
        1004 2.65625 0.34375
        1005 3 0.25 recorded
        1006 3.25 0.25
        1007 3.5 0.25

        """,
    }

    expect read_file_bytes("ramp.txt") == copy ramp.bytes
  })
}

test "an exported curve snaps to frames that were recorded to six places" with scenarios {
  six = "attributes\nframe 0.041667\nframe 0.083333\nframe 0.125\nframe 0.166667\nframe 0.208333\n"
  with_packed(six, () => {
    write_file(
      "exported.txt",
      """
        0 0.041666666666666664
        2 0.125 ease 1
        5 0.14583333333333334 ease 2
        7 0.20833333333333334

        """,
    )
    expect run_command("plan in.splash exported.txt").stdout == """
      0 0.041667 0.041666 recorded
      1 0.083333 0.032986444 recorded
      2 0.116319444 0.015625
      3 0.131944444 0.009982639
      4 0.141927083 0.016059028
      5 0.157986111 0.022135416
      6 0.180121527 0.028211473
      7 0.208333 0.028211473 recorded

      """
  })
}

test "a lone frame's step is 0, and a step may be longer than any time" with scenarios {
  with_packed("attributes\nframe -4e9\nframe 4e9\n", () => {
    write_file("lone.txt", "1000000 -0.5\n")
    expect run_command("plan in.splash lone.txt").stdout == "1000000 -0.5 0\n"
    expect retimed("--curve lone.txt") == "attributes\nframe -0.5\n"

    write_file("wide.txt", "0 -4e9\n1 4e9\n")
    expect run_command("plan in.splash wide.txt").stdout
      == "0 -4000000000 8000000000 recorded\n1 4000000000 8000000000 recorded\n"
  })
}

test "a whole run along a curve matches the model" (
  kinds: Kinds,
  start: Start,
  spacing: Spacing,
  first: Few,
  legs: Legs,
  seed: u64,
) with scenarios {
  var rng = random.new(seed)
  recorded = irregular.record(kinds, start, spacing, edit rng)
  old_times = recorded.map(shot => shot.time)

  // The curve starts at an old frame, and has as many of its legs as fit.
  from = rng.choice(old_times.first_items(2)) else return
  var fitting = List<ramps.Leg>()
  for leg in legs {
    fitting.push(leg)
    if ramps.draw(first, from, fitting).any(key => ramps.is_outside(key, old_times)) {
      _ = fitting.pop()
    }
  }

  keys = ramps.draw(first, from, fitting)
  with_packed(irregular.write(kinds, recorded), () => {
    write_file("curve.txt", ramps.write(keys))
    times = ramps.snapped_times(keys, old_times)
    check_run(kinds, recorded, "--curve curve.txt", times)
    expect run_command("plan in.splash curve.txt")
      == CommandResult { stdout: ramps.plan(first, times, old_times) }
  })
}

// ## Refusals

const outside = "this key is outside the recording, which runs from 0 s to 4 s"

const refused_curves: List<(Text, Text)> = [
  ("1 0\n2 1\n6 1\n7 2\n", "line 3: time has to advance by at least 10 microseconds per frame"),
  ("1 0\n5 4.000001001\n", "line 2: {outside}"),
  ("# early\n1 -0.000001001\n5 4\n", "line 2: {outside}"),
  ("1 0\n\n2 soon\n", "line 3: expected a time within 4e9 seconds of 0, but found soon"),
  ("1 0\n5 1", "line 2: this line doesn't end in a newline, so the curve may have been cut short"),
  ("1 0\n# ", "line 2: this line doesn't end in a newline, so the curve may have been cut short"),
  ("", "the curve has no keys"),
]

test "a curve that's refused is named, and leaves the old output alone" with scenarios {
  with_ramp(() => {
    write_file("out.splash", old_cache)
    for (text, message) in refused_curves {
      write_file("bad.txt", text)
      expect run_command("retime in.splash out.splash --curve bad.txt")
        == failure(1, "bad.txt: {message}")
      expect read_file_bytes("out.splash") == copy old_cache.bytes
      expect run_command("plan in.splash bad.txt") == failure(1, "bad.txt: {message}")
    }
  })
}

test "every key is outside a recording with no frames" with scenarios {
  with_packed("attributes\n", () => {
    write_file("one.txt", "1 0\n")
    expect run_command(
      each("retime in.splash out.splash --curve one.txt", "plan in.splash one.txt")
    ) == failure(1, "one.txt: line 1: this key is outside the recording, which has no frames")
  })
}

test "with --curve, each other kind of failure has its exit code" with scenarios {
  with_ramp(() => {
    for pace in ["--slow 1", "--fps 24"] {
      expect run_command("retime in.splash out.splash --curve ramp.txt {pace}").exit_code == 2
    }

    // The second isn't a valid curve, but the command line's mistake comes first.
    for name in ["ramp.txt", "in.txt"] {
      expect run_command("retime in.splash ./{name} --curve {name}")
        == failure(2, "the output would overwrite the curve")
    }

    expect run_command("retime in.splash in.splash --curve ramp.txt")
      == failure(2, "the output would overwrite the input")
    expect run_command("retime in.splash out.splash --curve missing")
      == failure(3, "missing: no such file or folder")
    expect run_command("retime in.txt out.splash --curve ramp.txt")
      == failure(1, "in.txt: at byte 0: this isn't a splash cache")
    expect read_file_bytes("ramp.txt") == copy ramp.bytes and read_file_bytes("out.splash") is none
  })
}

test "plan reads no droplets, but says which file it can't use" with scenarios {
  with_ramp(() => {
    write_damaged(in_last_frame())
    expect run_command("plan damaged.splash ramp.txt") == run_command("plan in.splash ramp.txt")
    expect run_command("retime damaged.splash out.splash --curve ramp.txt").exit_code == 1

    expect run_command("plan in.txt ramp.txt")
      == failure(1, "in.txt: at byte 0: this isn't a splash cache")
    expect run_command("plan in.splash missing") == failure(3, "missing: no such file or folder")
  })
}
