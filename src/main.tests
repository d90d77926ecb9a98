// These tests run the real main on a simulated machine.
import file_details
import io
import sim
import server/scenarios {
  CommandResult, check_all_or_nothing, main_host, read_file_bytes, run_command, start_command,
  write_file,
}
import ./runs/helpers {
  bytes_of, cut_short, failure, impact, in_last_frame, old_cache, ramp, retimed, sample,
  with_no_files, with_packed, with_ramp, write_damaged,
}

test "retime refuses what it can't do, and writes nothing" with scenarios {
  with_packed(sample, () => {
    expect run_command("retime in.splash in.splash --slow 2")
      == failure(2, "the output would overwrite the input")
    expect run_command("retime in.splash out.splash --slow 2e9")
      == failure(2, "the new frames would be under 1 ns apart")
    for options in [
      "--slow 0", "--fps -1", "--slow fast", "--slow 2 --fps 2", "--keep 1.1", "--keep -0.1",
    ] {
      expect run_command("retime in.splash out.splash {options}").exit_code == 2
    }

    write_damaged(in_last_frame())
    expect run_command("retime damaged.splash out.splash --slow 2")
      == failure(1, "damaged.splash: at byte 183: the block's checksum is wrong")
    expect read_file_bytes("out.splash") is none
  })
}

test "whatever fails, retime saves all of a cache or none of it" with scenarios {
  with_packed(sample, () => {
    _ = retimed("")
    check_all_or_nothing("retime in.splash out.splash --slow 2", reads: ["dump out.splash"])
  })
}

test "dump undoes pack" with scenarios {
  with_packed(sample, () => {
    expect run_command("dump in.splash") == CommandResult { stdout: sample }
  })
}

test "a listing with a mistake leaves the old output alone" with scenarios {
  with_packed(sample, () => {
    before = read_file_bytes("in.splash")
    write_file("bad.txt", sample + "frame 2\n1 0 oops\n")
    expect run_command("pack bad.txt in.splash")
      == failure(1, "bad.txt: line 9: expected 10 values, but found 3")
    expect read_file_bytes("in.splash") == before
  })
}

test "a listing that's cut inside its last value is refused" with scenarios {
  with_packed(sample, () => {
    write_file("cut.txt", "attributes id:int\nframe 0\n1 0  0 0 0  0 0 0  12")
    expect run_command("pack cut.txt cut.splash") == failure(1, "cut.txt: line 3: {cut_short}")
    expect read_file_bytes("cut.splash") is none
  })
}

// It has each kind of line and of line ending, a byte-order mark, and a letter that a cut can
// split.
const varied = "\u{feff}# größe\n\nattributes größe:float id:int\r\n \t\r\nframe 0.25\n"
  + "1 0  0 0 0  0 0 0  1.5 1234 \r\nframe 0.255\n# end\n"

test "a listing that's cut anywhere but after a newline is refused" with scenarios {
  with_packed(sample, () => {
    before = read_file_bytes("in.splash")
    for size in 1..varied.size {
      cut = varied.bytes[..size]
      if cut.ends_with("\n") { continue }
      write_file("cut.txt", cut)
      expect run_command("pack cut.txt in.splash")
        == failure(1, "cut.txt: line {cut.split('\n').count()}: {cut_short}")
      expect read_file_bytes("in.splash") == before
    }
  })
}

test "a listing may have a byte-order mark and either line ending" with scenarios {
  with_packed(varied, () => {
    expect run_command("dump in.splash").stdout
      == "attributes größe:float id:int\nframe 0.25\n1 0  0 0 0  0 0 0  1.5 1234\nframe 0.255\n"
  })
}

test "an empty listing has no line to be cut short" with scenarios {
  with_packed(sample, () => {
    write_file("empty.txt", "")
    expect run_command("pack empty.txt out.splash")
      == failure(1, "empty.txt: line 1: a listing has to begin with an `attributes` line")
  })
}

test "each kind of failure has its exit code" with scenarios {
  with_packed(sample, () => {
    expect run_command("dump in.txt") == failure(1, "in.txt: at byte 0: this isn't a splash cache")
    expect run_command("pack in.txt ./in.txt") == failure(2, "the output would overwrite the input")
    expect run_command("").exit_code == 2
    expect run_command("dump missing") == failure(3, "missing: no such file or folder")
    expect run_command("--help").stdout.contains("usage")
  })
}

test "whatever fails, pack saves all of a cache or none of it" with scenarios {
  with_packed(sample, () => check_all_or_nothing("pack in.txt out.splash", reads: [
    "dump out.splash",
  ]))
}

test "a reader that goes away ends the tool with 141" with scenarios {
  with_packed(sample, () => {
    process = start_command("dump in.splash")
    process.close_output()
    expect process.wait_for_exit(1m) == 141
  })
}

// ## Curves

test "whatever fails, --curve saves all of a cache or none of it" with scenarios {
  with_ramp(() => {
    _ = retimed("")
    check_all_or_nothing("retime in.splash out.splash --curve ramp.txt", reads: ["dump out.splash"])
  })
}

// ## Outputs that already exist

fn not_a_cache(name: Str) -> CommandResult {
  failure(2, "{name} isn't a cache, so it won't be replaced")
}

test "a curve or a listing that's named as the output by a slip is left alone" with scenarios {
  with_ramp(() => {
    expect run_command("retime in.splash ramp.txt") == not_a_cache("ramp.txt")
    expect run_command("pack in.txt ramp.txt") == not_a_cache("ramp.txt")
    expect run_command("retime in.splash in.txt --curve ramp.txt") == not_a_cache("in.txt")
    expect read_file_bytes("ramp.txt") == copy ramp.bytes
    expect read_file_bytes("in.txt") == copy impact.bytes
  })
}

table Save | command: Str {
  packing  | "pack in.txt out"
  retiming | "retime in.splash out --slow 2"
  ramping  | "retime in.splash out --curve ramp.txt"
}

type SignatureBytes = Int where 0 <= it <= 8

test "an output is replaced exactly when it's empty or begins as a cache does" (
  save: Save,
  matching: SignatureBytes,
  rest: List<u8>,
) with scenarios {
  held = concat(["SPLASH01".bytes[..matching], rest])
  with_ramp(() => {
    expect run_command(save.command).exit_code == 0
    saved = read_file_bytes("out")

    write_file("out", held)
    result = run_command(save.command)
    if held.is_empty() or held.starts_with("SPLASH01") {
      expect result.exit_code == 0 and read_file_bytes("out") == saved
    } else {
      expect result == not_a_cache("out") and read_file_bytes("out") == held
    }
  })
}

test "an output that can't be read isn't replaced" with scenarios {
  with_ramp(() => {
    write_file("out", "SPLASH01")
    main_host().run_function(() => file_details.chmod("out", 0o200))
    expect run_command(each(Save.all).command) == failure(3, "out: access is denied")
    expect read_file_bytes("out") == copy "SPLASH01".bytes
  })
}

// ## Dumps that fail

test "a dump that meets damage is marked, and deleting the mark salvages the rest" with scenarios {
  with_packed(sample, () => {
    write_damaged(220)
    damaged = bytes_of("damaged.splash")

    first_frame = sample.cut_text("frame 1").0
    result = run_command("dump damaged.splash")
    expect result == CommandResult {
      ..failure(1, "damaged.splash: at byte 183: the block's checksum is wrong"),
      stdout: "{first_frame}# incomplete",
    }

    write_file("dumped.txt", result.stdout)
    expect run_command("pack dumped.txt damaged.splash")
      == failure(1, "dumped.txt: line 5: {cut_short}")
    expect read_file_bytes("damaged.splash") == damaged

    write_file("dumped.txt", result.stdout.trim_suffix("# incomplete"))
    expect run_command("pack dumped.txt damaged.splash") == CommandResult {}
    expect run_command("dump damaged.splash") == CommandResult { stdout: first_frame }
  })
}

// A dump of the impact has to print all of it, or nothing, or else whole frames and then the mark.
fn check_dump(result: CommandResult) {
  if result.exit_code == 0 {
    expect result == CommandResult { stdout: impact }
    return
  }

  if not result.stdout.is_empty() {
    expect result.stdout.ends_with("\n# incomplete")

    // A frame whose time is damaged is met out of its turn, so later ones may be printed.
    printed = result.stdout.trim_suffix("# incomplete").split_text("frame ").list()
    expect printed == impact.split_text("frame ").filter(part => printed.has(part))
  }

  write_file("dumped.txt", result.stdout)
  expect run_command("pack dumped.txt out.splash").exit_code == 1
}

test "wherever a cache is damaged, pack refuses its dump" with scenarios {
  with_packed(impact, () => {
    for at in 0..bytes_of("in.splash").size {
      write_damaged(at)
      check_dump(run_command("dump damaged.splash"))
    }
  })
}

test "whichever read of a cache fails, pack refuses its dump" with scenarios {
  with_packed(impact, () => {
    calls = each(0..=60)
    main_host().edit_disk(disk => disk.failing_calls = [calls])
    result = run_command("dump in.splash")
    if calls == 60 { expect result.exit_code == 0 }  // So no read was left out.
    main_host().edit_disk(disk => disk.failing_calls = [])
    check_dump(result)
  })
}

// ## Inputs that change during a run

// The padding makes a text take more than one read.
fn padded(lines: [Text]) -> Text { lines.join("\n#{" ".repeat(3000)}\n") + "\n" }

// Writes the listing, cache and curve of one take of a shot. Only take 3 has other times.
fn write_take(n: Int) {
  times: List<Text> = if n == 3 { ["0.1", "1.1", "2"] } else { ["0", "1", "2"] }
  shots = times.map(time => "frame {time}\n1 -{n}  0 {n} 0  0 0 0  {n}")
  write_file("in.txt", padded(["attributes take{n}:int"] + shots))
  write_file("ramp.txt", padded(["1 0.{n}", "2 1.{n}", "3 1.9{n}"]))
  expect run_command("pack in.txt in.splash") == CommandResult {}
}

table Reading  | command: Str                            | input: Str {
  pack_listing | "pack in.txt out"                       | "in.txt"
  retime_cache | "retime in.splash out --slow 2"         | "in.splash"
  retime_curve | "retime in.splash out --curve ramp.txt" | "ramp.txt"
  plan_cache   | "plan in.splash ramp.txt"               | "in.splash"
  plan_curve   | "plan in.splash ramp.txt"               | "ramp.txt"
  dump_cache   | "dump in.splash"                        | "in.splash"
}

fn outcome(reading: Reading) -> (CommandResult, List<u8>?) {
  write_file("out", old_cache)
  (run_command(reading.command), read_file_bytes("out"))
}

// It keeps the file, as `dd conv=notrunc` or `>` does, and as `mv` doesn't.
fn rewrite(name: Str, bytes: [u8]) {
  main_host().run_function(() => {
    file = io.open_to_write("./{name}")
    file.write_at(0, bytes)
    file.resize(bytes.size)
  })
}

type Change = rewritten | retimed | grown | cut

test "whenever an input changes, a run uses one version of it or says so" with scenarios {
  (reading, change) = (each(Reading.all), each(Change.all))
  with_no_files(() => {
    [moved, other, whole] = [3, 2, 1].map(n => {
      write_take(n)
      bytes_of(reading.input)
    }) else panic("there are three takes")

    half = copy whole[..whole.size / 2]
    (before, after) = match change {
      :rewritten => (whole, other)
      :retimed => (whole, moved)
      :grown => (half, whole)
      :cut => (whole, half)
    }

    steady = [before, after].map(version => {
      rewrite(reading.input, version)
      outcome(reading)
    })

    var operation = 1
    loop {
      rewrite(reading.input, before)
      ((result, output), changed) = sim.pause_at_file_operation(
        operation,
        1m,
        () => outcome(reading),
        _ => rewrite(reading.input, after),
      )

      if changed is none { break }
      if not steady.has((result, output)) {
        // A cache's own checks may find the change first.
        is_damage =
          result.exit_code == 1 and result.stderr.starts_with("splash: in.splash: at byte")
        expect is_damage or (result.exit_code == 3 and result.stderr.contains("has changed"))
        expect output == copy old_cache.bytes
        expect result.stdout.is_empty() or result.stdout.ends_with("\n# incomplete")
      }

      operation += 1
    }
  })
}

// ## Previews
