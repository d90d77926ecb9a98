// These tests run the real main on a simulated machine.
import file_details
import io
import sim
import server/scenarios {
  CommandResult, check_all_or_nothing, main_host, read_file_bytes, run_command, write_file,
}
import ./runs/helpers {
  bytes_of, failure, impact, in_last_frame, old_cache, ramp, retimed, sample, with_no_files,
  with_packed, with_ramp, write_damaged,
}

test "retime refuses what it can't do, and writes nothing" with scenarios {
  with_packed(sample, () => {
    expect run_command("retime in.splash in.splash --slow 2")
      == failure(2, "the output would overwrite the input")
    expect run_command("retime in.splash out.splash --slow 2e9")
      == failure(2, "the new frames would be under 1 ns apart")
    for options in [
      "--slow 0", "--fps -1", "--slow fast", "--slow 2 --fps 2", "--keep 1.1", "--keep -0.1",
    ] {
      expect run_command("retime in.splash out.splash {options}").exit_code == 2
    }

    write_damaged(in_last_frame())
    expect run_command("retime damaged.splash out.splash --slow 2")
      == failure(1, "damaged.splash: at byte 183: the block's checksum is wrong")
    expect read_file_bytes("out.splash") is none
  })
}

test "whatever fails, retime saves all of a cache or none of it" with scenarios {
  with_packed(sample, () => {
    _ = retimed("")
    check_all_or_nothing("retime in.splash out.splash --slow 2", reads: ["dump out.splash"])
  })
}

test "each kind of failure has its exit code" with scenarios {
  with_packed(sample, () => {
    expect run_command("dump in.txt") == failure(1, "in.txt: at byte 0: this isn't a splash cache")
    expect run_command("pack in.txt ./in.txt") == failure(2, "the output would overwrite the input")
    expect run_command("").exit_code == 2
    expect run_command("dump missing") == failure(3, "missing: no such file or folder")
    expect run_command("--help").stdout.contains("usage")
  })
}

test "whatever fails, pack saves all of a cache or none of it" with scenarios {
  with_packed(sample, () => check_all_or_nothing("pack in.txt out.splash", reads: [
    "dump out.splash",
  ]))
}

// ## Curves

test "whatever fails, --curve saves all of a cache or none of it" with scenarios {
  with_ramp(() => {
    _ = retimed("")
    check_all_or_nothing("retime in.splash out.splash --curve ramp.txt", reads: ["dump out.splash"])
  })
}

// ## Outputs that already exist

fn not_a_cache(name: Str) -> CommandResult {
  failure(2, "{name} isn't a cache, so it won't be replaced")
}

test "a curve or a listing that's named as the output by a slip is left alone" with scenarios {
  with_ramp(() => {
    expect run_command("retime in.splash ramp.txt") == not_a_cache("ramp.txt")
    expect run_command("pack in.txt ramp.txt") == not_a_cache("ramp.txt")
    expect run_command("retime in.splash in.txt --curve ramp.txt") == not_a_cache("in.txt")
    expect read_file_bytes("ramp.txt") == copy ramp.bytes
    expect read_file_bytes("in.txt") == copy impact.bytes
  })
}

table Save | command: Str {
  packing  | "pack in.txt out"
  retiming | "retime in.splash out --slow 2"
  ramping  | "retime in.splash out --curve ramp.txt"
}

type SignatureBytes = Int where 0 <= it <= 8

test "an output is replaced exactly when it's empty or begins as a cache does" (
  save: Save,
  matching: SignatureBytes,
  rest: List<u8>,
) with scenarios {
  held = concat(["SPLASH01".bytes[..matching], rest])
  with_ramp(() => {
    expect run_command(save.command).exit_code == 0
    saved = read_file_bytes("out")

    write_file("out", held)
    result = run_command(save.command)
    if held.is_empty() or held.starts_with("SPLASH01") {
      expect result.exit_code == 0 and read_file_bytes("out") == saved
    } else {
      expect result == not_a_cache("out") and read_file_bytes("out") == held
    }
  })
}

test "an output that can't be read isn't replaced" with scenarios {
  with_ramp(() => {
    write_file("out", "SPLASH01")
    main_host().run_function(() => file_details.chmod("out", 0o200))
    expect run_command(each(Save.all).command) == failure(3, "out: access is denied")
    expect read_file_bytes("out") == copy "SPLASH01".bytes
  })
}

// ## Inputs that change during a run

// The padding makes a text take more than one read.
fn padded(lines: [Text]) -> Text { lines.join("\n#{" ".repeat(3000)}\n") + "\n" }

// Writes the listing, cache and curve of one take of a shot. Only take 3 has other times.
fn write_take(n: Int) {
  times: List<Text> = if n == 3 { ["0.1", "1.1", "2"] } else { ["0", "1", "2"] }
  shots = times.map(time => "frame {time}\n1 -{n}  0 {n} 0  0 0 0  {n}")
  write_file("in.txt", padded(["attributes take{n}:int"] + shots))
  write_file("ramp.txt", padded(["1 0.{n}", "2 1.{n}", "3 1.9{n}"]))
  expect run_command("pack in.txt in.splash") == CommandResult {}
}

table Reading  | command: Str                            | input: Str {
  pack_listing | "pack in.txt out"                       | "in.txt"
  retime_cache | "retime in.splash out --slow 2"         | "in.splash"
  retime_curve | "retime in.splash out --curve ramp.txt" | "ramp.txt"
  plan_cache   | "plan in.splash ramp.txt"               | "in.splash"
  plan_curve   | "plan in.splash ramp.txt"               | "ramp.txt"
  dump_cache   | "dump in.splash"                        | "in.splash"
}

fn outcome(reading: Reading) -> (CommandResult, List<u8>?) {
  write_file("out", old_cache)
  (run_command(reading.command), read_file_bytes("out"))
}

// It keeps the file, as `dd conv=notrunc` or `>` does, and as `mv` doesn't.
fn rewrite(name: Str, bytes: [u8]) {
  main_host().run_function(() => {
    file = io.open_to_write("./{name}")
    file.write_at(0, bytes)
    file.resize(bytes.size)
  })
}

type Change = rewritten | retimed | grown | cut

test "whenever an input changes, a run uses one version of it or says so" with scenarios {
  (reading, change) = (each(Reading.all), each(Change.all))
  with_no_files(() => {
    [moved, other, whole] = [3, 2, 1].map(n => {
      write_take(n)
      bytes_of(reading.input)
    }) else panic("there are three takes")

    half = copy whole[..whole.size / 2]
    (before, after) = match change {
      :rewritten => (whole, other)
      :retimed => (whole, moved)
      :grown => (half, whole)
      :cut => (whole, half)
    }

    steady = [before, after].map(version => {
      rewrite(reading.input, version)
      outcome(reading)
    })

    var operation = 1
    loop {
      rewrite(reading.input, before)
      ((result, output), changed) = sim.pause_at_file_operation(
        operation,
        1m,
        () => outcome(reading),
        _ => rewrite(reading.input, after),
      )

      if changed is none { break }
      if not steady.has((result, output)) {
        // A cache's own checks may find the change first.
        is_damage =
          result.exit_code == 1 and result.stderr.starts_with("splash: in.splash: at byte")
        expect is_damage or (result.exit_code == 3 and result.stderr.contains("has changed"))
        expect output == copy old_cache.bytes
        expect result.stdout.is_empty() or result.stdout.ends_with("\n# incomplete")
      }

      operation += 1
    }
  })
}
