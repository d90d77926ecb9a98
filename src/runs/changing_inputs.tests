// Whole runs on inputs that another program changes meanwhile.
import io
import sim
import server/scenarios { CommandResult, main_host, read_file_bytes, run_command, write_file }
import ./helpers { bytes_of, old_cache, retimed, with_no_files }

// The padding makes a text take more than one read.
fn padded(lines: [Text]) -> Text { lines.join("\n#{" ".repeat(3000)}\n") + "\n" }

// Writes the listing, cache and curve of one take of a shot. Only take 3 has other times.
fn write_take(n: Int) {
  times: List<Text> = if n == 3 { ["0.1", "1.1", "2"] } else { ["0", "1", "2"] }
  shots = times.map(time => "frame {time}\n1 -{n}  0 {n} 0  0 0 0  {n}")
  write_file("in.txt", padded(["attributes take{n}:int"] + shots))
  write_file("ramp.txt", padded(["1 0.{n}", "2 1.{n}", "3 1.9{n}"]))
  expect run_command("pack in.txt in.splash") == CommandResult {}
}

table Reading  | command: Str                            | input: Str {
  pack_listing | "pack in.txt out"                       | "in.txt"
  retime_cache | "retime in.splash out --slow 2"         | "in.splash"
  retime_curve | "retime in.splash out --curve ramp.txt" | "ramp.txt"
  plan_cache   | "plan in.splash ramp.txt"               | "in.splash"
  plan_curve   | "plan in.splash ramp.txt"               | "ramp.txt"
  dump_cache   | "dump in.splash"                        | "in.splash"
}

fn outcome(reading: Reading) -> (CommandResult, List<u8>?) {
  write_file("out", old_cache)
  (run_command(reading.command), read_file_bytes("out"))
}

// It keeps the file, as `dd conv=notrunc` or `>` does, and as `mv` doesn't.
fn rewrite(name: Str, bytes: [u8]) {
  main_host().run_function(() => {
    file = io.open_to_write("./{name}")
    file.write_at(0, bytes)
    file.resize(bytes.size)
  })
}

type Change = rewritten | retimed | grown | cut

test "whenever an input changes, a run uses one version of it or says so" with scenarios {
  (reading, change) = (each(Reading.all), each(Change.all))
  with_no_files(() => {
    [moved, other, whole] = [3, 2, 1].map(n => {
      write_take(n)
      bytes_of(reading.input)
    }) else panic("there are three takes")

    half = copy whole[..whole.size / 2]
    (before, after) = match change {
      :rewritten => (whole, other)
      :retimed => (whole, moved)
      :grown => (half, whole)
      :cut => (whole, half)
    }

    steady = [before, after].map(version => {
      rewrite(reading.input, version)
      outcome(reading)
    })

    var operation = 1
    loop {
      rewrite(reading.input, before)
      ((result, output), changed) = sim.pause_at_file_operation(
        operation,
        1m,
        () => outcome(reading),
        _ => rewrite(reading.input, after),
      )

      if changed is none { break }
      if not steady.has((result, output)) {
        // A cache's own checks may find the change first.
        is_damage =
          result.exit_code == 1 and result.stderr.starts_with("splash: in.splash: at byte")
        expect is_damage or (result.exit_code == 3 and result.stderr.contains("has changed"))
        expect output == copy old_cache.bytes
        expect result.stdout.is_empty() or result.stdout.ends_with("\n# incomplete")
      }

      operation += 1
    }
  })
}
