// Which files `pack` and `retime` replace, and what's left when they fail.
import file_details
import server/scenarios {
  CommandResult, check_all_or_nothing, main_host, read_file_bytes, run_command, write_file,
}
import ./helpers { failure, impact, ramp, retimed, sample, with_packed, with_ramp }

fn not_a_cache(name: Str) -> CommandResult {
  failure(2, "{name} isn't a cache, so it won't be replaced")
}

test "a curve or a listing that's named as the output by a slip is left alone" with scenarios {
  with_ramp(() => {
    expect run_command("retime in.splash ramp.txt") == not_a_cache("ramp.txt")
    expect run_command("pack in.txt ramp.txt") == not_a_cache("ramp.txt")
    expect run_command("retime in.splash in.txt --curve ramp.txt") == not_a_cache("in.txt")
    expect read_file_bytes("ramp.txt") == copy ramp.bytes
    expect read_file_bytes("in.txt") == copy impact.bytes
  })
}

table Save | command: Str {
  packing  | "pack in.txt out"
  retiming | "retime in.splash out --slow 2"
  ramping  | "retime in.splash out --curve ramp.txt"
}

type SignatureBytes = Int where 0 <= it <= 8

test "an output is replaced exactly when it's empty or begins as a cache does" (
  save: Save,
  matching: SignatureBytes,
  rest: List<u8>,
) with scenarios {
  held = concat(["SPLASH01".bytes[..matching], rest])
  with_ramp(() => {
    expect run_command(save.command).exit_code == 0
    saved = read_file_bytes("out")

    write_file("out", held)
    result = run_command(save.command)
    if held.is_empty() or held.starts_with("SPLASH01") {
      expect result.exit_code == 0 and read_file_bytes("out") == saved
    } else {
      expect result == not_a_cache("out") and read_file_bytes("out") == held
    }
  })
}

test "an output that can't be read isn't replaced" with scenarios {
  with_ramp(() => {
    write_file("out", "SPLASH01")
    main_host().run_function(() => file_details.chmod("out", 0o200))
    expect run_command(each(Save.all).command) == failure(3, "out: access is denied")
    expect read_file_bytes("out") == copy "SPLASH01".bytes
  })
}

// ## Saves that fail

test "whatever fails, pack saves all of a cache or none of it" with scenarios {
  with_packed(sample, () => {
    check_all_or_nothing("pack in.txt out.splash", reads: ["dump out.splash"])
  })
}

test "whatever fails, retime saves all of a cache or none of it" with scenarios {
  with_packed(sample, () => {
    _ = retimed("")
    check_all_or_nothing("retime in.splash out.splash --slow 2", reads: ["dump out.splash"])
  })
}

test "whatever fails, --curve saves all of a cache or none of it" with scenarios {
  with_ramp(() => {
    _ = retimed("")
    check_all_or_nothing("retime in.splash out.splash --curve ramp.txt", reads: ["dump out.splash"])
  })
}
