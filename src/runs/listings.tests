// Whole runs of `pack` and `dump`.
import server/scenarios {
  CommandResult, main_host, read_file_bytes, run_command, start_command, write_file,
}
import ./helpers { bytes_of, cut_short, failure, impact, sample, with_packed, write_damaged }

test "dump undoes pack" with scenarios {
  with_packed(sample, () => {
    expect run_command("dump in.splash") == CommandResult { stdout: sample }
  })
}

// It has each kind of line and of line ending, a byte-order mark, and a letter that a cut can
// split.
const varied = "\u{feff}# größe\n\nattributes größe:float id:int\r\n \t\r\nframe 0.25\n"
  + "1 0  0 0 0  0 0 0  1.5 1234 \r\nframe 0.255\n# end\n"

test "a listing may have a byte-order mark and either line ending" with scenarios {
  with_packed(varied, () => {
    expect run_command("dump in.splash").stdout
      == "attributes größe:float id:int\nframe 0.25\n1 0  0 0 0  0 0 0  1.5 1234\nframe 0.255\n"
  })
}

// ## Listings that are refused

test "a listing with a mistake leaves the old output alone" with scenarios {
  with_packed(sample, () => {
    before = read_file_bytes("in.splash")
    write_file("bad.txt", sample + "frame 2\n1 0 oops\n")
    expect run_command("pack bad.txt in.splash")
      == failure(1, "bad.txt: line 9: expected 10 values, but found 3")
    expect read_file_bytes("in.splash") == before
  })
}

test "a listing that's cut inside its last value is refused" with scenarios {
  with_packed(sample, () => {
    write_file("cut.txt", "attributes id:int\nframe 0\n1 0  0 0 0  0 0 0  12")
    expect run_command("pack cut.txt cut.splash") == failure(1, "cut.txt: line 3: {cut_short}")
    expect read_file_bytes("cut.splash") is none
  })
}

test "a listing that's cut anywhere but after a newline is refused" with scenarios {
  with_packed(sample, () => {
    before = read_file_bytes("in.splash")
    for size in 1..varied.size {
      cut = varied.bytes[..size]
      if cut.ends_with("\n") { continue }
      write_file("cut.txt", cut)
      expect run_command("pack cut.txt in.splash")
        == failure(1, "cut.txt: line {cut.split('\n').count()}: {cut_short}")
      expect read_file_bytes("in.splash") == before
    }
  })
}

test "an empty listing has no line to be cut short" with scenarios {
  with_packed(sample, () => {
    write_file("empty.txt", "")
    expect run_command("pack empty.txt out.splash")
      == failure(1, "empty.txt: line 1: a listing has to begin with an `attributes` line")
  })
}

// ## Dumps that fail

test "a dump that meets damage is marked, and deleting the mark salvages the rest" with scenarios {
  with_packed(sample, () => {
    write_damaged(220)
    damaged = bytes_of("damaged.splash")

    first_frame = sample.cut_text("frame 1").0
    result = run_command("dump damaged.splash")
    expect result == CommandResult {
      ..failure(1, "damaged.splash: at byte 183: the block's checksum is wrong"),
      stdout: "{first_frame}# incomplete",
    }

    write_file("dumped.txt", result.stdout)
    expect run_command("pack dumped.txt damaged.splash")
      == failure(1, "dumped.txt: line 5: {cut_short}")
    expect read_file_bytes("damaged.splash") == damaged

    write_file("dumped.txt", result.stdout.trim_suffix("# incomplete"))
    expect run_command("pack dumped.txt damaged.splash") == CommandResult {}
    expect run_command("dump damaged.splash") == CommandResult { stdout: first_frame }
  })
}

// A dump of the impact has to print all of it, or nothing, or else whole frames and then the mark.
fn check_dump(result: CommandResult) {
  if result.exit_code == 0 {
    expect result == CommandResult { stdout: impact }
    return
  }

  if not result.stdout.is_empty() {
    expect result.stdout.ends_with("\n# incomplete")

    // A frame whose time is damaged is met out of its turn, so later ones may be printed.
    printed = result.stdout.trim_suffix("# incomplete").split_text("frame ").list()
    expect printed == impact.split_text("frame ").filter(part => printed.has(part))
  }

  write_file("dumped.txt", result.stdout)
  expect run_command("pack dumped.txt out.splash").exit_code == 1
}

test "wherever a cache is damaged, pack refuses its dump" with scenarios {
  with_packed(impact, () => {
    for at in 0..bytes_of("in.splash").size {
      write_damaged(at)
      check_dump(run_command("dump damaged.splash"))
    }
  })
}

test "whichever read of a cache fails, pack refuses its dump" with scenarios {
  with_packed(impact, () => {
    calls = each(0..=60)
    main_host().edit_disk(disk => disk.failing_calls = [calls])
    result = run_command("dump in.splash")
    if calls == 60 { expect result.exit_code == 0 }  // So no read was left out.
    main_host().edit_disk(disk => disk.failing_calls = [])
    check_dump(result)
  })
}

test "a reader that goes away ends the tool with 141" with scenarios {
  with_packed(sample, () => {
    process = start_command("dump in.splash")
    process.close_output()
    expect process.wait_for_exit(1m) == 141
  })
}
