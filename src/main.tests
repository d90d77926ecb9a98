// The exit codes and messages of the command line. The other tests of whole runs are in runs/, by
// subject.
import server/scenarios { read_file_bytes, run_command }
import ./runs/helpers { failure, in_last_frame, sample, with_packed, write_damaged }

test "retime refuses what it can't do, and writes nothing" with scenarios {
  with_packed(sample, () => {
    expect run_command("retime in.splash in.splash --slow 2")
      == failure(2, "the output would overwrite the input")
    expect run_command("retime in.splash out.splash --slow 2e9")
      == failure(2, "the new frames would be under 1 ns apart")
    for options in [
      "--slow 0", "--fps -1", "--slow fast", "--slow 2 --fps 2", "--keep 1.1", "--keep -0.1",
    ] {
      expect run_command("retime in.splash out.splash {options}").exit_code == 2
    }

    write_damaged(in_last_frame())
    expect run_command("retime damaged.splash out.splash --slow 2")
      == failure(1, "damaged.splash: at byte 183: the block's checksum is wrong")
    expect read_file_bytes("out.splash") is none
  })
}

test "each kind of failure has its exit code" with scenarios {
  with_packed(sample, () => {
    expect run_command("dump in.txt") == failure(1, "in.txt: at byte 0: this isn't a splash cache")
    expect run_command("pack in.txt ./in.txt") == failure(2, "the output would overwrite the input")
    expect run_command("").exit_code == 2
    expect run_command("dump missing") == failure(3, "missing: no such file or folder")
    expect run_command("--help").stdout.contains("usage")
  })
}
