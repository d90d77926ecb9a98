// The command line, and the claims that hold whichever command runs. Each is in commands/.
import cli
import io
import ./cache
import ./commands/dump
import ./commands/pack
import ./commands/plan
import ./commands/retime { Retiming }
import ./failures { exit_code_of }
import ./listing
import ./saving

// A cache is only ever saved whole, and never over the file that it's made from.
claim never uses files except [files.read, saving.save_cache]

// A save never starts over a regular file that's neither empty nor a cache.
claim before io.save_with(path, _, _) { saving.was_found_replaceable(path) }

// Slows or thins a recording of droplets.
type Command =
  | retime(cache: cli.File, output: cli.File, Retiming)  // write a cache with frames at new times
  | plan(cache: cli.File, curve: cli.File)               // print the frames that a curve would give
  | pack(listing: cli.File, output: cli.File)            // make a cache from a text listing
  | dump(cache: cli.File)                                // print a cache as a text listing

Command is cli.Cli

fn run(command: Command) -> u8 {
  // Each block that's encoded is written once, before the next is encoded, and nothing else is.
  claim before cache.block(_, _) { saving.write_block.calls.size == cache.block.calls.size }
  claim before saving.write_block(bytes, _) { saving.is_latest_block(bytes) }

  // Nothing follows the end.
  claim before cache.block(_, _) { cache.encode_end never called }
  claim before saving.write_block(_, _) {
    after cache.encode_end returned _ { saving.write_block never called }
  }

  match command {
    :retime(input, output, options) =>
      exit_code_of(input, options.curve, () => retime.run(input.path(), output.path(), options))
    :plan(input, curve) => exit_code_of(input, curve, () => plan.run(input.path(), curve.path()))
    :pack(input, output) => exit_code_of(input, none, () => pack.run(input.path(), output.path()))
    :dump(input) => dump.run(input)
  }
}

pub fn main() -> u8 {
  // A run that begins a listing and then fails, for whatever reason, marks it as incomplete.
  claim result == 0
    or listing.attributes_text never called
    or io.write_stdout("# incomplete") called

  command = cli.read<Command>("splash") catch e { return cli.report(e) }
  run(command)
}
