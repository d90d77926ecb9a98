// The command line, and the only place where a file is written.
import cli
import io
import system
import ./cache
import ./cache_file
import ./listing

// A cache is only ever saved whole, and never over the file that it's made from.
claim never uses files except [files.read, save_cache]

// Slows or thins a recording of droplets.
type Command =
  | pack(listing: cli.File, output: cli.File)  // make a cache from a text listing
  | dump(cache: cli.File)                      // print a cache as a text listing

Command is cli.Cli

type OutputIsInput {}

// Saves what `fill` adds, and then the block that ends a cache. If it fails, nothing is changed.
fn save_cache<E>(input: Path, output: Path, fill: fn(fn([u8]) fails io.Error) fails E | io.Error) {
  claim never uses files except [files.read, io.save_with]
  claim before io.save_with(path, _, _) { io.is_same_file(input, path) returned false }

  if io.is_same_file(input, output) { fail OutputIsInput {} }
  io.save_with(output, add => {
    fill(bytes => add(bytes))
    add(cache.encode_end())
  })
}

fn pack(input: Path, output: Path) {
  var lines = io.reader(input), parser = listing.Parser.new()
  save_cache(input, output, add => {
    while lines.read_line() is some(line) {
      match parser.add_line(line) {
        some(:attributes(attributes)) => add(cache.encode_start(attributes))
        some(:frame(frame)) => add(cache.encode_frame(frame))
        none => {}
      }
    }

    if parser.finish() is some(frame) { add(cache.encode_frame(frame)) }
  })
}

fn dump(input: Path) {
  recording = cache_file.open(input)
  io.with_stdout(add => {
    add(listing.attributes_text(recording.attributes))
    recording.each_frame(frame => add(listing.frame_text(frame)))
  })
}

fn run(command: Command) {
  match command {
    :pack(input, output) => pack(input.path(), output.path())
    :dump(input) => dump(input.path())
  }
}

fn Command.input_name(self) -> Str {
  match self {
    :pack(input, _) | :dump(input) => input.text()
  }
}

const invalid_input: u8 = 1
const invalid_command: u8 = 2
const file_failure: u8 = 3

fn report(exit_code: u8, message: Str) -> u8 {
  io.report(exit_code, "splash: {system.unquoted_line(message)}")
}

fn main() -> u8 {
  command = cli.read<Command>("splash") catch e { return cli.report(e) }
  run(command) catch e {
    return match e {
      listing.Mistake(mistake) => report(invalid_input, "{command.input_name()}: {mistake}")
      cache_file.Damage(damage) => report(invalid_input, "{command.input_name()}: {damage}")
      OutputIsInput(_) => report(invalid_command, "the output would overwrite the input")
      io.Error(error) => report(file_failure, "{error.unquoted()}")
    }
  }

  0
}
