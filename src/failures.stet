// Gives each way that a command can fail its message and its exit code.
import cli
import io
import system
import ./births { TwoBirths }
import ./cache_file { Damage }
import ./curve { NoKeys }
import ./saving { OutputIsCurve, OutputIsInput, OutputIsNotCache }
import ./schedule { TooFine }
import ./text_lines { Mistake }

const invalid_input: u8 = 1
const invalid_command: u8 = 2
const file_failure: u8 = 3

// Does a command's work, and reports any failure. `input` is the cache or the listing that it
// reads.
pub fn exit_code_of(
  input: cli.File,
  curve: cli.File?,
  work: fn() fails Mistake | NoKeys | Damage | TwoBirths  // These are faults in an input.
    | OutputIsInput | OutputIsCurve | OutputIsNotCache | TooFine | io.Error,
) -> u8 {
  // A command reads lines from a curve or from a listing, and never from both.
  text_name = if curve is some(file) { file.text() } else { input.text() }

  work() catch e {
    return match e {
      Mistake(mistake) => report(invalid_input, "{text_name}: {mistake}")
      NoKeys(_) => report(invalid_input, "{text_name}: the curve has no keys")
      Damage(damage) => report(invalid_input, "{input.text()}: {damage}")
      TwoBirths(fault) => report(invalid_input, "{input.text()}: {fault}")
      OutputIsInput(_) => report(invalid_command, "the output would overwrite the input")
      OutputIsCurve(_) => report(invalid_command, "the output would overwrite the curve")
      OutputIsNotCache(output) =>
        report(invalid_command, "{output.name} isn't a cache, so it won't be replaced")
      TooFine(_) => report(invalid_command, "the new frames would be under 1 ns apart")
      io.Error(error) if error.reason is :canceled => file_failure  // It ends by its signal.
      io.Error(error) => report(file_failure, "{error.unquoted()}")
    }
  }

  0
}

fn report(exit_code: u8, message: Str) -> u8 {
  io.report(exit_code, "splash: {system.unquoted_line(message)}")
}
