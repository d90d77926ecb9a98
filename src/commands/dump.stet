// `splash dump` prints a cache as a listing.
import cli
import io
import ../cache_file
import ../failures
import ../listing

// Unlike the other commands, this reports its own failure, since it has a mark to print afterward.
// The claim that it does is on `main`, so that no other code can begin a listing without one.
pub fn run(input: cli.File) -> u8 {
  var has_begun_listing = false
  exit_code = failures.exit_code_of(input, none, () => {
    recording = cache_file.open(input.path())
    has_begun_listing = true
    io.with_stdout(add => {
      add(listing.attributes_text(recording.attributes))
      recording.each_frame(frame => add(listing.frame_text(frame)))
    })
  })

  // This comes after the message, which under `2>&1` would make it a whole comment. If it can't be
  // written, the failure that was reported still stands.
  if exit_code != 0 and has_begun_listing {
    io.write_stdout(listing.incomplete_mark) catch _ {}
  }

  exit_code
}
