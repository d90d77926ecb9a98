// `splash pack` makes a cache from a listing.
import io
import ../cache
import ../frames { Frame }
import ../listing
import ../saving
import ../text_lines { read_whole_line }
import ../watched

pub fn run(input: Path, output: Path) {
  claim before saving.save_cache(protected, _, _) { last watched.open(protected) returned _ }

  claim if succeeds { write_listing returned _ }
  claim never uses cache.encode_frame except [write_listing]

  source = watched.open(input)
  saving.save_cache(input, output, add => {
    source.read_in_order((edit lines) => write_listing(edit lines, bytes => add(bytes)))
  })
}

fn write_listing(edit lines: io.Reader, add: fn([u8]) fails io.Error) {
  // The whole listing is read, and each line goes to the parser.
  claim before listing.Parser.add_line(_, line) {
    last io.Reader.read_until returned some(read) and line == read
  }

  claim if succeeds {
    last io.Reader.read_until returned none
      and listing.Parser.add_line.calls.size == io.Reader.read_until.calls.size - 1
  }

  // Every frame that the parser starts is encoded, once and in order, just as it was checked.
  claim before cache.encode_frame(frame) {
    last Frame.checked returned checked
      and identical(frame, checked)
      and cache.encode_frame.calls.size == Frame.checked.calls.size - 1
  }

  claim if succeeds {
    cache.encode_frame.calls.size == listing.Parser.start_frame.calls.size
  }

  var parser = listing.Parser.new()
  while read_whole_line(edit lines, "listing", parser.line_number + 1) is some(line) {
    invariant listing.Parser.add_line.calls.size == io.Reader.read_until.calls.size
    invariant cache.encode_frame.calls.size == Frame.checked.calls.size
    invariant cache.encode_frame.calls.size + parser.open_frames()
      == listing.Parser.start_frame.calls.size

    match parser.add_line(line) {
      some(:attributes(attributes)) => add(cache.encode_start(attributes))
      some(:frame(frame)) => add(cache.encode_frame(frame))
      none => {}
    }
  }

  if parser.finish() is some(frame) { add(cache.encode_frame(frame)) }
}
