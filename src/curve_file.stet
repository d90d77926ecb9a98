// Reads a retime curve from a file or a pipe.
import io
import ./curve { Curve, Key }
import ./text_lines { read_whole_line }
import ./watched

pub fn read_curve(path: Path) -> Curve {
  watched.open(path).read_in_order((edit lines) => parse_curve(edit lines))
}

fn parse_curve(edit lines: io.Reader) -> Curve {
  var keys = List<Key>(), line_number = 1
  while read_whole_line(edit lines, "curve", line_number) is some(line) {
    if curve.parse_key(line, line_number) is some(key) { keys.push(key) }
    line_number += 1
  }

  Curve(keys)
}
