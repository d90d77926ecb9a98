// Lets a test write its frames as text.
import ./frames { Frame }
import ./listing

// Reads one frame whose extra attributes are a float and then an int.
pub fn frame(lines: [Str]) -> Frame {
  var parser = listing.Parser.new()
  _ = parser.add_line("attributes radius:float bounces:int")
  for line in lines { _ = parser.add_line(line) }
  parser.finish() else panic("the lines have a frame")
}

pub fn lines(frame: Frame) -> List<Text> { listing.frame_text(frame).lines().map(line => "{line}") }
