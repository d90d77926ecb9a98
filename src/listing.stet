// A recording as text, which is how one gets into a cache and out again.
//
//   # A comment
//   attributes radius:float bounces:int
//   frame 0.5
//   7 0.25  0 1 0  2 0 0  0.01 3
//
// A droplet's line has its number, birth, position and velocity, and then its extra attributes.
// Every line ends in a newline.
import ./frames { Attribute, Column, Droplet, Float, Frame, Identity, Kind, Name, Time }
import ./text_lines { Mistake, not_a }

// What ends a listing that couldn't be finished. It has no newline, so it's refused when it's read.
pub const incomplete_mark = "# incomplete"

// How many values a droplet's line has before its extra attributes.
const fixed_values = 8

// A finished part of a listing. The attributes come first, and only once.
pub type Part = attributes(List<Attribute>) | frame(Frame)

// A frame whose lines are still being read.
type Draft { line_number: Int, time: Time, droplets: List<Droplet>, columns: List<Column> }

// Reads a listing a line at a time, and holds only one frame.
pub type Parser {
  pub readonly line_number: Int = 0,
  attributes: List<Attribute>? = none,
  draft: Draft? = none,
  times: Set<Int> = Set(),
}

pub fn Parser.new() -> Parser { Parser {} }

// How many frames have been started, and not yet returned.
pub spec fn Parser.open_frames(self) -> Int {
  if @draft is none { 0 } else { 1 }
}

// Returns the part that this line completes, if there is one.
pub fn Parser.add_line(edit self, line: [u8]) -> Part? fails Mistake {
  @line_number += 1
  words = text_lines.words_of(line, @line_number)
  first = try words.first()

  attributes = @attributes else {
    declared = @parse_attributes(words)
    @attributes = declared
    return :attributes(declared)
  }

  if first != "frame" {
    @add_droplet(words)
    return none
  }

  columns = attributes.map(attribute => empty_column(attribute.kind))
  finished = @finish_frame()
  @start_frame(words, columns)
  :frame(try finished)
}

// Returns the last frame, if the listing had any.
pub fn Parser.finish(edit self) -> Frame? fails Mistake {
  if @attributes is none {
    fail Mistake { line_number: @line_number + 1, message: no_attributes }
  }

  @finish_frame()
}

const no_attributes = "a listing has to begin with an `attributes` line"

fn Parser.mistake(self, message: Str) -> Mistake { Mistake { line_number: @line_number, message } }

fn Parser.parse_attributes(self, words: [Str]) -> List<Attribute> {
  ["attributes", ..] = words else fail @mistake(no_attributes)
  attributes = words[1..].map(word => {
    (name, kind) = word.cut_last(':')
    if name.size > frames.max_name_size {
      fail @mistake("an attribute's name is too long for a cache")
    }

    parse_attribute(name, kind)
      else fail @mistake("expected NAME:float or NAME:int, but found {word}")
  })

  if not frames.have_distinct_names(attributes) {
    fail @mistake("two attributes have the same name")
  }

  attributes
}

fn parse_attribute(name: Str, kind: Str?) -> Attribute? {
  Attribute { name: try Name.of(name), kind: try Kind.from_name(try kind) }
}

fn empty_column(kind: Kind) -> Column {
  match kind {
    :float => :floats([])
    :int => :ints([])
  }
}

fn Parser.start_frame(edit self, words: [Str], take columns: List<Column>) {
  [_, word] = words else fail @mistake("expected `frame` and a time")
  time = parse_time(word, @line_number)
  if not @times.add(time) { fail @mistake("there's already a frame at {word} s") }
  @draft = Draft { line_number: @line_number, time, droplets: [], columns }
}

fn Parser.finish_frame(edit self) -> Frame? {
  claim if succeeds and old @draft is some(draft) {
    result is some(frame)
      and identical(frame.droplets, draft.droplets)
      and identical(frame.columns, draft.columns)
  }

  Draft { line_number, time, droplets, columns } = try @draft.take()
  Frame.checked(time, droplets, columns) catch flaw {
    fail Mistake { line_number, message: "in this frame, {flaw}" }
  }
}

fn Parser.add_droplet(edit self, words: [Str]) {
  claim if succeeds {
    old @draft is some(earlier)
      and @draft is some(later)
      and later.droplets.size == earlier.droplets.size + 1
  }

  line_number = @line_number
  edit draft = @draft else fail @mistake("expected `frame` and a time")
  expected = fixed_values + draft.columns.size
  if words.size != expected {
    fail Mistake { line_number, message: "expected {expected} values, but found {words.size}" }
  }

  number = parse_int(words[0], line_number)
  birth = parse_time(words[1], line_number)
  position = frames.vector(axis => parse_float(words[2 + axis], line_number))
  velocity = frames.vector(axis => parse_float(words[5 + axis], line_number))
  for i, edit column in draft.columns {
    word = words[fixed_values + i]
    match edit column {
      :floats(values) => values.push(parse_float(word, line_number))
      :ints(values) => values.push(parse_int(word, line_number))
    }
  }

  draft.droplets.push(Droplet { identity: Identity { number, birth }, position, velocity })
}

fn parse_int(word: Str, line_number: Int) -> Int {
  word.to_int() else fail not_a("64-bit whole number", word, line_number)
}

fn parse_float(word: Str, line_number: Int) -> Float {
  if word.to_f32() is some(value) { return Float.of(value) }
  special = word.bytes.to_inf_or_nan() else fail not_a("32-bit float", word, line_number)
  Float.of(F32(special))
}

fn parse_time(word: Str, line_number: Int) -> Time {
  frames.parse_seconds(word)
    else fail not_a("time within 4e9 seconds of 0, with up to 9 decimal places", word, line_number)
}

pub fn attributes_text(attributes: [Attribute]) -> Text {
  var text = "attributes"
  for attribute in attributes { text.add(" {attribute.name}:{attribute.kind.name}") }
  text + "\n"
}

pub fn frame_text(frame: Frame) -> Text {
  var text = "frame {frames.seconds_text(frame.time)}\n"
  for row, droplet in frame.droplets {
    text.add("{droplet.identity.number} {frames.seconds_text(droplet.identity.birth)}")
    for vector in [droplet.position, droplet.velocity] {
      text.add(" ")
      for value in vector { add_float(edit text, value) }
    }

    if not frame.columns.is_empty() { text.add(" ") }
    for column in frame.columns {
      match column {
        :floats(values) => add_float(edit text, values[row])
        :ints(values) => text.add(" {values[row]}")
      }
    }

    text.add("\n")
  }

  text
}

fn add_float(edit text: Text, float: Float) {
  // An interpolation would drop the sign of a negative zero.
  if float.bits == 0x8000_0000 { text.add(" -0") } else { text.add(" {float.value()}") }
}
