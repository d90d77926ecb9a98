// What a recording is made of, and what makes a frame valid.
import decimal

pub const ticks_per_second = 1_000_000_000
pub const max_time = 4_000_000_000 * ticks_per_second

// A time in the simulation, in nanoseconds. Times are whole numbers so that "the same birth" and
// "exactly on an old frame" need no tolerance. The difference between any two fits in an Int.
pub type Time = Int where -max_time <= it <= max_time

// The whole number that's nearest to a quotient. A half is rounded up.
pub spec fn nearest(dividend: Int, divisor: Int) -> Int {
  require divisor >= 1

  claim -divisor < 2 * (result * divisor - dividend) <= divisor

  (2 * dividend + divisor).floor_div(2 * divisor)
}

// Writes a time, or the difference between two, in seconds and exactly.
pub fn seconds_text(ticks: Int) -> Text { decimal.text(ticks, 9).without_trailing_zeros() }

pub fn parse_seconds(text: Str) -> Time? { Time.of(try decimal.read(text, 9)) }

// Reads what `parse_seconds` does, with any number of places. It rounds to the nearest nanosecond,
// and to the later one in a tie.
pub fn parse_rounded_seconds(text: Str) -> Time? {
  written = try decimal.split(text)
  (digits, scale) = written.significant()
  if scale >= -9 { return parse_seconds(text) }

  // `split` takes an exponent of any length, and `read` doesn't.
  if text.bytes.find_in(exponent_marks) is some(at) { _ = try parse_seconds("0{text[at..]}") }

  whole_digits = digits.size + scale + 9
  if whole_digits < 0 { return 0 }
  ticks = try Time.of(try "0{digits[..whole_digits]}".to_int())
  rest = digits[whole_digits..]  // It doesn't end in a zero, so a tie is just "5".
  Time.of(if written.is_negative { -ticks - Int(rest > "5") } else { ticks + Int(rest >= "5") })
}

const exponent_marks = ascii_set("eE")

// A simulation reuses the numbers of dead droplets, so it takes both fields to tell droplets apart.
pub data Identity { number: Int, birth: Time }

// A 32-bit float, kept as its bits. An F32 would lose a NaN's sign and payload, and its `==` can't
// tell 0 from -0.
pub data Float { bits: u32 }

pub fn Float.of(value: F32) -> Float { Float { bits: value.bits() } }

pub fn Float.value(self) -> F32 { F32.from_bits(@bits) }

pub type Vector = [Float; 3]

pub fn vector<E>(on_axis: fn(Int) -> Float fails E) -> Vector {
  [on_axis(0), on_axis(1), on_axis(2)]
}

// The velocity is in units of length for each second of the simulation.
pub data Droplet { identity: Identity, position: Vector, velocity: Vector }

pub type Kind = float | int

// A cache has 32 bits for the size of a name.
pub const max_name_size = 0xffff_ffff

// A name is one printable word, so that it can go in a listing.
pub type Name = Text
  where 1 <= it.size <= max_name_size and it.chars.all(c => c != ' ' and not c.is_unsafe_to_print())

// An extra attribute that the artist added. One with several parts, such as a color, is stored as
// an attribute for each part.
pub data Attribute { name: Name, kind: Kind }

pub fn have_distinct_names(attributes: [Attribute]) -> Bool {
  Set.of(attributes.map(attribute => attribute.name)).size == attributes.size
}

// One extra attribute's values, with a row for each droplet of a frame.
pub type Column = floats(List<Float>) | ints(List<Int>)

pub fn Column.size(self) -> Size {
  match self {
    :floats(values) => values.size
    :ints(values) => values.size
  }
}

pub fn Column.kind(self) -> Kind {
  match self {
    :floats(_) => :float
    :ints(_) => :int
  }
}

pub type Frame {
  pub readonly time: Time,
  pub readonly droplets: List<Droplet>,
  pub readonly columns: List<Column>,
}
  claim are_born(@droplets, @time)
  claim have_distinct_numbers(@droplets)
  claim every column in @columns { column.size() == @droplets.size }

pub spec fn are_born(droplets: [Droplet], time: Int) -> Bool {
  every droplet in droplets { droplet.identity.birth <= time }
}

pub spec fn have_distinct_numbers(droplets: [Droplet]) -> Bool {
  every i in 0..droplets.size {
    every j in 0..i { droplets[i].identity.number != droplets[j].identity.number }
  }
}

// One droplet with all of its values. It lets a claim compare droplets wherever they are in a
// frame.
pub spec data Row { droplet: Droplet, extras: List<Value> }

pub type Value = float(Float) | int(Int)

pub spec fn Row.number(self) -> Int { @droplet.identity.number }

pub spec fn Row.birth(self) -> Int { @droplet.identity.birth }

pub spec fn Frame.rows(self) -> List<Row> {
  range_list(0, @droplets.size).map(index => @row(index))
}

pub spec fn Frame.row(self, index: Int) -> Row {
  require 0 <= index < @droplets.size

  Row { droplet: @droplets[index], extras: @columns.map(column => column.value_at(index)) }
}

pub spec fn Column.value_at(self, index: Int) -> Value {
  require 0 <= index < @size()

  match self {
    :floats(values) => :float(values[index])
    :ints(values) => :int(values[index])
  }
}

// Why some droplets can't be a frame. Each case has the droplet's number.
pub type Flaw = unborn(Int) | repeated(Int)

Flaw is Shown {
  fn text(self) -> Text {
    match self {
      :unborn(number) => "droplet {number} appears before its birth"
      :repeated(number) => "two droplets have the number {number}"
    }
  }
}

// Makes a frame from droplets that were read from outside.
pub fn Frame.checked(time: Time, take droplets: List<Droplet>, take columns: List<Column>) -> Frame
    fails Flaw {
  require every column in columns { column.size() == droplets.size }

  claim succeeds == (are_born(old droplets, time) and have_distinct_numbers(old droplets))
  claim if succeeds {
    result.time == time
      and identical(result.droplets, old droplets)
      and identical(result.columns, old columns)
  }

  var seen = Set<Int>()
  for row, droplet in droplets {
    invariant are_born(droplets[..row], time) and have_distinct_numbers(droplets[..row])
    invariant every number: Int {
      seen.has(number) == any i in 0..row { droplets[i].identity.number == number }
    }

    Identity { number, birth } = droplet.identity
    if birth > time { fail :unborn(number) }
    if not seen.add(number) { fail :repeated(number) }
  }

  Frame { time, droplets, columns }
}

// Makes a frame from droplets that are known to be valid.
pub fn Frame.new(time: Time, take droplets: List<Droplet>, take columns: List<Column>) -> Frame {
  proved require are_born(droplets, time) and have_distinct_numbers(droplets)
  proved require every column in columns { column.size() == droplets.size }

  Frame { time, droplets, columns }
}
