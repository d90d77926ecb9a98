// The bytes of a cache. Numbers are little-endian, and floats are IEEE 754 singles.
//
// A cache is the signature, an ATTR block, a FRAM block for each frame, and then a DONE block,
// whose absence shows that the file was cut short. Each block has:
//
//   4 bytes  its tag
//   u64      the size of its payload
//   …        its payload
//   u32      the CRC-32 of the tag, the size and the payload
//
// The payloads are:
//
//   ATTR  for each attribute, its kind (u8: 0 for float, 1 for int), the size of its name (u32)
//         and its name in UTF-8
//   FRAM  the time (i64) and the count of droplets (u64); for each droplet, its number (i64), birth
//         (i64), position (3 floats) and velocity (3 floats); and then for each attribute, a float
//         or an i64 for each droplet
//   DONE  nothing
import crc
import cursor
import ./frames { Attribute, Column, Droplet, Float, Frame, Identity, Kind, Name, Time, Vector }
import ./layout {
  column_bytes, droplet_bytes, droplets_bytes, float_bytes, frame_bytes, int_bytes, vector_bytes,
}

part proofs/cache

// Every value fits its field of the format, and every read is inside its block.
must only panic explicitly

pub const signature: [u8] = "SPLASH01"
pub const head_size = 12
pub const checksum_size = 4
const frame_head_size = 16
const droplet_size = 40

pub table Tag | code: Str {
  attributes  | "ATTR"
  frame       | "FRAM"
  done        | "DONE"
}

pub table Problem    | message: Str {
  not_a_cache        | "this isn't a splash cache"
  cut_short          | "the file is cut short"
  unexpected_block   | "this kind of block doesn't belong here"
  bad_checksum       | "the block's checksum is wrong"
  bad_attribute      | "an attribute has an invalid name or kind"
  repeated_attribute | "two attributes have the same name"
  bad_size           | "the block's size doesn't match its contents"
  bad_time           | "a time is more than 4e9 seconds from 0"
  repeated_time      | "an earlier block has a frame at the same time"
  trailing_bytes     | "there's more data after the end of the cache"
}

// Returns all that comes before a cache's frames.
pub fn encode_start(attributes: [Attribute]) -> List<u8> {
  concat([
    signature,
    block(:attributes, (edit payload) => {
      for attribute in attributes {
        payload.push(u8(Int(attribute.kind)))
        payload.put_le32(u32(attribute.name.size))
        payload.extend(attribute.name)
      }
    }),
  ])
}

pub fn encode_frame(frame: Frame) -> List<u8> {
  claim is_block(result, :frame, frame_bytes(frame))

  block(:frame, (edit payload) => put_frame(edit payload, frame))
}

fn put_frame(edit bytes: List<u8>, frame: Frame) {
  claim bytes == old bytes + frame_bytes(frame)

  put_int(edit bytes, frame.time)
  put_int(edit bytes, frame.droplets.size)
  for droplet in frame.droplets { put_droplet(edit bytes, droplet) }
  for column in frame.columns { put_column(edit bytes, column) }
}

fn put_droplet(edit bytes: List<u8>, droplet: Droplet) {
  claim bytes == old bytes + droplet_bytes(droplet)

  put_int(edit bytes, droplet.identity.number)
  put_int(edit bytes, droplet.identity.birth)
  for value in droplet.position { put_float(edit bytes, value) }
  for value in droplet.velocity { put_float(edit bytes, value) }
}

fn put_column(edit bytes: List<u8>, column: Column) {
  claim bytes == old bytes + column_bytes(column)

  match column {
    :floats(values) => for value in values { put_float(edit bytes, value) }
    :ints(values) => for value in values { put_int(edit bytes, value) }
  }
}

// Returns all that comes after a cache's frames.
pub fn encode_end() -> List<u8> {
  block(:done, (edit _payload) => {})
}

// Whether some bytes are one whole block, with this tag and payload.
pub spec fn is_block(bytes: [u8], tag: Tag, payload: [u8]) -> Bool {
  end = head_size + payload.size
  bytes.size == end + checksum_size
    and bytes.starts_with(tag.code)
    and bytes.load_le64(4) == payload.size
    and bytes[head_size..end] == payload
    and bytes.load_le32(end) == crc.crc32_of(0, bytes[..end])
}

// Returns a block whose payload is what `fill` appends.
fn block(tag: Tag, fill: fn(edit List<u8>)) -> List<u8> {
  var bytes = copy tag.code.bytes
  bytes.put_le64(0)
  fill(edit bytes)
  bytes.store_le64(4, u64(bytes.size - head_size))
  bytes.put_le32(crc.crc32(0, bytes))
  bytes
}

fn put_int(edit bytes: List<u8>, value: Int) {
  claim bytes == old bytes + int_bytes(value)

  bytes.put_le64(u64.wrap(value))
}

fn put_float(edit bytes: List<u8>, value: Float) {
  claim bytes == old bytes + float_bytes(value)

  bytes.put_le32(value.bits)
}

fn load_int(bytes: [u8], at: Int) -> Int {
  require 0 <= at <= bytes.size - 8

  claim int_bytes(result) == bytes[at..at + 8]

  Int.wrap(bytes.load_le64(at))
}

pub fn load_time(bytes: [u8], at: Int) -> Time {
  require 0 <= at <= bytes.size - 8

  Time.of(load_int(bytes, at)) else fail Problem.bad_time
}

fn load_vector(bytes: [u8], at: Int) -> Vector {
  require 0 <= at <= bytes.size - 12

  claim vector_bytes(result) == bytes[at..at + 12]
  claim every written: Vector {
    if bytes[at..at + 12] == vector_bytes(written) { result == written }
  }

  frames.vector(axis => Float { bits: bytes.load_le32(at + 4 * axis) })
}

// Returns the payload of a whole block, if it's undamaged and has this tag.
pub fn payload_of(bytes: [u8], tag: Tag) -> [u8] {
  require bytes.size >= head_size + checksum_size

  // It doesn't look at the size in the head, which is how its caller found the block's end.
  claim if succeeds and bytes.load_le64(4) == bytes.size - head_size - checksum_size {
    is_block(bytes, tag, result)
  }

  claim every payload: List<u8> {
    if is_block(bytes, tag, payload) { succeeds and result == payload }
  }

  end = bytes.size - checksum_size
  if bytes.load_le32(end) != crc.crc32(0, bytes[..end]) { fail Problem.bad_checksum }
  if not bytes.starts_with(tag.code) { fail Problem.unexpected_block }
  bytes[head_size..end]
}

pub fn decode_attributes(payload: [u8]) -> List<Attribute> fails Problem {
  var fields = cursor.new(payload), attributes = List<Attribute>()
  while not fields.is_at_end() {
    (code, name) = (fields.u8(), fields.bytes(fields.le32())) catch _ { fail Problem.bad_size }
    attributes.push(decode_attribute(code, name) else fail Problem.bad_attribute)
  }

  if not frames.have_distinct_names(attributes) { fail Problem.repeated_attribute }
  attributes
}

fn decode_attribute(code: u8, name: [u8]) -> Attribute? {
  Attribute { name: try Name.of(try name.utf8()), kind: try Kind.all.get(code) }
}

table value_size(kind: Kind) -> Size {
  :float => 4
  :int   => 8
}

pub fn decode_frame(payload: [u8], attributes: [Attribute]) -> Frame fails Problem | frames.Flaw {
  claim if succeeds {
    frame_bytes(result) == payload and have_kinds(result.columns, attributes)
  }

  // It refuses no valid frame.
  claim every frame: Frame {
    if payload == frame_bytes(frame) and have_kinds(frame.columns, attributes) {
      succeeds and identical(result, frame)
    }
  }

  prove every frame: Frame {
    if payload == frame_bytes(frame) and have_kinds(frame.columns, attributes) {
      has_parts(payload, frame, attributes)
    }
  } by {
    splits_into_parts(payload, frame, attributes)
  }

  if payload.size < frame_head_size { fail Problem.bad_size }
  time = load_time(payload, 0)
  count = Size.of(load_int(payload, 8)) else fail Problem.bad_size
  row_size = droplet_size + attributes.sum(attribute => value_size(attribute.kind))
  if count.checked_mul(row_size) != payload.size - frame_head_size { fail Problem.bad_size }

  columns_start = frame_head_size + count * droplet_size
  droplets = decode_droplets(payload[frame_head_size..columns_start], count)
  Frame.checked(time, droplets, decode_columns(payload[columns_start..], attributes, count))
}

// A frame that's written and then read has every bit that it had.
pub proof fn is_read_as_it_was_written(frame: Frame, attributes: [Attribute]) {
  require have_kinds(frame.columns, attributes)

  claim identical(decode_frame(payload_of(encode_frame(frame), :frame), attributes), frame)
}

// A frame that's read and then written has the very same block, checksum and all.
pub proof fn is_written_as_it_was_read(bytes: [u8], payload: [u8], attributes: [Attribute]) {
  require is_block(bytes, :frame, payload)

  claim if decode_frame(payload, attributes) returns frame { encode_frame(frame) == bytes }

  prove every other: List<u8> {
    if is_block(other, :frame, payload) { other == bytes }
  }
}

fn decode_droplets(bytes: [u8], count: Size) -> List<Droplet> {
  require bytes.size == count * droplet_size

  claim if succeeds { result.size == count and droplets_bytes(result) == bytes }
  claim every written: List<Droplet> {
    if bytes == droplets_bytes(written) { succeeds and result == written }
  }

  prove every written: List<Droplet> {
    if bytes == droplets_bytes(written) {
      every row, droplet in written {
        bytes[row * droplet_size..][..droplet_size] == droplet_bytes(droplet)
      }
    }
  } by {
    pieces_split(bytes, written, droplet_size, droplet_bytes)
  }

  var droplets = List<Droplet>()
  droplets.reserve(count)
  for row in 0..count {
    invariant every written: List<Droplet> {
      if bytes == droplets_bytes(written) { droplets == written[..row] }
    }

    droplets.push(decode_droplet(bytes[row * droplet_size..]))
  }

  droplets
}

spec fn extras_size(attributes: [Attribute]) -> Int {
  attributes.sum(attribute => value_size(attribute.kind))
}

pub spec fn have_kinds(columns: [Column], attributes: [Attribute]) -> Bool {
  columns.size == attributes.size
    and every i, column in columns { column.kind() == attributes[i].kind }
}

spec fn have_shape(columns: [Column], attributes: [Attribute], count: Int) -> Bool {
  have_kinds(columns, attributes) and every column in columns { column.size() == count }
}

fn decode_columns(bytes: [u8], attributes: [Attribute], count: Size) -> List<Column> {
  proved require bytes.size == count * extras_size(attributes)

  claim have_shape(result, attributes, count) and result.flat_map(column_bytes) == bytes
  claim every written: List<Column> {
    if have_shape(written, attributes, count) and bytes == written.flat_map(column_bytes) {
      result == written
    }
  }

  var columns = List<Column>(), at = 0
  for done, attribute in attributes {
    invariant at == count * extras_size(attributes[..done])
    invariant 0 <= at <= bytes.size and columns.flat_map(column_bytes) == bytes[..at]

    values = bytes[at..at + count * value_size(attribute.kind)]
    columns.push(decode_column(values, attribute.kind))
    at += values.size
  }

  prove every written: List<Column> {
    if have_shape(written, attributes, count) and bytes == written.flat_map(column_bytes) {
      columns == written
    }
  } by {
    same_columns(columns, written, attributes, count)
  }

  columns
}

fn decode_column(bytes: [u8], kind: Kind) -> Column {
  require bytes.size % value_size(kind) == 0

  claim result.kind() == kind and column_bytes(result) == bytes

  match kind {
    :float => {
      values = bytes.load_le32s(bits => Float { bits })
      proof pieces_join(bytes, values, 4, float_bytes)
      :floats(values)
    }
    :int => {
      values = bytes.load_le64s(bits => Int.wrap(bits))
      proof pieces_join(bytes, values, 8, int_bytes)
      :ints(values)
    }
  }
}

fn decode_droplet(bytes: [u8]) -> Droplet {
  require bytes.size >= droplet_size

  claim if succeeds { droplet_bytes(result) == bytes[..droplet_size] }
  claim every written: Droplet {
    if bytes[..droplet_size] == droplet_bytes(written) { succeeds and result == written }
  }

  prove every written: Droplet {
    if bytes[..droplet_size] == droplet_bytes(written) {
      bytes[16..28] == vector_bytes(written.position)
        and bytes[28..40] == vector_bytes(written.velocity)
    }
  }

  Droplet {
    identity: Identity { number: load_int(bytes, 0), birth: load_time(bytes, 8) },
    position: load_vector(bytes, 16),
    velocity: load_vector(bytes, 28),
  }
}
