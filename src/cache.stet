// The bytes of a cache. Numbers are little-endian, and floats are IEEE 754 singles.
//
// A cache is the signature, an ATTR block, a FRAM block for each frame, and then a DONE block,
// whose absence shows that the file was cut short. Each block has:
//
//   4 bytes  its tag
//   u64      the size of its payload
//   …        its payload
//   u32      the CRC-32 of the tag, the size and the payload
//
// The payloads are:
//
//   ATTR  for each attribute, its kind (u8: 0 for float, 1 for int), the size of its name (u32)
//         and its name in UTF-8
//   FRAM  the time (i64) and the count of droplets (u64); for each droplet, its number (i64), birth
//         (i64), position (3 floats) and velocity (3 floats); and then for each attribute, a float
//         or an i64 for each droplet
//   DONE  nothing
import crc
import cursor
import ./frames { Attribute, Column, Droplet, Float, Frame, Identity, Kind, Name, Time, Vector }

pub const signature: [u8] = "SPLASH01"
pub const head_size = 12
pub const checksum_size = 4
const frame_head_size = 16
const droplet_size = 40

pub table Tag | code: Str {
  attributes  | "ATTR"
  frame       | "FRAM"
  done        | "DONE"
}

pub table Problem    | message: Str {
  not_a_cache        | "this isn't a splash cache"
  cut_short          | "the file is cut short"
  unexpected_block   | "this kind of block doesn't belong here"
  bad_checksum       | "the block's checksum is wrong"
  bad_attribute      | "an attribute has an invalid name or kind"
  repeated_attribute | "two attributes have the same name"
  bad_size           | "the block's size doesn't match its contents"
  bad_time           | "a time is more than 4e9 seconds from 0"
  repeated_time      | "an earlier block has a frame at the same time"
  trailing_bytes     | "there's more data after the end of the cache"
}

// Returns all that comes before a cache's frames.
pub fn encode_start(attributes: [Attribute]) -> List<u8> {
  concat([
    signature,
    block(:attributes, (edit payload) => {
      for attribute in attributes {
        payload.push(u8(Int(attribute.kind)))
        payload.put_le32(u32(attribute.name.size))
        payload.extend(attribute.name)
      }
    }),
  ])
}

pub fn encode_frame(frame: Frame) -> List<u8> {
  block(:frame, (edit payload) => {
    put_int(edit payload, frame.time)
    put_int(edit payload, frame.droplets.size)
    for droplet in frame.droplets {
      put_int(edit payload, droplet.identity.number)
      put_int(edit payload, droplet.identity.birth)
      for value in droplet.position { payload.put_le32(value.bits) }
      for value in droplet.velocity { payload.put_le32(value.bits) }
    }

    for column in frame.columns {
      match column {
        :floats(values) => for value in values { payload.put_le32(value.bits) }
        :ints(values) => for value in values { put_int(edit payload, value) }
      }
    }
  })
}

// Returns all that comes after a cache's frames.
pub fn encode_end() -> List<u8> {
  block(:done, (edit _payload) => {})
}

// Returns a block whose payload is what `fill` appends.
fn block(tag: Tag, fill: fn(edit List<u8>)) -> List<u8> {
  var bytes = copy tag.code.bytes
  bytes.put_le64(0)
  fill(edit bytes)
  bytes.store_le64(4, u64(bytes.size - head_size))
  bytes.put_le32(crc.crc32(0, bytes))
  bytes
}

fn put_int(edit bytes: List<u8>, value: Int) { bytes.put_le64(u64.wrap(value)) }

fn load_int(bytes: [u8], at: Int) -> Int { Int.wrap(bytes.load_le64(at)) }

pub fn load_time(bytes: [u8], at: Int) -> Time {
  Time.of(load_int(bytes, at)) else fail Problem.bad_time
}

fn load_vector(bytes: [u8], at: Int) -> Vector {
  frames.vector(axis => Float { bits: bytes.load_le32(at + 4 * axis) })
}

// Returns the payload of a whole block, if it's undamaged and has this tag.
pub fn payload_of(bytes: [u8], tag: Tag) -> [u8] {
  require bytes.size >= head_size + checksum_size

  end = bytes.size - checksum_size
  if bytes.load_le32(end) != crc.crc32(0, bytes[..end]) { fail Problem.bad_checksum }
  if not bytes.starts_with(tag.code) { fail Problem.unexpected_block }
  bytes[head_size..end]
}

pub fn decode_attributes(payload: [u8]) -> List<Attribute> fails Problem {
  var fields = cursor.new(payload), attributes = List<Attribute>()
  while not fields.is_at_end() {
    (code, name) = (fields.u8(), fields.bytes(fields.le32())) catch _ { fail Problem.bad_size }
    attributes.push(decode_attribute(code, name) else fail Problem.bad_attribute)
  }

  if not frames.have_distinct_names(attributes) { fail Problem.repeated_attribute }
  attributes
}

fn decode_attribute(code: u8, name: [u8]) -> Attribute? {
  Attribute { name: try Name.of(try name.utf8()), kind: try Kind.all.get(code) }
}

table value_size(kind: Kind) -> Size {
  :float => 4
  :int   => 8
}

pub fn decode_frame(payload: [u8], attributes: [Attribute]) -> Frame fails Problem | frames.Flaw {
  if payload.size < frame_head_size { fail Problem.bad_size }
  time = load_time(payload, 0)
  count = Size.of(load_int(payload, 8)) else fail Problem.bad_size
  row_size = droplet_size + attributes.sum(attribute => value_size(attribute.kind))
  if count.checked_mul(row_size) != payload.size - frame_head_size { fail Problem.bad_size }

  var at = frame_head_size + count * droplet_size
  droplets =
    List.filled_by(count, row => decode_droplet(payload[frame_head_size + row * droplet_size..]))
  var columns = List<Column>()
  for attribute in attributes {
    values = payload[at..at + count * value_size(attribute.kind)]
    columns.push(match attribute.kind {
      :float => :floats(values.load_le32s(bits => Float { bits }))
      :int => :ints(values.load_le64s(bits => Int.wrap(bits)))
    })

    at += values.size
  }

  Frame.checked(time, droplets, columns)
}

fn decode_droplet(bytes: [u8]) -> Droplet {
  Droplet {
    identity: Identity { number: load_int(bytes, 0), birth: load_time(bytes, 8) },
    position: load_vector(bytes, 16),
    velocity: load_vector(bytes, 28),
  }
}
