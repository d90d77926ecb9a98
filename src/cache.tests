import codec

const attributes: List<Attribute> = [
  Attribute { name: "r", kind: :float },
  Attribute { name: "hits", kind: :int },
]

fn vector(values: [F32; 3]) -> Vector { frames.vector(axis => Float.of(values[axis])) }

fn sample_frame() -> Frame {
  identity = Identity { number: 7, birth: -1 }
  droplet = Droplet { identity, position: vector([1, 2, 0]), velocity: vector([0, -1, 0]) }
  Frame.checked(256, [droplet], [:floats([Float.of(0.5)]), :ints([-2])])
}

fn sample_payload() -> List<u8> { copy payload_of(encode_frame(sample_frame()), :frame) }

fn hex_words(text: Str) -> List<u8> { codec.from_hex(text.replace(" ", "")) else panic("it's hex") }

test "the format, worked by hand" {
  expect encode_start([]) == concat(["SPLASH01ATTR", hex_words("0000000000000000 94dc2ff4")])
  expect encode_end() == concat(["DONE", hex_words("0000000000000000 92d67619")])
  expect payload_of(encode_start(attributes)[8..], :attributes)
    == hex_words("00 01000000 72  01 04000000 68697473")
  expect sample_payload() == concat([
    hex_words("0001000000000000 0100000000000000"),
    hex_words("0700000000000000 ffffffffffffffff"),
    hex_words("0000803f 00000040 00000000  00000000 000080bf 00000000"),
    hex_words("0000003f  feffffffffffffff"),
  ])
}

test "attributes read back the same" {
  expect decode_attributes(payload_of(encode_start(attributes)[8..], :attributes)) == attributes
}

test "any attributes read back the same" (kinds: Map<Name, Kind>) {
  written = kinds.map((name, kind) => Attribute { name, kind })
  expect decode_attributes(payload_of(encode_start(written)[8..], :attributes)) == written
}

// The payload is built from bits, so that it can have any NaN.
test "a frame is written with the bits that it was read with" (rows: List<([u32; 7], Time, Int)>) {
  var payload = List<u8>()
  put_int(edit payload, frames.max_time)
  put_int(edit payload, rows.size)
  for row, (floats, birth, _) in rows {
    put_int(edit payload, -row)
    put_int(edit payload, birth)
    for bits in floats[..6] { payload.put_le32(bits) }
  }

  for (floats, _, _) in rows { payload.put_le32(floats[6]) }
  for (_, _, hits) in rows { put_int(edit payload, hits) }
  expect payload_of(encode_frame(decode_frame(payload, attributes)), :frame) == payload
}

test "a signaling NaN keeps its bits" {
  var payload = sample_payload()
  for at in [32, 44, 56] { payload.store_le32(at, 0xff80_0001) }
  expect payload_of(encode_frame(decode_frame(payload, attributes)), :frame) == payload
}

test "a change to any byte of a block is noticed" {
  var bytes = encode_frame(sample_frame())
  bytes[each(0..bytes.size)] ^= 0x10
  expect payload_of(bytes, :frame) fails :bad_checksum
}

test "a count that doesn't match the size is refused before anything is allocated" {
  var payload = sample_payload()
  payload.store_le64(8, each(0, 2, 1 << 55, 1 << 63))
  expect decode_frame(payload, attributes) fails Problem.bad_size
  expect decode_frame(payload[..15], attributes) fails Problem.bad_size
}

test "an impossible time or birth is refused" {
  var payload = sample_payload()
  payload.store_le64(24, 257)
  expect decode_frame(payload, attributes) fails frames.Flaw.unborn(7)
  payload.store_le64(each(0, 24), 1 << 63)
  expect decode_frame(payload, attributes) fails Problem.bad_time
}

test "invalid attributes are refused" {
  expect decode_attributes(
    hex_words(each("02 01000000 72", "00 00000000", "00 01000000 ff"))
  ) fails :bad_attribute
  expect decode_attributes(hex_words("00 02000000 72")) fails :bad_size
  expect decode_attributes(hex_words("00 01000000 72  01 01000000 72")) fails :repeated_attribute
}
