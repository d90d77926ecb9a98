// The bytes that stand for a frame, as the top of cache.stet describes them. None of this runs: the
// encoder and the decoder are each proved to agree with it.
import ./frames { Column, Droplet, Float, Frame, Vector }

pub spec fn frame_bytes(frame: Frame) -> List<u8> {
  int_bytes(frame.time)
    + int_bytes(frame.droplets.size)
    + droplets_bytes(frame.droplets)
    + frame.columns.flat_map(column_bytes)
}

pub spec fn droplets_bytes(droplets: [Droplet]) -> List<u8> {
  claim result.size == 40 * droplets.size

  proof pieces_size(droplets, 40, droplet_bytes)

  droplets.flat_map(droplet_bytes)
}

pub spec fn droplet_bytes(droplet: Droplet) -> List<u8> {
  claim result.size == 40

  int_bytes(droplet.identity.number)
    + int_bytes(droplet.identity.birth)
    + vector_bytes(droplet.position)
    + vector_bytes(droplet.velocity)
}

pub spec fn column_bytes(column: Column) -> List<u8> {
  claim result.size == column.size() * if column is :floats(_) { 4 } else { 8 }

  match column {
    :floats(values) => {
      proof pieces_size(values, 4, float_bytes)
      values.flat_map(float_bytes)
    }
    :ints(values) => {
      proof pieces_size(values, 8, int_bytes)
      values.flat_map(int_bytes)
    }
  }
}

pub spec fn vector_bytes(vector: Vector) -> List<u8> {
  claim result.size == 12 and every axis in 0..3 { result.load_le32(4 * axis) == vector[axis].bits }

  float_bytes(vector[0]) + float_bytes(vector[1]) + float_bytes(vector[2])
}

pub spec fn float_bytes(float: Float) -> List<u8> {
  opaque

  claim result.size == 4 and result.load_le32(0) == float.bits

  bits = float.bits
  [u8.wrap(bits), u8.wrap(bits >> 8), u8.wrap(bits >> 16), u8.wrap(bits >> 24)]
}

pub spec fn int_bytes(value: Int) -> List<u8> {
  opaque

  claim result.size == 8 and result.load_le64(0) == u64.wrap(value)

  bits = u64.wrap(value)
  [
    u8.wrap(bits),
    u8.wrap(bits >> 8),
    u8.wrap(bits >> 16),
    u8.wrap(bits >> 24),
    u8.wrap(bits >> 32),
    u8.wrap(bits >> 40),
    u8.wrap(bits >> 48),
    u8.wrap(bits >> 56),
  ]
}

proof fn pieces_size<T: Exact>(items: [T], width: Int, piece: fn(T) -> List<u8>) {
  require every item in items { piece(item).size == width }

  claim items.flat_map(piece).size == items.size * width

  if not items.is_empty() { pieces_size(items[..items.size - 1], width, piece) }
}
