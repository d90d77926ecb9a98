// Lemmas about a cache's bytes.
part of cache

// Bytes that have each item's piece in its place are those pieces, joined.
proof fn pieces_join<T: Exact>(bytes: [u8], items: [T], width: Int, piece: fn(T) -> List<u8>) {
  require width > 0 and bytes.size == items.size * width
  require every i, item in items { piece(item) == bytes[i * width..i * width + width] }

  claim items.flat_map(piece) == bytes

  if not items.is_empty() {
    last = items.size - 1
    pieces_join(bytes[..last * width], items[..last], width, piece)
  }
}

proof fn pieces_split<T: Exact>(bytes: [u8], items: [T], width: Int, piece: fn(T) -> List<u8>) {
  require width > 0 and bytes == items.flat_map(piece)
  require every item in items { piece(item).size == width }

  claim bytes.size == items.size * width
  claim every i, item in items { piece(item) == bytes[i * width..i * width + width] }

  if not items.is_empty() {
    rest = items[..items.size - 1]
    pieces_split(rest.flat_map(piece), rest, width, piece)
  }
}

spec fn has_parts(payload: [u8], frame: Frame, attributes: [Attribute]) -> Bool {
  count = frame.droplets.size
  columns_start = frame_head_size + count * droplet_size
  payload.size == columns_start + count * extras_size(attributes)
    and columns_start <= payload.size
    and payload.load_le64(0) == u64.wrap(frame.time)
    and payload.load_le64(8) == count
    and payload[frame_head_size..columns_start] == droplets_bytes(frame.droplets)
    and payload[columns_start..] == frame.columns.flat_map(column_bytes)
}

proof fn splits_into_parts(payload: [u8], frame: Frame, attributes: [Attribute]) {
  require payload == frame_bytes(frame) and have_kinds(frame.columns, attributes)

  claim has_parts(payload, frame, attributes)

  columns_size(frame.columns, attributes, frame.droplets.size)
}

proof fn columns_size(columns: [Column], attributes: [Attribute], count: Int) {
  require have_shape(columns, attributes, count)

  claim columns.flat_map(column_bytes).size == count * extras_size(attributes)

  if not columns.is_empty() {
    last = columns.size - 1
    columns_size(columns[..last], attributes[..last], count)
  }
}

proof fn same_columns(a: [Column], b: [Column], attributes: [Attribute], count: Int) {
  require have_shape(a, attributes, count) and have_shape(b, attributes, count)
  require a.flat_map(column_bytes) == b.flat_map(column_bytes)

  claim a == b

  if not a.is_empty() {
    last = a.size - 1
    prove a.flat_map(column_bytes) == a[..last].flat_map(column_bytes) + column_bytes(a[last])
    prove b.flat_map(column_bytes) == b[..last].flat_map(column_bytes) + column_bytes(b[last])
    same_column(a[last], b[last])
    same_columns(a[..last], b[..last], attributes[..last], count)
  }
}

proof fn same_column(a: Column, b: Column) {
  require a.kind() == b.kind() and column_bytes(a) == column_bytes(b)

  claim a == b

  if (a, b) is (:floats(xs), :floats(ys)) {
    pieces_split(column_bytes(a), xs, 4, float_bytes)
    pieces_split(column_bytes(a), ys, 4, float_bytes)
  }

  if (a, b) is (:ints(xs), :ints(ys)) {
    pieces_split(column_bytes(a), xs, 8, int_bytes)
    pieces_split(column_bytes(a), ys, 8, int_bytes)
  }
}
