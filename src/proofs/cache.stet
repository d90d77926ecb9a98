// Lemmas about a cache's bytes.
part of cache

// Bytes that have each item's piece in its place are those pieces, joined.
proof fn pieces_join<T: Exact>(bytes: [u8], items: [T], width: Int, piece: fn(T) -> List<u8>) {
  require width > 0 and bytes.size == items.size * width
  require every i, item in items { piece(item) == bytes[i * width..i * width + width] }

  claim items.flat_map(piece) == bytes

  if not items.is_empty() {
    last = items.size - 1
    pieces_join(bytes[..last * width], items[..last], width, piece)
    prove piece(items[last]) == bytes[last * width..]
  }
}

proof fn same_block(a: [u8], b: [u8], tag: Tag, payload: [u8]) {
  require is_block(a, tag, payload) and is_block(b, tag, payload)

  claim a == b

  end = head_size + payload.size
  prove a[..4] == b[..4]
  prove a[4..head_size] == b[4..head_size]
  prove a[..end] == b[..end]
  prove a[end..] == b[end..]
}
