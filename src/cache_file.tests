import crc
import system { FakeDisk }

with Fs, Disk, FileInfo, FileControl = FakeDisk.new()

// The frames are empty, so the first is at byte 24, and each takes 32 bytes.
fn cache_with(times: [Time]) -> List<u8> {
  blocks = times.flat_map(time => cache.encode_frame(Frame.checked(time, [], [])))
  concat([cache.encode_start([]), blocks, cache.encode_end()])
}

fn times_in(bytes: [u8]) -> List<Time> {
  Fs.files["cache"] = copy bytes
  recording = open("cache")
  var times = List<Time>()
  recording.each_frame(frame => times.push(frame.time))
  expect recording.times() == times
  times
}

fn complaint(bytes: [u8]) -> Text {
  _ = times_in(bytes) catch e { return "{e}" }
  "accepted"
}

test "frames are read in order of time" {
  expect times_in(cache_with([30, -10, 20])) == [-10, 20, 30]
  expect times_in(cache_with([])).is_empty()
}

test "two frames at one time are refused" {
  expect complaint(cache_with([1, 2, 1]))
    == "at byte 88: an earlier block has a frame at the same time"
}

test "a file that's cut short anywhere is refused" {
  bytes = cache_with([1, 2])
  size = each(0..bytes.size)
  expect complaint(bytes[..size]).ends_with(if size < 8 { "a splash cache" } else { "cut short" })
}

test "a change to any bit is refused" {
  var bytes = cache_with([1, 2])
  for at in 0..bytes.size {
    for bit in 0..8 {
      bytes[at] ^= u8(1) << bit
      expect times_in(bytes) fails Damage { .. }
      bytes[at] ^= u8(1) << bit
    }
  }
}

test "blocks have to come in their order, with nothing after them" {
  expect complaint(concat([cache.signature, cache.encode_end()]))
    == "at byte 8: this kind of block doesn't belong here"
  expect complaint(concat([cache.encode_start([]), cache_with([])[8..]]))
    == "at byte 24: this kind of block doesn't belong here"
  expect complaint(concat([cache_with([]), "x"]))
    == "at byte 40: there's more data after the end of the cache"
}

// Makes a block with a good checksum, whatever it holds.
fn forged_block(tag: Str, words: [u64]) -> List<u8> {
  var bytes = copy tag.bytes
  for word in [u64(8 * words.size)] + words { bytes.put_le64(word) }
  bytes.put_le32(crc.crc32(0, bytes))
  bytes
}

test "a frame that breaks a rule is refused, though its checksum is good" {
  (number, birth, flaw): (u64, u64, Str) =
    each((8, 11, "droplet 8 appears before its birth"), (7, 5, "two droplets have the number 7"))
  frame = forged_block("FRAM", [10, 2, 7, 0, 0, 0, 0, number, birth, 0, 0, 0])
  expect complaint(concat([cache.encode_start([]), frame, cache.encode_end()]))
    == "in the frame at byte 24: {flaw}"
}

test "a block of the wrong size is refused, though its checksum is good" {
  start = cache.encode_start([])
  expect complaint(concat([start, forged_block("DONE", [0])]))
    == "at byte 24: the block's size doesn't match its contents"
  expect complaint(concat([start, forged_block("FRAM", [])])) == "at byte 24: the file is cut short"
}

test "a file that's rewritten while it's open is refused" {
  Fs.files["cache"] = cache_with([1, 2])
  recording = open("cache")
  io.open_to_write("cache").write_at(0, cache_with([2, 1]))
  expect recording.each_frame(_ => {}) fails io.Error { reason: :changed, .. }
}
