// Reads a cache file a frame at a time, in order of time, wherever the frames are in the file.
import io
import ./births
import ./cache { Problem, Tag }
import ./frames { Attribute, Frame, Time }
import ./watched

// What's wrong with a file, and the offset of the block that has the fault.
pub data Damage { offset: Size, fault: Fault }

pub type Fault = format(Problem) | frame(frames.Flaw)

Damage is Shown {
  fn text(self) -> Text {
    match @fault {
      :format(problem) => "at byte {@offset}: {problem.message}"
      :frame(flaw) => "in the frame at byte {@offset}: {flaw}"
    }
  }
}

// Where a block is. Its size includes its head and checksum.
data Block { tag: Tag, offset: Size, size: Size }

data Entry { time: Time, block: Block }

pub type Recording {
  source: watched.File,
  pub readonly attributes: List<Attribute>,
  entries: List<Entry>,
}
  claim every i in 1..@entries.size { @entries[i - 1].time < @entries[i].time }

pub fn has_signature(file: io.File) -> Bool {
  file.read_exact(0, cache.signature.size) == cache.signature
}

// Finds every frame, but doesn't read their droplets yet.
pub fn open(path: Path) -> Recording {
  source = watched.open(path)
  file = source.file
  if not has_signature(file) { fail damage(0, :not_a_cache) }

  var block = find_block(file, cache.signature.size)
  attributes = decode(file, block, :attributes, payload => cache.decode_attributes(payload))

  var entries = List<Entry>()
  loop {
    block = find_block(file, block.end())
    if block.tag != :frame { break }
    entries.push(Entry { time: peek_time(file, block), block })
  }

  decode(file, block, :done, payload => if not payload.is_empty() { fail Problem.bad_size })
  if block.end() < file.size() { fail damage(block.end(), :trailing_bytes) }

  entries.sort_by_int(entry => entry.time)
  for i in 1..entries.size {
    if entries[i].time == entries[i - 1].time {
      fail damage(entries[i].block.offset, :repeated_time)
    }
  }

  source.check_unchanged()
  Recording { source, attributes, entries }
}

// Returns the times of the frames, in rising order.
pub fn Recording.times(self) -> List<Time> { @entries.map(entry => entry.time) }

// Passes on each frame, in order of time.
pub fn Recording.each_frame<E>(self, visit: fn(take Frame) fails E) {
  claim if succeeds { cache.decode_frame.calls.size == @entries.size }

  file = @source.file
  for entry in @entries {
    frame = decode(file, entry.block, :frame, bytes => cache.decode_frame(bytes, @attributes))
    if frame.time != entry.time { fail file.error(:changed) }
    visit(frame)
  }

  @source.check_unchanged()
}

// Fails if this frame and the one that `checker` saw last give a number two births. If the file has
// changed, it fails with that instead, since the two frames may be from different takes.
pub fn Recording.check_births(self, edit checker: births.Checker, frame: Frame) {
  checker.add(frame) catch two_births {
    @source.check_unchanged()
    fail two_births
  }
}

fn damage(offset: Size, problem: Problem) -> Damage { Damage { offset, fault: :format(problem) } }

fn Block.end(self) -> Size { @offset + @size }

// Reads the head of a block, and checks that the rest is inside the file.
fn find_block(file: io.File, offset: Size) -> Block {
  head = file.read_exact(offset, cache.head_size) else fail damage(offset, :cut_short)
  tag = Tag.all.first_where(tag => head.starts_with(tag.code))
    else fail damage(offset, :unexpected_block)
  size = i128(head.load_le64(4)) + cache.head_size + cache.checksum_size
  if size > file.size() - offset { fail damage(offset, :cut_short) }
  Block { tag, offset, size: Int(size) }
}

// The time isn't checked against the block's checksum until the whole frame is read.
fn peek_time(file: io.File, block: Block) -> Time {
  start =
    file.read_exact(block.offset + cache.head_size, 8) else fail damage(block.offset, :cut_short)
  cache.load_time(start, 0) catch problem { fail damage(block.offset, problem) }
}

fn decode<T: Owned>(
  file: io.File,
  block: Block,
  tag: Tag,
  parse: fn([u8]) -> T fails Problem | frames.Flaw,
) -> T {
  bytes = file.read_exact(block.offset, block.size) else fail damage(block.offset, :cut_short)
  parse(cache.payload_of(bytes, tag)) catch e {
    fail match e {
      Problem(problem) => damage(block.offset, problem)
      frames.Flaw(flaw) => Damage { offset: block.offset, fault: :frame(flaw) }
    }
  }
}
