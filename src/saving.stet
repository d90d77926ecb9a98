// Saves a cache whole or not at all. This is the only place where a file is written.
import io
import sockets
import tasks
import ./cache
import ./cache_file

pub type OutputIsInput {}
pub type OutputIsCurve {}
pub data OutputIsNotCache { name: Text }

// Saves what `fill` adds, and then the block that ends a cache. If it fails or a signal stops it,
// nothing is changed. A `fill` that computes for long between adds calls `stop_if_interrupted`.
pub fn save_cache<E>(
  input: Path,
  output: Path,
  fill: fn(fn([u8]) fails io.Error) fails E | io.Error,
) {
  claim never uses files except [files.read, io.save_with]
  claim before io.save_with(path, _, _) { io.is_same_file(input, path) returned false }

  // The end is written. The claims in main.stet cover the blocks before it.
  claim if succeeds { write_end returned _ }

  if io.is_same_file(input, output) { fail OutputIsInput {} }
  check_replaceable(output)

  // A signal that wasn't caught would leave the unfinished file behind.
  (_, received) = sockets.until_signal([:int, :term, :hup], 5s, () => {
    io.save_with(output, add => {
      fill(bytes => {
        claim if succeeds { write_block(bytes) returned _ }

        stop_if_interrupted(output)
        write_block(bytes, add)
      })

      // A run may be long, and something else may have been written there since it began.
      check_replaceable(output)
      write_end(add)
    })
  })

  if received is some(signal) { Signals.exit_with_signal(signal) }
}

// `save_cache` protects just one input, so a run that reads a curve as well calls this first.
pub fn protect_curve(curve: Path, output: Path) {
  if io.is_same_file(curve, output) { fail OutputIsCurve {} }
}

// A signal is only noticed at a wait.
pub fn stop_if_interrupted(output: Path) {
  if not tasks.yield_now() { fail io.error(output, :canceled) }
}

// Only a regular file is opened, since opening a pipe would disturb its writer. A save replaces no
// other kind.
fn check_replaceable(output: Path) {
  if io.stat(output)?.kind != :file { return }
  file = io.open(output)
  if file.size() > 0 and not cache_file.has_signature(file) {
    fail OutputIsNotCache { name: file.name }
  }
}

fn write_end(add: fn([u8]) fails io.Error) {
  claim if succeeds {
    last cache.encode_end returned end and write_block(end) returned _
  }

  write_block(cache.encode_end(), add)
}

// A claim can't name `add`, so every block goes through here. What this does is only tested.
fn write_block(bytes: [u8], add: fn([u8]) fails io.Error) { add(bytes) }

// ## Terms for the claims in main.stet

pub spec fn was_found_replaceable(path: Path) -> Bool {
  last io.stat(path) returned found
    and (found is not some(stat) or stat.kind != :file or was_read_as_empty_or_cache(path))
}

spec fn was_read_as_empty_or_cache(path: Path) -> Bool {
  name = path.display()
  (last io.File.size(file) returned 0 and file.name == name)
    or (last io.File.read_exact(file, 0, 8) returned some(start)
      and file.name == name
      and start == cache.signature)
}

// Whether these bytes are the block that was just encoded. The first has the signature before it.
pub spec fn is_latest_block(bytes: [u8]) -> Bool {
  last cache.block returned block and (bytes == block or bytes == cache.signature + block)
}
