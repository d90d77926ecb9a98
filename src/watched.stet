// An input that another program may change while it's being read, which would mix two versions.
import io

pub type File { pub readonly file: io.File, when_opened: io.Stat }

pub fn open(path: Path) -> File {
  file = io.open(path)
  when_opened = file.stat()
  File { file, when_opened }
}

// Fails if a regular file's size or modification time isn't what it was when it was opened.
pub fn File.check_unchanged(self) {
  if @when_opened.kind != :file { return }
  now = @file.stat()
  if now.size != @when_opened.size or now.modified != @when_opened.modified {
    fail @file.error(:changed)
  }
}

// Lets `parse` read the file in order. A change is reported in place of any other failure, since it
// may have been the cause.
pub fn File.read_in_order<T: Owned, E>(self, parse: fn(edit io.Reader) -> T fails E) -> T {
  var reader = @file.reader()
  parsed = parse(edit reader) catch e {
    @check_unchanged()
    fail e
  }

  @check_unchanged()
  parsed
}
