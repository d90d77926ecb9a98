import system { FakeDisk }

// Reads a curve as the program does, from a file. A last line gets its newline if it has none.
pub fn curve_of(text: Str) -> Curve {
  var disk = FakeDisk.new()
  disk.files["curve.txt"] =
    concat([text, if text.is_empty() or text.ends_with("\n") { "" } else { "\n" }])
  with Fs, Disk, FileInfo, FileControl = take disk { read_curve("curve.txt") }
}
