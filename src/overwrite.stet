// Recognizes a file that --out mustn't overwrite. README.md gives the limits.
import io
import ./plan

// This goes by what's in the file, since there's no telling which file a pipe's text came from.
pub fn holds_a_plan(output: Path) -> Bool {
  if io.stat(output)?.kind != :file { return false }
  bytes = io.read(output)
  plan.has_statement(bytes.utf8_lossy())
    or (decode_utf16(bytes) is some(text) and plan.has_statement(text))
}

// Returns none unless the bytes begin with UTF-16's byte order mark.
fn decode_utf16(bytes: [u8]) -> Text? {
  match try bytes.be16(0) {
    0xfeff => Text.from_utf16(bytes.chunks(2).filter_map(unit => unit.be16(0)))
    0xfffe => Text.from_utf16(bytes.chunks(2).filter_map(unit => unit.le16(0)))
    else => none
  }
}
