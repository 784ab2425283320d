// What the tests of the glass file and the firing file share. Both spoil a good sample.
import ./reading { FileError }

// The line and the message of the mistake that `parse` finds, if it finds one.
pub fn mistake_from<T>(parse: fn() -> T fails FileError) -> (Int?, Text)? {
  _ = parse() catch e { return (e.line_number, e.message) }
  none
}

// Changes one byte of the sample, or with no new byte, cuts it short there.
pub fn check_damaged<T>(
  sample: Str,
  position: u16,
  new_byte: u8?,
  parse: fn(Str) -> T fails FileError,
) {
  var bytes = copy sample.bytes
  index = Int(position) % bytes.size
  if new_byte is some(byte) { bytes[index] = byte } else { bytes.truncate(index) }
  _ = parse(bytes.utf8_lossy()) catch e { expect not e.message.is_empty() }
}
