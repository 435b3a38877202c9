// Showing a name in a message. A name comes from the archive or the caller, so it may hold
// anything.

part of refractivity

// Escapes each character that could break the line or command the terminal. The escapes are those
// of an `io.Error`, so that a file's name looks the same in every message.
fn printable(name: Str) -> Text {
  var shown = ""
  for char in name.chars {
    if char.is_unsafe_to_print() { shown.add(escape_of(char)) } else { shown.push_char(char) }
  }

  shown
}

// In a file's name, a byte that isn't UTF-8 is kept as this code point plus the byte. See
// `system.decode_file_name`.
const stray_byte_offset = 0x10_fe00

// Such as \x1b or \xc2\x9b for a character's bytes, or \x{e9} for a byte that isn't UTF-8.
fn escape_of(char: Char) -> Text {
  if Int(char) >= stray_byte_offset { return "\\x\{{(Int(char) - stray_byte_offset).hex(2)}}" }
  "{char}".bytes.map(byte => "\\x{Int(byte).hex(2)}").join("")
}
