import shlex
import system

// Writes a path so that it's safe to show in a terminal, and bash reads it back as the same bytes.
// Whoever named the file mustn't be able to forge a line of the report, or add a command.
pub fn quoted(path: Str) -> Text {
  if not path.char_list().any(c => c.is_unsafe_to_print()) { return shlex.quote(path) }

  // A quote is written in hex too, so that a shell that lacks $'…' still sees just one word.
  var word = "$'"
  for byte in system.raw_name_bytes(path) {
    if byte is ' '..='~' and byte != '\'' and byte != '\\' {
      word.push(byte)
    } else {
      word.add("\\x{byte.hex(2)}")
    }
  }

  word + "'"
}

test quoted {
  "/pay/2026.csv"  => "/pay/2026.csv"
  "/pay/Zoë $(id)" => "'/pay/Zoë $(id)'"
  "/a\nb"          => `$'/a\x0ab'`
  "/a\t'\\"        => `$'/a\x09\x27\x5c'`
}

expect quoted(system.decode_file_name(['/', 0xff])) == `$'/\xff'`

test "no name puts a control character in the output" (name: [u8]) {
  expect not quoted(system.decode_file_name(name)).char_list().any(c => c.is_unsafe_to_print())
}
