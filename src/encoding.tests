test "two-byte text agrees with the standard library's UTF-16, and reads back" (letter: Char) {
  var stored = List<u8>(), units = List<u16>()
  append_letter(edit stored, letter, :two_bytes)
  units.extend_utf16("{letter}")
  expect stored == units.flat_map(unit => [u8.wrap(unit), u8.wrap(unit >> 8)])
  expect first_letter(stored, :two_bytes) == Decoded { letter, size: u32(stored.size) }
}

expect first_letter([0xa7, 'a'], :one_byte) == Decoded { letter: '§', size: 1 }
expect first_letter([0x35, 0xd8, 0x00, 0xdc], :two_bytes) == Decoded { letter: '𝐀', size: 4 }

test "half a character is refused" {
  expect first_letter(['a'], :two_bytes) is none
  expect first_letter([0x35, 0xd8], :two_bytes) is none
  expect first_letter([0x35, 0xd8, 'a', 0], :two_bytes) is none
  expect first_letter([0x00, 0xdc, 0x00, 0xdc], :two_bytes) is none
}
