// How a piece stores its characters: as Latin-1, or as little-endian UTF-16.

pub table Encoding | unit_size: u8 | label: Str {
  one_byte         | 1             | "one-byte"
  two_bytes        | 2             | "two-byte"
}

const first_high_surrogate = 0xd800
const first_low_surrogate = 0xdc00
const first_paired = 0x10000

pub fn fits_one_byte(letter: Char) -> Bool { Int(letter) <= 0xff }

pub fn append_letter(edit file: List<u8>, letter: Char, encoding: Encoding) {
  require encoding is :two_bytes or fits_one_byte(letter)

  code = Int(letter)
  if encoding is :one_byte {
    file.push(u8(code))
  } else if code < first_paired {
    file.put_le16(u16(code))
  } else {
    file.put_le16(u16(first_high_surrogate + (code - first_paired) / 0x400))
    file.put_le16(u16(first_low_surrogate + (code - first_paired) % 0x400))
  }
}

pub data Decoded { letter: Char, size: u32 }

// Returns none unless the bytes begin with a whole character.
pub fn first_letter(bytes: [u8], encoding: Encoding) -> Decoded? {
  if encoding is :one_byte { return Decoded { letter: Char(try bytes.first()), size: 1 } }
  unit = try bytes.le16(0)
  if Char.of(unit) is some(letter) { return Decoded { letter, size: 2 } }

  high = Int(unit) - first_high_surrogate
  low = Int(try bytes.le16(2)) - first_low_surrogate
  if not (0 <= high < 0x400 and 0 <= low < 0x400) { return none }
  Decoded { letter: try Char.of(u32(first_paired + high * 0x400 + low)), size: 4 }
}
