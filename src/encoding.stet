// How a piece stores its characters: as Latin-1, or as little-endian UTF-16.

pub table Encoding | unit_size: u8 | label: Str {
  one_byte         | 1             | "one-byte"
  two_bytes        | 2             | "two-byte"
}

const first_high_surrogate = 0xd800
const first_low_surrogate = 0xdc00
const first_paired = 0x10000

pub fn fits_one_byte(letter: Char) -> Bool { Int(letter) <= 0xff }

// The bytes that a letter is stored as. They're empty if the encoding doesn't have that letter.
pub spec fn bytes_of(letter: Char, encoding: Encoding) -> [u8] {
  code = Int(letter)
  if encoding is :one_byte {
    return if code < 256 { [u8(code)] } else { [] }
  }

  if code < 0x10000 { return unit_bytes(code) }
  unit_bytes(0xd800 + (code - 0x10000) / 1024) + unit_bytes(0xdc00 + (code - 0x10000) % 1024)
}

spec fn unit_bytes(unit: Int) -> [u8] { [u8.wrap(unit % 256), u8.wrap(unit / 256)] }

pub fn append_letter(edit file: List<u8>, letter: Char, encoding: Encoding) {
  require encoding is :two_bytes or fits_one_byte(letter)
  claim file == old file + bytes_of(letter, encoding) and file.size > old file.size

  code = Int(letter)
  if encoding is :one_byte {
    file.push(u8(code))
  } else if code < first_paired {
    file.put_le16(u16(code))
  } else {
    file.put_le16(u16(first_high_surrogate + (code - first_paired) / 0x400))
    file.put_le16(u16(first_low_surrogate + (code - first_paired) % 0x400))
  }
}

pub data Decoded { letter: Char, size: u32 }

// Returns none unless the bytes begin with a whole character.
pub fn first_letter(bytes: [u8], encoding: Encoding) -> Decoded? {
  claim if result is some(decoded) {
    0 < decoded.size <= bytes.size and bytes[..decoded.size] == bytes_of(decoded.letter, encoding)
  }

  claim every letter: Char {
    stored = bytes_of(letter, encoding)
    if stored.size > 0 and bytes.starts_with(stored) {
      result is some(decoded) and decoded.letter == letter and decoded.size == stored.size
    }
  }

  if encoding is :one_byte { return Decoded { letter: Char(try bytes.first()), size: 1 } }
  unit = try bytes.le16(0)
  if Char.of(unit) is some(letter) { return Decoded { letter, size: 2 } }

  high = Int(unit) - first_high_surrogate
  low = Int(try bytes.le16(2)) - first_low_surrogate
  if not (0 <= high < 0x400 and 0 <= low < 0x400) { return none }
  Decoded { letter: try Char.of(u32(first_paired + high * 0x400 + low)), size: 4 }
}
