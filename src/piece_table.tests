import ./samples { piece }

test "pieces join only where both the position and the encoding carry on" {
  expect joined([piece(4, 5), piece(5, 6), piece(6, 8, :two_bytes), piece(2, 3), piece(1, 2)])
    == [piece(4, 6), piece(6, 8, :two_bytes), piece(2, 3), piece(1, 2)]
}

test "an entry finds its text, unless that has changed" {
  var file = copy "abcd".bytes
  append_entries(edit file, [piece(1, 3, :two_bytes)])
  entry = read_entry(file[4..]) else panic("the entry was just written")
  expect entry.piece == piece(1, 3, :two_bytes)
  expect entry.text_in("xbcx") == "bc".bytes
  expect entry.text_in("abCd") is none
  expect entry.text_in("ab") is none
}

test "an entry needs a width of 1 or 2, and some text" {
  for width in 0..256 {
    entry = read_entry([32, 0, 0, 0, 34, 0, 0, 0, u8(width), 0, 0, 0, 0])
    expect (entry is not none) == (width is 1 | 2)
  }

  expect read_entry([32, 0, 0, 0, each(u8(31), 32), 0, 0, 0, 1, 0, 0, 0, 0]) is none
}

expect any_overlap([piece(5, 9), piece(0, 2), piece(8, 10)])
expect not any_overlap([piece(5, 9), piece(0, 5), piece(9, 10)])
