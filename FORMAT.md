# The file format

A file is a header and then one save after another. A save is the text that was typed since the last
one, followed by a complete piece table, footnote table and formatting table. A fast save appends
those and rewrites the header, so deleted words and old tables stay in the file. A clean file has one
save.

Numbers are little-endian, positions count bytes from the start of the file, an end is the position
after the last byte, and checksums are CRC-32.

| Header | Bytes |
|-|-|
| `OLDBILL1` | 8 |
| The position of the latest save's tables | 4 |
| The numbers of pieces, footnotes and formatting records | 4 each |
| A checksum of the piece and footnote tables | 4 |
| A checksum of the header so far | 4 |

| Piece | Bytes |
|-|-|
| The start and end of its text | 4 each |
| 1 for Latin-1, or 2 for UTF-16 | 1 |
| A checksum of its text | 4 |

Pieces are in reading order: the body's, and then each footnote's in the footnote table's order. A
piece holds one or more whole characters, lies between the header and the tables, and overlaps no
other. It may be of any size, though this program saves none that's longer than 512 bytes.

| Footnote | Bytes |
|-|-|
| The position of its reference, a U+0002 in the body | 4 |
| How many pieces its text has | 4 |

No two footnotes have the same reference.

| Formatting record | Bytes |
|-|-|
| The start and end of the text that it covers | 4 each |
| 0 plain, 1 struck, 2 underlined, 3 both | 1 |
| A checksum of the record's own position (as 8 bytes) and the fields above | 4 |

The table has as many records as the header counts, unless the file ends first. A record may cross
pieces and cover deleted text. It's believed if it's whole, its checksum is right, its start is
before its end, its format is one of those four and it overlaps no other such record. A character is
uncertain unless one believed record covers all of its bytes.

Any bytes after the formatting table are no part of the bill. They may be padding, or a save whose
header was never written.
