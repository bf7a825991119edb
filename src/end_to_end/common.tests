// The commands, messages and files that tests on several subjects share.
import server/scenarios { CommandResult }
import ../samples

// These read the bill in the file @, and refuse it if its text is damaged.
pub const strict_commands: List<Text> = [
  "show @", "before @", "after @", "changes @", "clean @ @.tidy",
]

// All the commands that read the bill in the file @, and exit with 3 if it's in doubt.
pub const reading_commands: List<Text> = strict_commands + ["salvage @", "salvage @ @.text"]

pub const edit_commands: List<Text> = [
  "insert old x",
  "delete old a --nth 1",
  "strike old a --nth 1",
  "underline old a --nth 1",
  "plain old a --nth 1",
]

pub fn refusal(message: Str) -> CommandResult {
  CommandResult { exit_code: 1, stderr: "oldbill: {message}\n" }
}

pub const unmarked = "oldbill: some of the new text has no marks, so it counts as existing law\n"

pub const one_damaged = "oldbill: 1 formatting record is damaged\n"

pub fn damage_warning(count: Int) -> Text {
  match count {
    0 => ""
    1 => one_damaged
    else => "oldbill: {count} formatting records are damaged\n"
  }
}

pub type Offset = u32 where 1 <= it < 8

pub type RecordByte = Int where 0 <= it < 13

pub data DrawnRecord { at: Offset, is_struck: Bool, spoiled_byte: RecordByte? }

// The bill is "abcd", and "a" has an intact record. Each of the others covers another letter or a
// deleted one, and they may overlap. Returns the file, and how many records are spoiled or cut off.
pub fn worn_file(drawn: [DrawnRecord], cut: u8) -> (List<u8>, Int) {
  records = [samples.record(32, 33, :plain)] + drawn.map(each => {
    samples.record(32 + each.at, 33 + each.at, if each.is_struck { :struck } else { :plain })
  })

  var file = samples.file_of("abcdxxxx", [samples.piece(32, 36)], records: records), damaged = 0
  size = file.size - cut % (13 * drawn.size + 1)
  for index, each in drawn {
    start = file.size - 13 * (drawn.size - index)
    if each.spoiled_byte is some(byte) { file[start + byte] ^= 1 }
    if each.spoiled_byte is not none or start + 13 > size { damaged += 1 }
  }

  file.truncate(size)
  (file, damaged)
}

pub fn cut_short(file: [u8], records: Int) -> List<u8> { file[..file.size - 13 * records] }
