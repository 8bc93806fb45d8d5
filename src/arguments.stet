// The options' values, each of which is parsed once, as the command line is read.
//
// Any text can be read, and a `where` then refuses a wrong one. If `read` did that, the message
// would lose the colon after the option's name.
import settings
import system
import ./columns { ColumnName }
import ./fields

pub type Columns = NameList
  where not it.has_empty_name,
    "has an empty name in COLUMNS (to choose a column with no heading, give its number)"

pub type Names = NameList where not it.has_empty_name, "has an empty name in NAMES"

pub type Delimiter = Character
  where it.bytes is [byte] and fields.Delimiter.of(byte) is not none,
    "has to be \"tab\", or one ASCII character other than a quote or a line break"

pub type ByteCount = Amount
  where Size.of(it.bytes) is not none, "has to be a size, such as 4096 or 64M"

// Each keeps the text that was given, which is how the help shows a default.
pub data NameList { given: Text, list: List<ColumnName>, has_empty_name: Bool }
pub data Character { given: Text, bytes: List<u8> }
pub data Amount { given: Text, bytes: Int }  // It's negative if the text isn't a size.

pub fn NameList.new(given: Str) -> NameList {
  names = system.raw_name_bytes(given).split(',').map(name => copy name)
  list = names.filter_map(name => ColumnName.of(name))
  NameList { given, list, has_empty_name: list.size < names.size }
}

pub fn Character.new(given: Str) -> Character {
  Character { given, bytes: if given is "tab" | `\t` { "\t".bytes } else { given.bytes } }
}

pub fn Amount.new(given: Str) -> Amount {
  Amount { given, bytes: settings.SizeBase.binary.parse_size(given) else -1 }
}

pub NameList is Shown {
  fn text(self) -> Text { @given }
}

pub Character is Shown {
  fn text(self) -> Text { @given }
}

pub Amount is Shown {
  fn text(self) -> Text { @given }
}

pub NameList is FromText {
  fn read(text: Str) -> NameList? { NameList(text) }
}

pub Character is FromText {
  fn read(text: Str) -> Character? { Character(text) }
}

pub Amount is FromText {
  fn read(text: Str) -> Amount? { Amount(text) }
}
