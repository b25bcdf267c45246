// Members' names. A name identifies a pledge, and is part of the name of its notice's file.
import unicode

// Linux allows 255 bytes in a file's name, and "notice-" and ".txt" take 11 of them.
const max_name_bytes = 244

// The same, for other modules. The one above is recorded in saved/, and `stet check` can't compare
// the saved types if it's made `pub`.
pub const longest_name_bytes = max_name_bytes

pub type Name = Text where is_name(it), "isn't a member's name"

// This is tested on saved names too, so it doesn't depend on a version of Unicode.
fn is_name(text: Str) -> Bool {
  1 <= text.size <= max_name_bytes
    and text.bytes.all(byte => byte >= ' ' and byte != '/' and byte != '=')
}

// Returns the name that someone typed, in the one spelling that the program keeps. Case, spacing,
// curly apostrophes and the way that an accent was typed make no difference, so "Ama" can withdraw
// what "ama" pledged.
pub fn parse(typed: Str) -> Name? {
  // The apostrophes come last, since folding the case of ŉ makes one.
  Name.of(with_plain_apostrophes(try key_of(typed)))
}

fn with_plain_apostrophes(text: Str) -> Text {
  text.replace("‘", "'").replace("’", "'").replace("ʼ", "'")
}

// An old spelling is a name with a curly apostrophe, which only an earlier version could have
// saved.
pub fn is_old_spelling(name: Name) -> Bool { with_plain_apostrophes(name) != name }

// Returns whether an earlier version saved `saved` for what is now typed as `name`.
pub fn is_old_spelling_of(saved: Name, name: Name) -> Bool {
  // The first test follows from the others, and is there for speed. Callers try every name in the
  // ledger, and for a member with no apostrophe it saves rewriting each one.
  name.has('\'') and saved != name and with_plain_apostrophes(saved) == name
}

// Returns the old spelling that someone typed, or none if they used no curly apostrophe.
pub fn parse_old_spelling(typed: Str) -> Name? {
  name = try Name.of(try key_of(typed))
  if is_old_spelling(name) { name } else { none }
}

fn key_of(typed: Str) -> Text? {
  key = unicode.name_key(unicode.words(typed).join(" "))
  if key.chars.all(is_visible) { key } else { none }
}

// An invisible character would let two different names look the same.
fn is_visible(char: Char) -> Bool {
  unicode.is_printable(char) and not unicode.is_default_ignorable(char)
}

test "one person has one name, however it's typed" {
  expect parse("  Ama   MENSAH ") == "ama mensah"
  expect parse("Ade\u{301}") == "ad\u{e9}"
  expect parse("N'Golo") == "n'golo"
  expect parse("a".repeat(244)) is not none
}

test "only a name that's typed with a curly apostrophe is an old spelling" {
  expect parse_old_spelling(" N’GOLO ") == "n’golo"
  expect parse_old_spelling("ŉ") == "ʼn"
  expect parse_old_spelling(each("Ama", "N'Golo", "N´Golo")) is none
}

test "a curly apostrophe counts as one byte" {
  curly = each("‘", "’", "ʼ")
  expect parse(curly.repeat(244)) == Name.of("'".repeat(244))
  expect parse(curly.repeat(245)) is none
}

test "no character puts a curly apostrophe in a name, and no other look-alike is merged" {
  for code in 0..=0x10ffff {
    char = Char.of(u32(code)) else continue
    name = parse("{char}") else continue
    expect name == match char {
      '‘' | '’' | 'ʼ' => "'"
      'ŉ' => "'n"
      else => unicode.name_key("{char}")
    }
  }
}

test "a name can't be blank, hide characters or lead to another folder" {
  expect parse(each("", "  ", "../ama", "ama=5", "a\u{1b}b", "a\u{200b}b", "a\u{0}b")) is none
  expect parse("a".repeat(245)) is none
}

test "a name that's shown can be typed back" (typed: Text) {
  if parse(typed) is some(name) { expect parse(name) == name }
}
