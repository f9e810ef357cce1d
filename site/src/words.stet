// The small pieces that every kind of line is read with.
import scan { Scanner }
import ./memory { Value }
import ./syntax { Unreadable }

const longest_name = 24
const name_bytes = ascii_set_where(c => c is 'a'..='z' | 'A'..='Z' | '0'..='9' | '_')

pub table constant_named(word: Str) -> Value? {
  "NULL" or "null" => :null
  "POISON"         => :poison(:plain)
  "LIST_POISON1"   => :poison(:first)
  "LIST_POISON2"   => :poison(:second)
  else             => none
}

// Whether some text begins with a word of the preprocessor's that chooses between lines.
pub fn is_conditional(text: [u8]) -> Bool {
  text.starts_with("#")
    and text[1..text.skip(1, name_bytes)] is "if" | "ifdef" | "ifndef" | "elif" | "else" | "endif"
}

pub fn eat_word(edit input: Scanner) -> Text { input.eat_word(name_bytes) }

pub fn eat_keyword(edit input: Scanner, keyword: Str) -> Bool {
  input.eat_keyword(keyword, name_bytes)
}

// `wanted` says what belongs here, for the message if there's no name.
pub fn parse_name(edit input: Scanner, wanted: Str) -> Text fails Unreadable {
  var ahead = input
  name = eat_word(edit ahead)
  if name.is_empty() or name[0].is_digit() or constant_named(name) is not none {
    refuse(input, wanted)
  }

  if name.size > longest_name {
    fail Unreadable { message: "A name can have up to {longest_name} characters." }
  }

  input = ahead
  name
}

pub fn skip(edit input: Scanner, token: Str) fails Unreadable {
  if not input.eat_token(token) { refuse(input, "“{token}”") }
}

// Reads one item or more, with commas between them.
pub fn parse_list<T>(
  edit input: Scanner,
  parse_item: fn(edit Scanner) -> T fails Unreadable,
) -> List<T> fails Unreadable {
  var items: List<T> = [parse_item(edit input)]
  while input.eat_token(",") { items.push(parse_item(edit input)) }
  items
}

pub fn refuse(input: Scanner, wanted: Str) -> never fails Unreadable {
  rest = input.rest.trim()
  found = if rest.is_empty() { "the line ends" } else { "found “{rest.first_chars(longest_name)}”" }
  fail Unreadable { message: "Expected {wanted}, but {found}." }
}
