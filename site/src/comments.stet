// Tells a line's code from its comments. As in C, code goes on after a */. No comment outlasts its
// line.

pub data Piece { text: Str, is_comment: Bool }

// Whether there's anything but space outside the line's comments.
pub spec fn has_code(line: Str) -> Bool {
  any piece in pieces_of(line) { not piece.is_comment and not piece.text.trim().is_empty() }
}

// A comment that begins with /* stops at the first */. Only the end of the line stops any other.
spec fn is_one_comment(text: [u8]) -> Bool {
  if text.starts_with("/*") {
    every at in 2..text.size - 2 { not (text[at] == '*' and text[at + 1] == '/') }
  } else {
    text.starts_with("//") or text.starts_with("#")
  }
}

// Returns a line's code and its comments' words, each without the space or the marks around it.
pub fn split_comment(line: Str) -> (Text, Text) {
  claim result.0.is_empty() == not has_code(line)

  var code = "", comment = ""
  for piece in pieces_of(line) {
    if piece.is_comment {
      add_words(
        edit comment,
        piece.text.trim_start_chars(ascii_set("/*#")).trim().trim_suffix("*/"),
      )
    } else {
      add_words(edit code, piece.text)
    }
  }

  (code, comment)
}

// Writes `code` where the line's own code begins, and keeps its comments.
pub fn with_code(line: Str, code: Str) -> Text {
  var changed = "", unwritten = code
  for piece in pieces_of(line) {
    if piece.is_comment or piece.text.trim().is_empty() {
      changed.add(piece.text)
    } else {
      changed.add(piece.text.replace_first(piece.text.trim(), unwritten))
      unwritten = ""
    }
  }

  changed
}

fn add_words(edit text: Text, words: Str) {
  if words.trim().is_empty() { return }
  if not text.is_empty() { text.add(" ") }
  text.add(words.trim())
}

fn pieces_of(line: Str) -> List<Piece> {
  claim terminates

  // Nothing is dropped, and nothing but a comment is called one.
  claim result.flat_map(piece => piece.text.bytes) == line.bytes
  claim every piece in result {
    if piece.is_comment { is_one_comment(piece.text) }
  }

  var pieces = List<Piece>(), code_start = 0, at = 0
  while at < line.size {
    if comment_end(line, at) is some(end) {
      pieces.push(Piece { text: line[code_start..at], is_comment: false })
      pieces.push(Piece { text: line[at..end], is_comment: true })
      code_start = end
      at = end
    } else {
      at += 1
    }
  }

  pieces.push(Piece { text: line[code_start..], is_comment: false })
  pieces
}

// It's none if no comment begins at `at`.
fn comment_end(line: [u8], at: Int) -> Int? {
  require 0 <= at < line.size
  claim if result is some(end) { at < end <= line.size and is_one_comment(line[at..end]) }

  rest = line[at..]
  if rest.starts_with("/*") {
    prove every i in 2..rest.size - 1 {
      appears_at(rest[2..], "*/", i - 2) == (rest[i] == '*' and rest[i + 1] == '/')
    }

    return if rest[2..].find_bytes("*/") is some(size) { at + size + 4 } else { line.size }
  }

  // A # needs a space before it, since an allocated record has a name such as node#1.
  is_hash = line[at] == '#' and (at == 0 or line[at - 1] is ' ' | '\t')
  if is_hash or rest.starts_with("//") { line.size } else { none }
}
