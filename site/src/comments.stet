// Tells a line's code from its comments. As in C, code goes on after a */. No comment outlasts its
// line.

pub data Piece { text: Str, is_comment: Bool }

// Returns a line's code and its comments' words, each without the space or the marks around it.
pub fn split_comment(line: Str) -> (Text, Text) {
  var code = "", comment = ""
  for piece in pieces_of(line) {
    if piece.is_comment {
      add_words(
        edit comment,
        piece.text.trim_start_chars(ascii_set("/*#")).trim().trim_suffix("*/"),
      )
    } else {
      add_words(edit code, piece.text)
    }
  }

  (code, comment)
}

// Writes `code` where the line's own code begins, and keeps its comments.
pub fn with_code(line: Str, code: Str) -> Text {
  var changed = "", unwritten = code
  for piece in pieces_of(line) {
    if piece.is_comment or piece.text.trim().is_empty() {
      changed.add(piece.text)
    } else {
      changed.add(piece.text.replace_first(piece.text.trim(), unwritten))
      unwritten = ""
    }
  }

  changed
}

fn add_words(edit text: Text, words: Str) {
  if words.trim().is_empty() { return }
  if not text.is_empty() { text.add(" ") }
  text.add(words.trim())
}

fn pieces_of(line: Str) -> List<Piece> {
  var pieces = List<Piece>(), code_start = 0, at = 0
  while at < line.size {
    if comment_end(line, at) is some(end) {
      pieces.push(Piece { text: line[code_start..at], is_comment: false })
      pieces.push(Piece { text: line[at..end], is_comment: true })
      code_start = end
      at = end
    } else {
      at += 1
    }
  }

  pieces.push(Piece { text: line[code_start..], is_comment: false })
  pieces
}

// It's none if no comment begins at `at`.
fn comment_end(line: [u8], at: Int) -> Int? {
  rest = line[at..]
  if rest.starts_with("/*") {
    return if rest[2..].find_bytes("*/") is some(size) { at + size + 4 } else { line.size }
  }

  // A # needs a space before it, since an allocated record has a name such as node#1.
  is_hash = line[at] == '#' and (at == 0 or line[at - 1] is ' ' | '\t')
  if is_hash or rest.starts_with("//") { line.size } else { none }
}
