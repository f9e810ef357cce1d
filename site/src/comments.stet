// Tells a sketch's code from its comments. As in C, a /* runs to the next */, on whatever line, and
// code goes on after that. Any other comment ends with its line.
import ./words { is_conditional }

// A line starts in a comment if a /* above it is still open.
pub data SourceLine { text: Str, starts_in_comment: Bool = false }

// An open piece is a comment that goes on into the next line.
pub data Piece { text: Str, is_comment: Bool, is_open: Bool = false }

// The indexes of some lines that comments tie together. Nothing may come between them.
pub data Span { first: Int, last: Int }

// Whether there's anything but space outside the line's comments.
pub spec fn has_code(line: SourceLine) -> Bool {
  any piece in pieces_of(line) { not piece.is_comment and not piece.text.trim().is_empty() }
}

// A comment that begins with /* stops at the first */. Only the end of the line stops any other.
spec fn is_one_comment(piece: Piece, is_last: Bool) -> Bool {
  if piece.text.starts_with("/*") {
    runs_to_close(piece, 2, is_last)
  } else {
    (piece.text.starts_with("//") or piece.text.starts_with("#")) and is_last and not piece.is_open
  }
}

// It ends with the first */ at `from` or later. If there's none, it's open, and ends the line.
spec fn runs_to_close(piece: Piece, from: Int, is_last: Bool) -> Bool {
  text = piece.text.bytes
  (if piece.is_open { is_last } else { text.size >= from + 2 })
    and every at in from..text.size - 1 {
      (text[at] == '*' and text[at + 1] == '/') == (at == text.size - 2 and not piece.is_open)
    }
}

// Whether a piece is what it's called. `is_last` says that nothing follows it on its line.
spec fn is_as_called(piece: Piece, is_carried_over: Bool, is_last: Bool) -> Bool {
  if is_carried_over { return piece.is_comment and runs_to_close(piece, 0, is_last) }
  if piece.is_comment { return is_one_comment(piece, is_last) }
  opens_no_comment(piece.text) and not piece.is_open
}

spec fn unspaced(text: [u8]) -> [u8] { text.filter(byte => not byte.is_space()) }

spec fn code_in(piece: Piece) -> [u8] {
  if piece.is_comment { [] } else { unspaced(piece.text) }
}

spec fn opens_no_comment(text: [u8]) -> Bool {
  every at in 0..text.size - 1 { not (text[at] == '/' and text[at + 1] is '/' | '*') }
}

pub fn source_lines(text: Str) -> List<SourceLine> {
  claim result.size == text.lines().size
  claim every index, line in result {
    line.text == text.lines()[index]
      and line.starts_in_comment == (index > 0 and result[index - 1].ends_in_comment())
  }

  var lines = List<SourceLine>()
  for line in text.lines() {
    starts_in_comment = lines.last() is some(above) and above.ends_in_comment()
    lines.push(SourceLine { text: line, starts_in_comment })
  }

  lines
}

pub fn SourceLine.ends_in_comment(self) -> Bool { pieces_of(self).any(piece => piece.is_open) }

// The index of the line that has a /* which is never closed.
pub fn find_unclosed(lines: [SourceLine]) -> Int? {
  if not (try lines.last()).ends_in_comment() { return none }
  lines.find_last_where(line => not line.starts_in_comment or line.text.contains("*/"))
}

pub fn span_at(lines: [SourceLine], index: Int) -> Span {
  var first = index, last = index
  while lines[first].starts_in_comment { first -= 1 }
  while last + 1 < lines.size and lines[last + 1].starts_in_comment { last += 1 }
  Span { first, last }
}

// Returns a line's code and its comments' words, each without the space or the marks around it.
pub fn split_comment(line: SourceLine) -> (Text, Text) {
  claim result.0.is_empty() == not has_code(line)

  // The code has all that's outside the comments, and nothing that's inside one.
  claim unspaced(result.0) == pieces_of(line).flat_map(code_in)

  var code = "", comment = ""
  for piece in pieces_of(line) {
    if piece.is_comment {
      add_words(
        edit comment,
        piece.text.trim().trim_start_chars(ascii_set("/*#")).trim_suffix("*/"),
      )
    } else {
      add_words(edit code, piece.text)
    }
  }

  (code, comment)
}

// Writes `code` where the line's own code begins, and keeps its comments.
pub fn with_code(line: SourceLine, code: Str) -> Text {
  var changed = "", unwritten = code
  for piece in pieces_of(line) {
    if piece.is_comment or piece.text.trim().is_empty() {
      changed.add(piece.text)
    } else {
      changed.add(piece.text.replace_first(piece.text.trim(), unwritten))
      unwritten = ""
    }
  }

  changed
}

fn add_words(edit text: Text, words: Str) {
  claim unspaced(text) == unspaced(old text) + unspaced(words)
  claim text.is_empty() == ((old text).is_empty() and words.trim().is_empty())

  if words.trim().is_empty() { return }
  if not text.is_empty() { text.add(" ") }
  text.add(words.trim())
}

fn pieces_of(line: SourceLine) -> List<Piece> {
  claim terminates

  // Nothing is dropped, nothing but a comment is called one, and no // or /* is taken for code.
  claim result.flat_map(piece => piece.text.bytes) == line.text.bytes
  claim result.size > 0
  claim every index, piece in result {
    is_last = every later in index + 1..result.size { result[later].text.is_empty() }
    is_as_called(piece, index == 0 and line.starts_in_comment, is_last)
  }

  text = line.text
  var pieces = List<Piece>()
  if line.starts_in_comment { pieces.push(block_comment(text, 0)) }
  var code_start = pieces.first()?.text.size else 0, at = code_start
  var is_first_word = true
  while at < text.size {
    invariant every index, piece in pieces {
      is_last = index == pieces.size - 1 and code_start == text.size
      is_as_called(piece, index == 0 and line.starts_in_comment, is_last)
    }

    invariant every i in code_start..min(at, text.size - 1) {
      not (text[i] == '/' and text[i + 1] is '/' | '*')
    }

    if comment_at(text, at, is_first_word) is some(comment) {
      pieces.push(Piece { text: text[code_start..at], is_comment: false })
      at += comment.text.size
      code_start = at
      pieces.push(comment)
    } else {
      if not text[at].is_space() { is_first_word = false }
      at += 1
    }
  }

  pieces.push(Piece { text: text[code_start..], is_comment: false })
  pieces
}

// It's none if no comment begins at `at`.
fn comment_at(line: Str, at: Int, is_first_word: Bool) -> Piece? {
  require 0 <= at < line.size
  claim if result is some(piece) {
    end = at + piece.text.size
    at < end <= line.size
      and piece.text.bytes == line.bytes[at..end]
      and piece.is_comment
      and is_one_comment(piece, end == line.size)
  } else {
    not (line.bytes[at..].starts_with("/*") or line.bytes[at..].starts_with("//"))
  }

  rest = line.bytes[at..]
  if rest.starts_with("/*") { return block_comment(line[at..], 2) }
  if is_first_word and is_conditional(rest) { return none }

  // A # needs a space before it, since an allocated record has a name such as node#1.
  is_hash = line[at] == '#' and (at == 0 or line[at - 1] is ' ' | '\t')
  if is_hash or rest.starts_with("//") {
    Piece { text: line[at..], is_comment: true }
  } else {
    none
  }
}

// The start of `text`, as far as the first */ that's at `from` or later.
fn block_comment(text: Str, from: Int) -> Piece {
  require 0 <= from <= text.size
  claim text.starts_with(result.text) and result.text.size >= from
  claim result.is_comment and runs_to_close(result, from, result.text.size == text.size)

  prove every i in from..text.size - 1 {
    appears_at(text.bytes[from..], "*/", i - from) == (text[i] == '*' and text[i + 1] == '/')
  }

  size = text.bytes[from..].find_bytes("*/")
    else return Piece { text, is_comment: true, is_open: true }
  Piece { text: text[..from + size + 2], is_comment: true }
}
