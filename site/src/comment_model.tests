// A plain model of comments, which looks at a whole text one character at a time. It shares no code
// with the page.
import ./helpers { Scrap, jumble }

// `code` is the text with spaces in place of its comments.
pub data Parted { code: Text, unclosed_line: Int? }

type State = code | opening | block | to_the_end

pub fn part_by_hand(text: Str) -> Parted {
  var code = List<u8>(), state = State.code, previous = u8(' '), line = 1, opening_line = 0
  for at, byte in text.bytes {
    var seen = byte
    match state {
      :code => if previous == '/' and byte is '/' | '*' {
        code[code.size - 1] = ' '
        state = if byte == '/' { :to_the_end } else { :opening }
        opening_line = line
      } else if previous is ' ' | '\n' and byte == '#' {
        is_first_word = code[(code.find_last('\n') else 0)..].trim().is_empty()
        if not (is_first_word and begins_conditional(text.bytes[at + 1..])) { state = :to_the_end }
      }
      :opening => state = :block
      :block => if previous == '*' and byte == '/' {
        state = :code
        seen = 0
      }
      :to_the_end => if byte == '\n' { state = :code }
    }

    code.push(if byte == '\n' or (state == :code and seen != 0) { byte } else { ' ' })
    if byte == '\n' { line += 1 }
    previous = seen
  }

  Parted {
    code: code.utf8_lossy(),
    unclosed_line: if state is :opening | :block { opening_line } else { none },
  }
}

fn begins_conditional(rest: [u8]) -> Bool {
  ["if", "ifdef", "ifndef", "elif", "else", "endif"].any(
    word => rest.starts_with(word)
      and rest.get(word.size) is not some('a'..='z' | 'A'..='Z' | '0'..='9' | '_')
  )
}

// The text with spaces in place of its code.
pub fn comments_by_hand(text: Str) -> Text {
  code = part_by_hand(text).code
  List
    .filled_by(text.size, at => if code[at] is ' ' | '\n' { text[at] } else { u8(' ') })
    .utf8_lossy()
}

test "the model blanks the comments that were found by hand" {
  expect part_by_hand("a /*/ b\nc */ d // /*\ne # f")
    == Parted { code: "a      \n     d      \ne    ", unclosed_line: none }

  expect comments_by_hand("a /* b\nc */ d") == "  /* b\nc */  "
  expect part_by_hand("/*\n*/ a /*\n/* b").unclosed_line == 2
}

// What may stand before a line's code, or after it.
pub table Remark | text: Str {
  nothing        | ""
  opening        | "/* "
  closing        | " */"
  whole          | "/* é */"
  closing_anew   | "*//*"
  opening_slash  | "/*/"
  slashes        | " // "
  slashes_star   | " // /* "
  hash           | " # "
  hash_star      | " # /* "
  conditional    | " #else "
}

pub fn remarked(lines: [(Remark, Scrap, Remark)]) -> Text {
  written = lines.map(((before, scrap, after)) => "{before.text}{scrap.text}{after.text}")
  (jumble(true, []) + written + ["// The end."]).join("\n")
}
