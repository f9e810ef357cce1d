expect split_comment("  a->next = b; // publish it ") == ("a->next = b;", "publish it")
expect split_comment("free(a) /* see #12 */") == ("free(a)", "see #12")
expect split_comment("# café") == ("", "café")

test split_comment {
  "/* 1 */ head->next = new;"       => ("head->next = new;", "1")
  "/* é */ p = /**/ a /* b */ // c" => ("p = a", "é b c")
  "/* http://lwn.net #2 */ free(a)" => ("free(a)", "http://lwn.net #2")
  "p = a; /* and then */ p = b;"    => ("p = a; p = b;", "and then")
  "let/* A comment is a space. */p" => ("let p", "A comment is a space.")
  "// /* not */ free(a)"            => ("", "/* not */ free(a)")
  "free(a) /* left open"            => ("free(a)", "left open")
  "place node#1 0 0\t# Mine"        => ("place node#1 0 0", "Mine")
}

type State = code | opening | block | to_the_end

// A plain model, which looks at one character at a time. It leaves the spaces out.
fn code_by_hand(line: Str) -> List<u8> {
  var code = List<u8>(), state = State.code, previous = u8(' ')
  for byte in line.bytes {
    var seen = byte
    match state {
      :code => if previous == '/' and byte is '/' | '*' {
        _ = code.pop()
        state = if byte == '/' { :to_the_end } else { :opening }
      } else if previous == ' ' and byte == '#' {
        state = :to_the_end
      } else if byte != ' ' {
        code.push(byte)
      }
      :opening => state = :block
      :block => if previous == '*' and byte == '/' {
        state = :code
        seen = 0
      }
      :to_the_end => {}
    }

    previous = seen
  }

  code
}

test "no short line loses any of its code, or takes a comment for code" {
  var lines: List<Text> = [""]
  for _ in 0..7 {
    lines = lines.flat_map(line => ["/", "*", "#", " ", "a"].map(last => "{line}{last}"))
    for line in lines {
      expect (line, split_comment(line).0.replace(" ", "").into_bytes())
        == (line, code_by_hand(line))
    }
  }
}

test "any text is cut into pieces that make it up again" (line: Text) {
  expect pieces_of(line).map(piece => piece.text).join("") == line
}
