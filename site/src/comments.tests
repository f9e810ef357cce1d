import ./comment_model { part_by_hand }

fn split_alone(text: Str) -> (Text, Text) { split_comment(SourceLine { text }) }

expect split_alone("  a->next = b; // publish it ") == ("a->next = b;", "publish it")
expect split_alone("free(a) /* see #12 */") == ("free(a)", "see #12")
expect split_alone("# café") == ("", "café")

test split_alone {
  "/* 1 */ head->next = new;"       => ("head->next = new;", "1")
  "/* é */ p = /**/ a /* b */ // c" => ("p = a", "é b c")
  "/* http://lwn.net #2 */ free(a)" => ("free(a)", "http://lwn.net #2")
  "p = a; /* and then */ p = b;"    => ("p = a; p = b;", "and then")
  "let/* A comment is a space. */p" => ("let p", "A comment is a space.")
  "// /* not */ free(a)"            => ("", "/* not */ free(a)")
  "free(a) /* left open"            => ("free(a)", "left open")
  "place node#1 0 0\t# Mine"        => ("place node#1 0 0", "Mine")
}

test "a line of a longer comment has just its own words" {
  lines = source_lines("p = a /* One\n * two\n\n three */ p = b // four\n/*\n */ p = c")
  expect lines.map(split_comment)
    == [("p = a", "One"), ("", "two"), ("", ""), ("p = b", "three four"), ("", ""), ("p = c", "")]
}

test "no short text loses any of its code, or takes a comment for code" {
  var texts: List<Text> = [""]
  for _ in 0..7 {
    texts = texts.flat_map(text => ["/", "*", "#", " ", "a", "\n"].map(last => "{text}{last}"))
    for text in texts {
      (lines, parted) = (source_lines(text), part_by_hand(text))
      expect (text, lines.map(line => split_comment(line).0.replace(" ", "")))
        == (text, parted.code.lines().map(code => code.replace(" ", "")))
      expect (text, find_unclosed(lines).map(index => index + 1)) == (text, parted.unclosed_line)
    }
  }
}

test "any text is cut into pieces that make it up again" (line: SourceLine) {
  expect pieces_of(line).map(piece => piece.text).join("") == line.text
}
