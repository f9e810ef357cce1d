import ./comment_model { part_by_hand }

expect split_comment("  a->next = b; // publish it ") == ("a->next = b;", "publish it")
expect split_comment("free(a) /* see #12 */") == ("free(a)", "see #12")
expect split_comment("# café") == ("", "café")

test split_comment {
  "/* 1 */ head->next = new;"       => ("head->next = new;", "1")
  "/* é */ p = /**/ a /* b */ // c" => ("p = a", "é b c")
  "/* http://lwn.net #2 */ free(a)" => ("free(a)", "http://lwn.net #2")
  "p = a; /* and then */ p = b;"    => ("p = a; p = b;", "and then")
  "let/* A comment is a space. */p" => ("let p", "A comment is a space.")
  "// /* not */ free(a)"            => ("", "/* not */ free(a)")
  "free(a) /* left open"            => ("free(a)", "left open")
  "place node#1 0 0\t# Mine"        => ("place node#1 0 0", "Mine")
}

test "no short line loses any of its code, or takes a comment for code" {
  var lines: List<Text> = [""]
  for _ in 0..7 {
    lines = lines.flat_map(line => ["/", "*", "#", " ", "a"].map(last => "{line}{last}"))
    for line in lines {
      expect (line, split_comment(line).0.replace(" ", ""))
        == (line, part_by_hand(line).code.replace(" ", ""))
    }
  }
}

test "any text is cut into pieces that make it up again" (line: Text) {
  expect pieces_of(line).map(piece => piece.text).join("") == line
}
