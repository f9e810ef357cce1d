import ./sketch { read_sketch }

table Opening | text: Str {
  blank       | ""
  comment     | "// One"
  hashed      | "# Two"
  code        | "node a // Three"
  unreadable  | "oops // Four"
}

test "a sketch has the same title in the Open menu as in its exports" (lines: List<Opening>) {
  text = lines.map(line => line.text).join("\n")
  title = read_sketch(text).title
  expect Saved { id: "", text }.title() == if title.is_empty() { "Untitled" } else { title }
}
