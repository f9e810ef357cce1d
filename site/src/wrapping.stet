import unicode { display_width }

// Breaks text at its spaces into lines of up to `width` columns, and cuts a longer word. A letter
// such as 链 takes two columns.
pub fn wrap(text: Str, width: Int) -> List<Text> {
  require width > 0

  var lines = List<Text>()
  for word in text.words() {
    if lines.last() is some(line) and display_width(line) + 1 + display_width(word) <= width {
      lines[lines.size - 1].add(" {word}")
      continue
    }

    var piece = "", used = 0
    for letter in unicode.graphemes(word) {
      if used > 0 and used + display_width(letter) > width {
        lines.push(replace(edit piece, ""))
        used = 0
      }

      piece.add(letter)
      used += display_width(letter)
    }

    lines.push(piece)
  }

  lines
}
