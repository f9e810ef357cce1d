// A `place` line pins boxes to spots on the grid. Dragging a box writes one, so that the layout is
// part of the text and travels with it.
import scan { Scanner }
import ./comments { SourceLine, find_unclosed, source_lines, span_at, split_comment, with_code }
import ./grid { Point }
import ./parse { parse_line }
import ./syntax { Pin, Unreadable }
import ./words { eat_word, parse_name, refuse }

// Routing arrows takes time in proportion to the diagram's area.
pub const furthest_pin = 150

pub fn parse_pin(edit input: Scanner) -> Pin fails Unreadable {
  var name = parse_name(edit input, "a record or a pointer")
  if input.eat("#") { name.add("#{eat_word(edit input)}") }
  x = parse_coordinate(edit input)
  Pin { name, corner: Point { x, y: parse_coordinate(edit input) } }
}

fn parse_coordinate(edit input: Scanner) -> Int {
  var ahead = input
  sign = if ahead.eat_token("-") { -1 } else { 1 }
  number = eat_word(edit ahead).to_int() else furthest_pin + 1
  if number > furthest_pin {
    refuse(input, "a number from -{furthest_pin} to {furthest_pin}")
  }

  input = ahead
  sign * number
}

// Puts the pin in the last `place` line, which has the last word, or else adds such a line. That
// goes at the end, where it changes no other line's number, unless the end is in a comment.
pub fn with_pin(text: Str, pin: Pin) -> Text {
  var lines = text.split('\n').list().map(line => Text(line))
  sources = source_lines(text)
  unclosed = find_unclosed(sources)
  for index, source in reverse sources[..unclosed else sources.size] {
    (code, _) = split_comment(source)
    :pins(pins) = (parse_line(code) catch _ { continue }) else continue
    lines[index] = with_code(
      SourceLine { ..source, text: lines[index] },
      place_line(pins.filter(other => other.name != pin.name) + [pin]),
    )
    return lines.join("\n")
  }

  if unclosed is some(index) {
    lines.insert(span_at(sources, index).first, place_line([pin]))
    return lines.join("\n")
  }

  gap = if text.ends_with("\n") { "\n" } else { "\n\n" }
  "{text}{gap}{place_line([pin])}\n"
}

fn place_line(pins: [Pin]) -> Text {
  "place " + pins.map(pin => "{pin.name} {pin.corner.x} {pin.corner.y}").join(", ")
}
