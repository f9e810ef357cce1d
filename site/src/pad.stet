// The sketch that's open, and where in it the person is looking.
import extra/code_view
import ./examples { Example }
import ./figure { Diagram }
import ./sketch { read_sketch }
import ./story { tell }

pub var text: Text = Example.insert.text
pub var line = opening_line(Example.insert.text)

pub live diagram = Diagram(tell(read_sketch(@text)))
pub live is_empty = @diagram.floor.boxes.is_empty()
pub live step_count = @diagram.story.snapshots.size - 1

// The number of the step that's shown, or 0 for the start.
pub live step = @diagram.story.index_at(@line)

// The expectation whose reader is shown. It's known by its text, which outlasts edits to other
// lines.
var traced_text: Text? = none
pub live traced = @diagram.story.sketch.checks.find_where(check => check.text == @traced_text)

pub fn trace(check_text: Text?) { @traced_text = check_text }

// A sketch opens at the first thing that goes wrong.
fn opening_line(source: Str) -> Int {
  story = tell(read_sketch(source))
  story.line_of(story.first_trouble() else 0)
}

pub fn put_cursor(number: Int) { @line = number }

// This is for moves that aren't made in the editor, which then has to scroll.
pub fn go_to_line(number: Int) {
  @line = number
  Window.scroll_into_view("cursor-line")
}

pub fn go_to_step(index: Int) {
  if 0 <= index <= @step_count { go_to_line(@diagram.story.line_of(index)) }
}

// The field is here because only this file can change `text`. Of the languages that it can color,
// Rust is the nearest that doesn't take `new` for a keyword.
pub view TextField(marks: [code_view.Mark], ...textarea) {
  <code_view.CodeField language="rust" marks={marks} value={edit @text} .../>
}
