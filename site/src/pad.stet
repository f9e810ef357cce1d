// The sketch that's open, and where in it the person is looking.
import page
import storage
import extra/code_view
import ./examples { Example }
import ./figure { Diagram }
import ./shelf { Saved, Shelf }
import ./story { Cursor, story_of }

live shelf = storage.slot("shelf", Shelf {}, on.outside_change: follow_other_tab())
pub live own_sketches = @shelf.value.sketches.filter(sketch => sketch.is_own_work())

pub var id: Text = @shelf.value.sketches.first()?.id else page.uuid()
pub var text: Text = @shelf.value.find(@id)?.text else Example.insert.text
pub var cursor = opening_cursor(@text)
pub live line = @cursor.line

// A browser's Undo would replay a field's old edits on whatever text it has now. So whenever the
// text is replaced, the field is too.
var replacements = 0

pub live diagram = Diagram(story_of(@text))
pub live is_empty = @diagram.floor.boxes.is_empty()
pub live has_calls = @diagram.story.sketch.instructions.any(it => it.operation is :call(_))
pub live step_count = @diagram.story.snapshots.size - 1

// The number of the step that's shown, or 0 for the start.
pub live step = @diagram.story.step_of(@cursor)

// The expectation whose reader is shown. It's known by its text, which outlasts edits to other
// lines.
var traced_text: Text? = none
pub live traced = @diagram.story.sketch.checks.find_where(check => check.text == @traced_text)

pub fn trace(check_text: Text?) { @traced_text = check_text }

// A sketch opens at the first thing that goes wrong, or else at its first step.
fn opening_cursor(source: Str) -> Cursor {
  story = story_of(source)
  story.cursor_at(story.first_trouble() else min(1, story.snapshots.size - 1))
}

pub fn open(sketch: Saved) {
  opened = @shelf.change(it => it.open(sketch))
  @id = opened.id
  replace_text(opened.text)
  @traced_text = none
  go_to(opening_cursor(opened.text))
}

// The sketch that was open stays on the shelf.
pub fn open_text(source: Str) {
  same = @shelf.value.sketches.first_where(sketch => sketch.is_own_work() and sketch.text == source)
  open(same else Saved { id: page.uuid(), text: source })
}

// Deletes the sketch that's open, and returns it.
pub fn delete() -> Saved {
  deleted = Saved { id: @id, text: @text }
  @shelf.change(it => it.remove(deleted.id))
  if @own_sketches.first() is some(next) { open(copy next) } else { open_text(Example.blank.text) }
  deleted
}

// This is for an edit that has been made in the field too, so its history still fits.
pub fn set_text(source: Str) {
  @text = source
  save()
}

fn replace_text(source: Str) {
  if source == @text { return }
  @text = source
  @replacements += 1
}

fn save() {
  sketch = Saved { id: @id, text: @text }
  @shelf.change(it => it.put(sketch))
}

// Two tabs that have the same sketch open show the same text, so neither undoes the other's work.
fn follow_other_tab() {
  if @shelf.value.find(@id) is some(saved) { replace_text(copy saved.text) }
}

pub fn is_at(place: Cursor) -> Bool {
  place.line == @line and @diagram.story.step_of(place) == @step
}

pub fn go_to(place: Cursor) { @cursor = place }

pub fn go_to_line(number: Int) { go_to(Cursor { line: number }) }

pub fn go_to_step(number: Int) {
  if 0 <= number <= @step_count { go_to(@diagram.story.cursor_at(number)) }
}

// The field is here because only this file can change `text`. Of the languages that it can color,
// Rust is the nearest that doesn't take `new` for a keyword.
pub view TextField(marks: [code_view.Mark], ...textarea) {
  <code_view.CodeField
    key={@replacements}
    language="rust"
    marks={marks}
    value={edit @text}
    on.input={save()}
    ...
  />
}
