// Keeps the browser's text field and the pad's cursor in step, and edits the field.
import browser
import ./pad

fn field() -> HTMLTextAreaElement { document.element("textarea#source") }

pub fn follow_caret() { document.on_selectionchange(_ => read_caret()) }

pub fn read_caret() {
  if field().matches(":focus") { pad.go_to_line(caret_line()) }
}

fn caret_line() -> Int {
  source = field()
  is_backward = source.selection_direction == :backward
  caret = if is_backward { source.selection_start } else { source.selection_end }
  String.slice(source.value, 0, caret).count("\n") + 1
}

// The buttons move the cursor without touching the field, since that would raise a phone's
// keyboard. So the field's own caret goes there when it next has the focus. On a call, that shows
// its last step, as it does when the caret gets there any other way.
pub fn catch_up() {
  if caret_line() != pad.line { put_caret(pad.line) }
  read_caret()
}

fn put_caret(line: Int) {
  lines = field().value.split('\n').list()
  caret = lines[..min(line, lines.size)].join("\n").utf16_size()
  field().set_selection_range(caret, caret)
}

// Changes the sketch as typing would, so that the field's own Undo takes the change back, and then
// leaves the cursor on `line`.
pub fn rewrite(text: Str, line: Int) {
  before = copy pad.text
  start = before.common_prefix(text)
  end = before[start.size..].common_suffix(text[start.size..])
  field().focus(prevent_scroll: true)
  field().set_selection_range(start.utf16_size(), before.utf16_size() - end.utf16_size())
  _ = document.exec_command(:insert_text, text[start.size..text.size - end.size])
  put_caret(line)

  // This covers a browser that ignored the command.
  pad.set_text(text)
  pad.go_to_line(line)
}
