// The sketch's text, with a mark beside each line.
import browser
import icons { Icon }
import extra/code_view
import ./margin { Note, notes }
import ./pad
import ./signs { Sign }

const line_height = 20

pub view Editor() {
  live underlines =
    pad.diagram.story.sketch.mistakes.map(mistake => underline(pad.text, mistake.line))

  <div class="editor" on.mount={follow_caret()}>
    <div class="sheet">
      <div id="cursor-line" class="cursor-line" style.top="{top_of(pad.line)}px"></div>
      <ol class="margin" aria-label="Marks">
        for note in notes(pad.diagram.story) { <MarginNote note={note}/> }
      </ol>
      <pad.TextField
        id="source"
        aria-label="Sketch"
        marks={@underlines}
        on.focus={catch_up()}
        on.input={read_caret()}
      />
    </div>
  </div>
}

view MarginNote(note: Note) {
  <li style.top="{top_of(note.line)}px">
    <button
      class="plain"
      tabindex="-1"
      aria-label="Line {note.line}: {note.text}"
      data-tip={note.text}
      on.click={pad.go_to_line(note.line)}
    >
      <Sign mark={note.mark}/>
      if note.has_lost { <Icon class="is-lost" name={icons.ghost}/> }
      if note.has_dangling { <Icon class="is-dangling" name={icons.unlink}/> }
    </button>
  </li>
}

fn top_of(line: Int) -> Int { (max(line, 1) - 1) * line_height }

fn underline(text: Str, line: Int) -> code_view.Mark {
  code_view.Mark { line, start: 0, end: text.lines()[line - 1].size }
}

fn follow_caret() { document.on_selectionchange(_ => read_caret()) }

fn field() -> HTMLTextAreaElement { document.element("textarea#source") }

fn read_caret() {
  if field().matches(":focus") { pad.put_cursor(caret_line()) }
}

fn caret_line() -> Int {
  source = field()
  caret = if source.selection_direction == :backward {
    source.selection_start
  } else {
    source.selection_end
  }

  String.slice(source.value, 0, caret).count("\n") + 1
}

// The buttons move the cursor without touching the field, since that would raise a phone's
// keyboard. So the field's own caret goes there when it next has the focus.
fn catch_up() {
  if caret_line() == pad.line { return }
  lines = pad.text.lines()
  caret = lines[..min(pad.line, lines.size)].join("\n").utf16_size()
  field().set_selection_range(caret, caret)
}
