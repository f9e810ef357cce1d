// The sketch's text, with a mark beside each line.
import icons { Icon }
import extra/code_view
import ./caret { catch_up, follow_caret, read_caret }
import ./margin { Note, notes }
import ./pad
import ./signs { Sign }
import ./sketch { Mistake }

const line_height = 20

pub view Editor() {
  live underlines = underline(pad.text, pad.diagram.story.sketch.mistakes)

  task keep_cursor_in_view {
    restart on pad.line, pad.id

    Window.scroll_into_view("cursor-line")
  }

  <div class="editor" on.mount={follow_caret()}>
    <div class="sheet">
      <div id="cursor-line" class="cursor-line" style.top="{top_of(pad.line)}px"></div>
      <ol class="margin" aria-label="Marks">
        for note in notes(pad.diagram.story) { <MarginNote note={note}/> }
      </ol>
      <pad.TextField
        id="source"
        aria-label="Sketch"
        marks={@underlines}
        on.focus={catch_up()}
        on.input={read_caret()}
      />
    </div>
  </div>
}

view MarginNote(note: Note) {
  <li style.top="{top_of(note.line)}px">
    <button
      class="plain"
      tabindex="-1"
      aria-label="Line {note.line}: {note.text}"
      data-tip={note.text}
      on.click={pad.go_to_line(note.line)}
    >
      <Sign mark={note.mark}/>
      if note.has_lost { <Icon class="is-lost" name={icons.ghost}/> }
      if note.has_dangling { <Icon class="is-dangling" name={icons.unlink}/> }
    </button>
  </li>
}

fn top_of(line: Int) -> Int { (max(line, 1) - 1) * line_height }

fn underline(text: Str, mistakes: [Mistake]) -> List<code_view.Mark> {
  lines = text.lines()
  mistakes.map(mistake => code_view.Mark {
    line: mistake.line,
    start: 0,
    end: lines[mistake.line - 1].size,
  })
}
