// The bar along the top: opening, help, sharing and exporting.
import browser
import icons { Icon }
import router
import widgets/menus
import widgets/toasts
import ./copying { copy_text }
import ./examples { Example }
import ./exporting { ExportDialog }
import ./help { Help }
import ./link { fragment_for, is_sketch_link, sketch_in }
import ./pad

pub view Toolbar() {
  var is_exporting = false
  var shows_help = false

  task open_link {
    restart on router.fragment()

    if not is_sketch_link(router.fragment()) { return }
    match sketch_in(router.fragment()) {
      // The editor shows a lone carriage return as a line break, so it has to be read as one.
      some(text) => pad.open_text(text.replace("\r\n", "\n").replace("\r", "\n"))
      none => toasts.show("That link has been damaged, so it couldn't be opened.", kind: :error)
    }

    // Otherwise a reload would open the link again, in place of what has been written since.
    router.replace("#")
  }

  <header class="bar">
    <h1><Icon name={icons.waypoints}/><span>"Pointer Sketchpad"</span></h1>
    <SketchMenu/>
    <button class="ghost" aria-label="Syntax" on.click={@shows_help = true}>
      <Icon name={icons.book_open}/><span class="wide-only">"Syntax"</span>
    </button>
    <button
      class="ghost"
      aria-label="Copy link"
      disabled={pad.is_empty}
      on.click={await copy_link()}
    >
      <Icon name={icons.link}/><span class="wide-only">"Copy link"</span>
    </button>
    <button
      class="primary"
      aria-label="Export"
      disabled={pad.is_empty}
      on.click={@is_exporting = true}
    >
      <Icon name={icons.download}/><span class="wide-only">"Export"</span>
    </button>
  </header>
  if @shows_help { <Help on.close={@shows_help = false}/> }
  if @is_exporting { <ExportDialog on.close={@is_exporting = false}/> }
}

view SketchMenu() {
  <menus.Menu class="ghost" aria-label="Open">
    view label() {
      <Icon name={icons.folder_open}/><span class="wide-only">"Open"</span>
    }
    <menus.MenuItem on.click={pad.open_text(Example.blank.text)}>
      {Example.blank.label}
    </menus.MenuItem>
    <div role="group" aria-label="Examples">
      <p class="group-name" aria-hidden="true">"Examples"</p>
      for example in Example.all if example != :blank {
        <menus.MenuItem on.click={pad.open_text(example.text)}>{example.label}</menus.MenuItem>
      }
    </div>
    if not pad.own_sketches.is_empty() {
      <div role="group" aria-label="Your sketches">
        <p class="group-name" aria-hidden="true">"Your sketches"</p>
        for sketch in pad.own_sketches {
          <menus.RadioItem checked={sketch.id == pad.id} on.click={pad.open(sketch)}>
            {sketch.title().first_chars(48)}
          </menus.RadioItem>
        }
      </div>
    }
    if pad.own_sketches.any(sketch => sketch.id == pad.id) {
      <hr/>
      <menus.MenuItem class="danger" on.click={delete()}>"Delete this sketch"</menus.MenuItem>
    }
  </menus.Menu>
}

action delete() {
  overlap if running

  deleted = pad.delete()
  if await toasts.show_with_button("Deleted “{deleted.title()}”.", "Undo") { pad.open(deleted) }
}

fn copy_link() {
  page_address = window.location.href.cut('#').0
  await copy_text("{page_address}#{fragment_for(pad.text)}", "a link to this sketch")
}
