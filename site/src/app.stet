import icons { Icon }
import extra/panes { Pane, Panes }
import widgets/shortcuts { Command }
import widgets/toasts
import widgets/tooltips
import ./checklist { Checklist }
import ./editor { Editor }
import ./exporting { ExportDialog }
import ./pad
import ./stage { Stage }

const layout = [
  Pane { label: "Sketch", size: 470, least: 300 },
  Pane { label: "Preview", least: 360 },
]

type Shortcut = previous | next

const commands = [
  Command { id: Shortcut.previous, label: "Previous step", keys: "left" },
  Command { id: Shortcut.next, label: "Next step", keys: "right" },
]

fn run(shortcut: Shortcut) {
  match shortcut {
    :previous => pad.go_to_step(pad.step - 1)
    :next => pad.go_to_step(pad.step + 1)
  }
}

view Page() {
  var is_exporting = false
  var listener = shortcuts.Listener()

  <div
    class="app"
    on.keydown={if @listener.press(event, commands) is some(shortcut) { run(shortcut) }}
  >
    <header class="bar">
      <h1><Icon name={icons.waypoints}/>"Pointer Sketchpad"</h1>
      <button class="primary" disabled={pad.is_empty} on.click={@is_exporting = true}>
        <Icon name={icons.download}/>"Export"
      </button>
    </header>
    <main>
      <Panes panes={layout}>
        view pane(index) {
          if index == 0 { <div class="writing"><Editor/><Checklist/></div> } else { <Stage/> }
        }
      </Panes>
    </main>
    if @is_exporting { <ExportDialog on.close={@is_exporting = false}/> }
    <toasts.ToastList/>
    <tooltips.Tooltips/>
  </div>
}
