import extra/panes { Pane, Panes }
import widgets/shortcuts { Command }
import widgets/toasts
import widgets/tooltips
import ./checklist { Checklist }
import ./editor { Editor }
import ./pad
import ./stage { Stage }
import ./toolbar { Toolbar }

const layout = [
  Pane { label: "Sketch", size: 470, least: 300 },
  Pane { label: "Preview", least: 360 },
]

type Shortcut = previous | next

const commands = [
  Command { id: Shortcut.previous, label: "Previous step", keys: "left" },
  Command { id: Shortcut.next, label: "Next step", keys: "right" },
]

fn run(shortcut: Shortcut) {
  match shortcut {
    :previous => pad.go_to_step(pad.step - 1)
    :next => pad.go_to_step(pad.step + 1)
  }
}

view Page() {
  var listener = shortcuts.Listener()

  <div
    class="app"
    on.keydown={if @listener.press(event, commands) is some(shortcut) { run(shortcut) }}
  >
    <Toolbar/>
    <main>
      <Panes panes={layout}>
        view pane(index) {
          if index == 0 { <div class="writing"><Editor/><Checklist/></div> } else { <Stage/> }
        }
      </Panes>
    </main>
    <toasts.ToastList/>
    <tooltips.Tooltips/>
  </div>
}
