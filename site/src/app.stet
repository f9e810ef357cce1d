import extra/panes { Pane, Panes }
import widgets/shortcuts { Command }
import widgets/toasts
import widgets/tooltips
import ./checklist { Checklist }
import ./editor { Editor }
import ./pad
import ./stage { Stage }
import ./toolbar { Toolbar }

const narrow = "(max-width: 839px)"

const layout = [
  Pane { label: "Sketch", size: 470, least: 300 },
  Pane { label: "Preview", least: 360 },
]

type Shortcut = previous | next

const commands = [
  Command { id: Shortcut.previous, label: "Previous step", keys: "left" },
  Command { id: Shortcut.next, label: "Next step", keys: "right" },
]

fn run(shortcut: Shortcut) {
  match shortcut {
    :previous => pad.go_to_step(pad.step - 1)
    :next => pad.go_to_step(pad.step + 1)
  }
}

view Page() {
  var listener = shortcuts.Listener()

  <div
    class="app"
    on.keydown={if @listener.press(event, commands) is some(shortcut) { run(shortcut) }}
  >
    <Toolbar/>
    <Workspace/>
    <toasts.ToastList/>
    <tooltips.Tooltips/>
  </div>
}

// On a phone the figure goes above the text, where the keyboard won't cover it.
view Workspace() {
  var is_narrow = Window.matches_media(narrow)

  task follow_width {
    loop {
      await Window.wait_for(["resize"])
      @is_narrow = Window.matches_media(narrow)
    }
  }

  <main class.stacked={@is_narrow}>
    if @is_narrow {
      <Stage/>
      <Writing/>
    } else {
      <Panes panes={layout}>
        view pane(index) {
          if index == 0 { <Writing/> } else { <Stage/> }
        }
      </Panes>
    }
  </main>
}

view Writing() {
  <div class="writing"><Editor/><Checklist/></div>
}
