import icons { Icon }
import extra/panes { Pane, Panes }
import widgets/tooltips
import ./checklist { Checklist }
import ./editor { Editor }
import ./stage { Stage }

const layout = [
  Pane { label: "Sketch", size: 470, least: 300 },
  Pane { label: "Preview", least: 360 },
]

view Page() {
  <div class="app">
    <header class="bar">
      <h1><Icon name={icons.waypoints}/>"Pointer Sketchpad"</h1>
    </header>
    <main>
      <Panes panes={layout}>
        view pane(index) {
          if index == 0 { <div class="writing"><Editor/><Checklist/></div> } else { <Stage/> }
        }
      </Panes>
    </main>
    <tooltips.Tooltips/>
  </div>
}
