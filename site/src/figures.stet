// The large figures, before and after the step at the cursor.
import extra/zoomable { Zoomable }
import ./drawing { Drawing }
import ./handles { Handle }
import ./pad
import ./picture { draw }
import ./story { Snapshot }
import ./tangles { describe_tangles }
import ./trail { Trail, broken_trail, trail_of }

// The two figures are zoomed together, so that they can still be compared.
var zoom = zoomable.Zoom.new()

// The place for the earlier figure is kept at the start too, or the boxes would jump at step 1.
pub view Figures(shows_before: Bool) {
  live is_wide = 2 * pad.diagram.frame.width > 5 * pad.diagram.frame.height
  live snapshots = pad.diagram.story.snapshots

  task show_all_of_a_new_sketch {
    restart on pad.id

    @zoom = zoomable.Zoom.new()
  }

  <div class="figures" class.stacked={@is_wide}>
    if shows_before and pad.step > 0 {
      <Before snapshot={@snapshots[pad.step - 1]}/>
    } else if shows_before {
      <p class="hint">"Put the cursor on an update to see it before and after."</p>
    }
    <After snapshot={@snapshots[pad.step]}/>
  </div>
}

view Before(snapshot: Snapshot) {
  live figure = pad.diagram.figure(snapshot).at_rest()
  live parts = draw(@figure, trail: trail_at(snapshot))

  <figure id="before">
    <figcaption>"Before"</figcaption>
    <Lens label="Before">
      <Drawing frame={pad.diagram.frame} parts={@parts} label="The records before this step"/>
    </Lens>
    if describe_tangles(@figure, :picture) is some(text) { <p class="tangles">{text}</p> }
  </figure>
}

view After(snapshot: Snapshot) {
  live figure = pad.diagram.figure(snapshot)
  live parts = draw(@figure, trail: trail_at(snapshot))

  <figure id="after">
    <figcaption>
      if snapshot.instruction is none { "Start" } else { "After" }
    </figcaption>
    <Lens label="After">
      <Drawing frame={pad.diagram.frame} parts={@parts} label="The records at the cursor">
        for box in @figure.boxes key box.id { <Handle box={box}/> }
      </Drawing>
    </Lens>
  </figure>
}

// While it isn't zoomed in, a swipe goes to the next step or the previous one.
view Lens(label: Str, children: view()) {
  <Zoomable
    label={label}
    fills={true}
    zoom={edit @zoom}
    index={pad.step}
    count={pad.step_count + 1}
    on.swipe={pad.go_to_step(value)}
  >
    children()
  </Zoomable>
}

fn trail_at(snapshot: Snapshot) -> Trail? {
  sketch = pad.diagram.story.sketch
  if pad.traced is some(check) {
    trail_of(sketch, snapshot, check)
  } else {
    broken_trail(sketch, snapshot)
  }
}
