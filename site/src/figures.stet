// The large figures, before and after the step at the cursor.
import ./drawing { Drawing }
import ./handles { Handle }
import ./pad
import ./picture { draw }
import ./story { Snapshot }
import ./trail { Trail, broken_trail, trail_of }

// The place for the earlier figure is kept at the start too, or the boxes would jump at step 1.
pub view Figures(shows_before: Bool) {
  live snapshots = pad.diagram.story.snapshots

  <div class="figures" class.stacked={pad.diagram.frame.width > 3 * pad.diagram.frame.height}>
    if shows_before and pad.step > 0 {
      <Before snapshot={@snapshots[pad.step - 1]}/>
    } else if shows_before {
      <p class="hint">"Put the cursor on an update to see it before and after."</p>
    }
    <After snapshot={@snapshots[pad.step]}/>
  </div>
}

view Before(snapshot: Snapshot) {
  live parts = draw(pad.diagram.figure(snapshot).at_rest(), trail: trail_at(snapshot))

  <figure id="before">
    <figcaption>"Before"</figcaption>
    <Drawing frame={pad.diagram.frame} parts={@parts} label="The records before this step"/>
  </figure>
}

view After(snapshot: Snapshot) {
  live figure = pad.diagram.figure(snapshot)
  live parts = draw(@figure, trail: trail_at(snapshot))

  <figure id="after">
    <figcaption>
      if snapshot.step is none { "Start" } else { "After" }
    </figcaption>
    <Drawing frame={pad.diagram.frame} parts={@parts} label="The records at the cursor">
      for box in @figure.boxes key box.id { <Handle box={box}/> }
    </Drawing>
  </figure>
}

fn trail_at(snapshot: Snapshot) -> Trail? {
  sketch = pad.diagram.story.sketch
  if pad.traced is some(check) {
    trail_of(sketch, snapshot, check)
  } else {
    broken_trail(sketch, snapshot)
  }
}
