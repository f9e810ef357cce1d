// The figure for the step at the cursor, with what that step did and what's wrong after it.
import icons { Icon }
import ./drawing { Drawing }
import ./filmstrip { Filmstrip }
import ./pad
import ./picture { draw }
import ./report { Finding, describe_change, findings }
import ./story { Snapshot }
import ./trail { Trail, broken_trail, trail_of }

pub view Stage() {
  var shows_before = true
  live snapshot = pad.diagram.story.snapshots[pad.step]

  <section class="stage" aria-label="Preview">
    <header>
      <hgroup>
        <p class="position">
          if @snapshot.step is some(step) {
            "Step {pad.step} of {pad.step_count} · line {step.line}"
          } else {
            "Before the first step"
          }
        </p>
        <h2>{@snapshot.step?.code else "Start"}</h2>
      </hgroup>
      <div class="segmented" role="group" aria-label="Figures to show">
        <button aria-pressed={@shows_before} on.click={@shows_before = true}>
          "Before and after"
        </button>
        <button aria-pressed={not @shows_before} on.click={@shows_before = false}>
          "After only"
        </button>
      </div>
      <StepButtons/>
    </header>
    if pad.is_empty {
      <Empty/>
    } else {
      <Figures shows_before={@shows_before and pad.step_count > 0}/>
    }
    <ul class="findings" aria-live="polite">
      <li>{describe_change(@snapshot)}</li>
      for i, finding in findings(pad.diagram.story.sketch, @snapshot) key i {
        <FindingRow finding={finding}/>
      }
    </ul>
    if pad.step_count > 0 { <Filmstrip/> }
  </section>
}

view StepButtons() {
  <div class="row">
    <button
      class="icon"
      aria-label="Previous step"
      disabled={pad.step == 0}
      on.click={pad.go_to_step(pad.step - 1)}
    >
      <Icon name={icons.chevron_left}/>
    </button>
    <button
      class="icon"
      aria-label="Next step"
      disabled={pad.step == pad.step_count}
      on.click={pad.go_to_step(pad.step + 1)}
    >
      <Icon name={icons.chevron_right}/>
    </button>
  </div>
}

// The place for the earlier figure is kept at the start too, or the boxes would jump at step 1.
view Figures(shows_before: Bool) {
  live before = pad.diagram.story.snapshots[max(pad.step - 1, 0)]
  live after = pad.diagram.story.snapshots[pad.step]
  live frame = pad.diagram.frame

  <div class="figures" class.stacked={@frame.width > 3 * @frame.height}>
    if shows_before and pad.step > 0 {
      <figure id="before">
        <figcaption>"Before"</figcaption>
        <Drawing
          frame={@frame}
          parts={draw(pad.diagram.figure(@before).at_rest(), trail: trail_at(@before))}
          label="Before the step"
        />
      </figure>
    } else if shows_before {
      <p class="hint">"Put the cursor on an update to see it before and after."</p>
    }
    <figure id="after">
      <figcaption>
        if pad.step > 0 { "After" } else { "Start" }
      </figcaption>
      <Drawing
        frame={@frame}
        parts={draw(pad.diagram.figure(@after), trail: trail_at(@after))}
        label="At the cursor"
      />
    </figure>
  </div>
}

fn trail_at(snapshot: Snapshot) -> Trail? {
  sketch = pad.diagram.story.sketch
  if pad.traced is some(check) {
    trail_of(sketch, snapshot, check)
  } else {
    broken_trail(sketch, snapshot)
  }
}

view Empty() {
  <div class="empty">
    <p>"There's nothing to draw yet. Declare a struct, a record and a root:"</p>
    <pre>"struct node \{ next }\nnode a\nroot first = a"</pre>
  </div>
}

view FindingRow(finding: Finding) {
  <li class="is-{finding.trouble.name}">
    match finding.trouble {
      :crash => <Icon name={icons.bomb}/>
      :broken => <Icon name={icons.circle_x}/>
      :lost => <Icon name={icons.ghost}/>
      :dangling => <Icon name={icons.unlink}/>
    }
    <span>{finding.text}</span>
  </li>
}
