// The figure for the step at the cursor, with what that step did and what's wrong after it.
import icons { Icon }
import ./figures { Figures }
import ./filmstrip { Filmstrip }
import ./findings { Finding, findings_under }
import ./pad
import ./step_words { describe_change, describe_portion }

pub view Stage() {
  var shows_before = true
  live snapshot = pad.diagram.story.snapshots[pad.step]
  live found =
    findings_under(pad.diagram.story.sketch, @snapshot, pad.diagram.figure(@snapshot), :picture)

  <section class="stage" aria-label="Preview">
    <header>
      <hgroup>
        <p class="position">
          if @snapshot.instruction is some(instruction) {
            "Step {pad.step} of {pad.step_count} · line {instruction.line}"
          } else {
            "Before the first step"
          }
        </p>
        <h2>{@snapshot.instruction?.code else "Start"}</h2>
        if pad.has_calls {
          <p class="portion">{describe_portion(@snapshot.portion)}</p>
        }
      </hgroup>
      <div class="segmented" role="group" aria-label="Figures to show">
        <button aria-pressed={@shows_before} on.click={@shows_before = true}>
          "Before and after"
        </button>
        <button aria-pressed={not @shows_before} on.click={@shows_before = false}>
          "After only"
        </button>
      </div>
      <StepButtons/>
    </header>
    if pad.is_empty {
      <Empty/>
    } else {
      <Figures shows_before={@shows_before and pad.step_count > 0}/>
    }
    <ul class="findings" aria-live="polite">
      <li>{describe_change(@snapshot)}</li>
      for i, finding in @found key i { <FindingRow finding={finding}/> }
    </ul>
    if pad.step_count > 0 { <Filmstrip/> }
  </section>
}

view StepButtons() {
  <div class="row">
    <button
      class="icon"
      aria-label="Previous step"
      disabled={pad.step == 0}
      on.click={pad.go_to_step(pad.step - 1)}
    >
      <Icon name={icons.chevron_left}/>
    </button>
    <button
      class="icon"
      aria-label="Next step"
      disabled={pad.step == pad.step_count}
      on.click={pad.go_to_step(pad.step + 1)}
    >
      <Icon name={icons.chevron_right}/>
    </button>
  </div>
}

view Empty() {
  <div class="empty">
    <p>"There's nothing to draw yet. Declare a struct, a record and a root:"</p>
    <pre>"struct node \{ next }\nnode a\nroot first = a"</pre>
  </div>
}

view FindingRow(finding: Finding) {
  <li class="is-{finding.trouble.name}">
    match finding.trouble {
      :crash => <Icon name={icons.bomb}/>
      :broken => <Icon name={icons.circle_x}/>
      :lost => <Icon name={icons.ghost}/>
      :dangling => <Icon name={icons.unlink}/>
      :tangled => <Icon name={icons.shuffle}/>
    }
    <span>{finding.text}</span>
  </li>
}
