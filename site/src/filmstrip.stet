// A small picture of every step, to choose one by.
import ./drawing { Drawing }
import ./pad
import ./picture { draw }
import ./signs { Sign }
import ./step_words { describe_portion }

// Only the steps this near to the cursor are drawn, which keeps typing quick in a long sketch.
const reach = 12

pub view Filmstrip() {
  task keep_in_view {
    restart on pad.step

    Window.scroll_into_view("frame-{pad.step}")
  }

  <nav aria-label="Steps" class.has-calls={pad.has_calls}>
    for step in 0..=pad.step_count { <Frame step={step}/> }
  </nav>
}

view Frame(step: Int) {
  live snapshot = pad.diagram.story.snapshots[step]
  live is_near = (step - pad.step).abs() <= reach
  live code = @snapshot.instruction?.code else "Start"
  live portion = describe_portion(@snapshot.portion)

  <button
    id="frame-{step}"
    class="plain frame-{@snapshot.mark().name}"
    aria-label={if step == 0 { "Start" } else { "Step {step}: {@code} {@portion}".trim() }}
    aria-current={if step == pad.step { "step" }}
    tabindex={if step == pad.step { 0 } else { -1 }}
    on.click={pad.go_to_step(step)}
  >
    <span class="picture" aria-hidden="true">
      if @is_near {
        <Drawing frame={pad.diagram.frame} parts={draw(pad.diagram.figure(@snapshot))} label=""/>
      }
    </span>
    <span class="caption"><Sign mark={@snapshot.mark()}/><span>{@code}</span></span>
    if not @portion.is_empty() { <span class="portion">{@portion}</span> }
  </button>
}
