// A small picture of every step, to choose one by.
import ./drawing { Drawing }
import ./pad
import ./picture { draw }
import ./signs { Sign }
import ./step_words { describe_portion }

// Only the steps this near to the cursor are drawn, which keeps typing quick in a long sketch.
const reach = 12

pub view Filmstrip() {
  task keep_in_view {
    restart on pad.step

    Window.scroll_into_view("frame-{pad.step}")
  }

  <nav aria-label="Steps" class.has-calls={pad.has_calls}>
    for index in 0..=pad.step_count { <Frame index={index}/> }
  </nav>
}

view Frame(index: Int) {
  live snapshot = pad.diagram.story.snapshots[index]
  live is_near = (index - pad.step).abs() <= reach
  live code = @snapshot.step?.code else "Start"
  live portion = describe_portion(@snapshot.portion)

  <button
    id="frame-{index}"
    class="plain frame-{@snapshot.mark().name}"
    aria-label={if index == 0 { "Start" } else { "Step {index}: {@code} {@portion}".trim() }}
    aria-current={if index == pad.step { "step" }}
    tabindex={if index == pad.step { 0 } else { -1 }}
    on.click={pad.go_to_step(index)}
  >
    <span class="picture" aria-hidden="true">
      if @is_near {
        <Drawing frame={pad.diagram.frame} parts={draw(pad.diagram.figure(@snapshot))} label=""/>
      }
    </span>
    <span class="caption"><Sign mark={@snapshot.mark()}/><span>{@code}</span></span>
    if not @portion.is_empty() { <span class="portion">{@portion}</span> }
  </button>
}
