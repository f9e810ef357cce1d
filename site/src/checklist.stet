// How the story went as a whole, and how each expectation fares from step to step.
import icons { Icon }
import ./advice { advise }
import ./caret { rewrite }
import ./pad
import ./signs { Sign }
import ./sketch { Check }
import ./story { Mark }
import ./summary { summarize }
import ./verdict { Verdict, starts_at_goal }

pub view Checklist() {
  live advice = advise(pad.diagram.story, pad.text)
  live summary = summarize(pad.diagram.story, current_line: pad.line)

  <section class="checklist" aria-label="Expectations">
    <div class="summary summary-{@summary.mark.name}">
      <Sign mark={@summary.mark}/>
      <p role="status"><WholeArrows text={@summary.text}/></p>
      if @summary.cursor is some(cursor) and not pad.is_at(cursor) {
        <button class="small" on.click={pad.go_to(cursor)}>"Show"</button>
      }
    </div>
    if @advice is some(advice) {
      <div class="summary advice">
        <Icon name={icons.lightbulb}/>
        <p>{advice.describe()}</p>
        <button
          class="small"
          on.click={rewrite(advice.apply_to(pad.text), advice.new_line(pad.text))}
        >
          "Move it"
        </button>
      </div>
    }
    <ul>
      for index, check in pad.diagram.story.sketch.checks key index {
        <CheckRow check={check} index={index}/>
      }
    </ul>
  </section>
}

// A browser would wrap a row after the hyphen of an arrow.
view WholeArrows(text: Str) {
  for index, piece in text.split_text("->") key index {
    if index > 0 { <span class="arrow">"->"</span> }
    {piece}
  }
}

view CheckRow(check: Check, index: Int) {
  live marks = pad.diagram.story.snapshots.map(snapshot => mark_of(snapshot.verdicts[index]))
  live is_traced = pad.traced == index
  live is_already_there = @marks[pad.step] == :holds
    and starts_at_goal(pad.diagram.story.snapshots[pad.step].memory, check.expectation.rule)

  <li>
    <Sign mark={@marks[pad.step]}/>
    <span class="rule">{check.text}</span>
    if @is_already_there { <span class="badge warning">"already there"</span> }
    <span class="pips" aria-hidden="true">
      for step, mark in @marks key step {
        <i class="pip-{mark.name}" class.current={step == pad.step}></i>
      }
    </span>
    <span class="trace">
      if check.expectation.rule.reader() is not none {
        <button
          class="ghost icon small"
          aria-label="Trace {check.text}"
          aria-pressed={@is_traced}
          data-tip="Show the reader's way"
          on.click={pad.trace(if @is_traced { none } else { check.text })}
        >
          <Icon name={icons.footprints}/>
        </button>
      }
    </span>
  </li>
}

table mark_of(verdict: Verdict) -> Mark {
  :holds     => :holds
  :idle      => :unchecked
  :broken(_) => :broken
}
