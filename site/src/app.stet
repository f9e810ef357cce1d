import ./drawing { Drawing }
import ./examples { Example }
import ./figure { Diagram }
import ./picture { draw }
import ./sketch { read_sketch }
import ./story { tell }

live diagram = Diagram(tell(read_sketch(Example.insert.text)))

view Page() {
  <main class="flow">
    <Drawing
      frame={@diagram.frame}
      parts={draw(@diagram.figure(@diagram.story.snapshots[2]))}
      label="Step 2"
    />
  </main>
}
