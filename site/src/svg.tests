import ./grid { Point }
import ./helpers { Move, diagram_of, sketch_of }
import ./model { damaging, marks_by_hand, marks_in }

test "a layer's shapes are written with their places, colors and text" {
  outline = Outline { path: "M0 0H9", stroke: :red, width: 2.0, is_dashed: true }
  label = Label { at: Point { x: 3, y: 40 }, text: "a->b", align: :end, is_bold: true }
  part = Part { role: :box, title: "a", outlines: [outline], labels: [label] }
  layer = Layer { offset: Point { x: 5, y: 60 }, parts: [part] }
  written =
    to_svg(Strip { width: 70, height: 800, heading: layer, panels: [] }).words().list().join(" ")
  for piece in [
    `width="70" height="800" viewBox="0 0 70 800"`,
    `<g transform="translate(5 60)"><g><title>a</title>`,
    `d="M0 0H9" fill="none" stroke="#cf2138" stroke-width="2.00" stroke-dasharray="5 4"/>`,
    `<text x="3" y="45" fill="#27303f" font-size="14" font-weight="700" text-anchor="end">a-&gt;b<`,
  ] {
    expect written.contains(piece)
  }
}

fn words_in(svg: Str) -> List<Text> {
  pieces = svg.split_text("</text>")
  pieces[..pieces.size - 1].map(piece => Text(piece.cut_last('>').1 else ""))
}

test "every mark is in the SVG, at its own box and step" (moves: List<Move>) {
  for steps in [moves, damaging + moves] {
    file = to_svg(Strip(diagram_of(sketch_of(steps)), 3))

    // Each of these is a card, from its heading on, and then the layer of the figure that's on it.
    panels = file.split_text("<title>St")[1..]
    figures = panels.map(panel => Text(panel.split_text("<g transform=")[1]))
    expect figures.map(figure => marks_in(words_in(figure))) == marks_by_hand(steps)
  }
}
