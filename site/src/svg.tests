import ./grid { Point }

test "a layer's shapes are written with their places, colors and text" {
  outline = Outline { path: "M0 0H9", stroke: :red, width: 2.0, is_dashed: true }
  label = Label { at: Point { x: 3, y: 40 }, text: "a->b", align: :end, is_bold: true }
  part = Part { role: :box, title: "a", outlines: [outline], labels: [label] }
  layer = Layer { offset: Point { x: 5, y: 60 }, parts: [part] }
  written = to_svg(Strip { width: 70, height: 800, layers: [layer] }).words().list().join(" ")
  for piece in [
    `width="70" height="800" viewBox="0 0 70 800"`,
    `<g transform="translate(5 60)"><g><title>a</title>`,
    `d="M0 0H9" fill="none" stroke="#cf2138" stroke-width="2.00" stroke-dasharray="5 4"/>`,
    `<text x="3" y="45" fill="#27303f" font-size="14" font-weight="700" text-anchor="end">a-&gt;b<`,
  ] {
    expect written.contains(piece)
  }
}
