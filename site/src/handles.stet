// Lets a box be dragged. An outline shows where it will land, and nothing moves until it's dropped.
import browser
import ./caret { rewrite }
import ./figure { FigureBox }
import ./grid { Point, Rect }
import ./layout { landing }
import ./pad
import ./pins { furthest_pin, with_pin }
import ./shapes { to_pixels }
import ./syntax { Pin }

pub view Handle(box: FigureBox) {
  // The press that began the drag, which also has the handle's size on the screen.
  var press: PointerEvent? = none
  var offset = Point { x: 0, y: 0 }

  live area = to_pixels(box.rect)
  live target: Rect? = if @press is none { none } else { find_target(box, @offset) }

  task cancel_on_escape {
    run while @press is not none

    await Window.wait_for_key("Escape")
    @press = none
  }

  fn grab(event: PointerEvent) {
    if event.button != 0 { return }
    event.stop_propagation()
    @press = event
    @offset = Point { x: 0, y: 0 }
  }

  fn drag(event: PointerEvent) {
    start = @press else return
    @offset = Point {
      x: in_units(event.client_x - start.client_x, start.width, box.rect.width),
      y: in_units(event.client_y - start.client_y, start.height, box.rect.height),
    }
  }

  fn drop() {
    spot = copy @target
    @press = none
    if spot is some(rect) { pin(box.cell.name, rect.corner()) }
  }

  <rect
    class="handle"
    data-box={box.cell.name}
    x={@area.x}
    y={@area.y}
    width={@area.width}
    height={@area.height}
    on.pointerdown={grab(event)}
    on.pointermove={drag(event)}
    on.pointerup={drop()}
    on.pointercancel={@press = none}
  />
  if @target is some(rect) {
    spot = to_pixels(rect)
    <rect class="landing" x={spot.x} y={spot.y} width={spot.width} height={spot.height} rx="6"/>
  }
}

// Boxes move by an even number of units, which keeps their rows in line.
fn in_units(pixels: F64, box_pixels: F64, box_units: Int) -> Int {
  2 * (pixels / box_pixels * F64(box_units) / 2.0).round()
    .to_int_clamped(-furthest_pin, furthest_pin)
}

// It's none if the box would stay where it is, or be too far out for a `place` line.
fn find_target(box: FigureBox, offset: Point) -> Rect? {
  rect = landing(pad.diagram.floor, box.id, offset)
  if rect == box.rect or max(rect.x.abs(), rect.y.abs()) > furthest_pin { none } else { rect }
}

fn pin(name: Str, corner: Point) {
  cursor = copy pad.cursor
  rewrite(with_pin(pad.text, Pin { name, corner }), cursor.line)

  // The person is working in the figure, where the arrow keys should go on stepping.
  document.element("textarea#source").blur()
  pad.go_to(cursor)
}
