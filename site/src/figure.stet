// Decides what the figure of one snapshot shows. The picture and the plain text are both made from
// this.
import ./damage { is_dangling, is_lost }
import ./floor { Floor }
import ./grid { Point, Rect, bounds_of }
import ./layout { lay_out }
import ./memory { Cell, Memory, Slot }
import ./story { Snapshot, Story }
import ./wiring { Link, links_of, wire }

// A story, with the places and paths that all of its figures share. `frame` holds them all.
pub data Diagram { story: Story, floor: Floor, paths: Map<Link, List<Point>>, frame: Rect }

pub type Condition = sound | lost | freed

pub data FigureBox { id: Int, cell: Cell, rect: Rect, condition: Condition }
pub data Arrow { link: Link, path: List<Point>, is_dangling: Bool, has_moved: Bool }

// `written` has the pointers that stand out, and `ghost` is the arrow that the step replaced.
// The claims are on the type, so they also hold of a figure that's made from another.
pub type Figure {
  pub readonly boxes: List<FigureBox>,
  pub readonly arrows: List<Arrow>,
  pub readonly written: List<Slot>,
  pub readonly ghost: Arrow?,
}
  claim every id, box in @boxes {
    box.id == id and (box.condition == :freed) == box.cell.is_freed
  }
  // Every pointer to a record has an arrow, and there are no others. An arrow is marked exactly if
  // its record was freed.
  claim every id, box in @boxes {
    every index, field in box.cell.fields {
      if field.value is :to(target) {
        any arrow in @arrows {
          arrow.link == Link { slot: Slot { cell: id, field: index }, target }
        }
      }
    }
  }
  claim every arrow in @arrows {
    (slot, target) = (arrow.link.slot, arrow.link.target)
    0 <= slot.cell < @boxes.size
      and 0 <= slot.field < @boxes[slot.cell].cell.fields.size
      and @boxes[slot.cell].cell.fields[slot.field].value == :to(target)
      and 0 <= target < @boxes.size
      and arrow.is_dangling == @boxes[target].cell.is_freed
  }

// Whether a box's field points to a freed record.
pub spec fn Figure.dangles(self, box: FigureBox, field: Int) -> Bool {
  box.cell.fields.get(field)?.value is some(:to(target))
    and @boxes.get(target)?.cell.is_freed == true
}

// Whether the figure has a pointer, and it held something else before or wasn't there.
pub spec fn Figure.differs(self, before: Memory, slot: Slot) -> Bool {
  @boxes.get(slot.cell)?.cell.fields.get(slot.field) is some(field)
    and before.cells.get(slot.cell)?.fields.get(slot.field)?.value != some(field.value)
}

pub fn Diagram.new(take story: Story) -> Diagram {
  floor = lay_out(story)
  paths = wire(story, floor)
  turns = paths.values().flat_map(path => path.map(point => point.as_rect()))
  frame = bounds_of(floor.boxes.values().map(box => box.grown(1)) + turns).grown(1)
  Diagram { story, floor, paths, frame }
}

pub fn Diagram.figure(self, snapshot: Snapshot) -> Figure {
  spec memory = snapshot.memory

  // A box's place comes from the diagram alone, so it's the same for every snapshot.
  claim result.boxes.size == memory.cells.size
  claim every id, box in result.boxes {
    box.id == id and box.cell == memory.cells[id] and @floor.boxes.get(id) == box.rect
  }

  claim every id, box in result.boxes { (box.condition == :lost) == is_lost(memory, id) }

  // The arrows are those of the snapshot's own memory.
  claim every slot: Slot {
    if memory.has_slot(slot) and memory.value_at(slot) is :to(target) {
      any arrow in result.arrows { arrow.link == Link { slot, target } }
    }
  }

  claim every arrow in result.arrows { memory.value_at(arrow.link.slot) == :to(arrow.link.target) }
  claim every arrow in result.arrows { arrow.is_dangling == is_dangling(memory, arrow.link.slot) }

  // The arrow that stands out is that of the pointer which the step set, whatever it points to.
  claim every arrow in result.arrows {
    arrow.has_moved == (snapshot.change is :wrote(slot, _) and slot == arrow.link.slot)
  }

  var boxes = List<FigureBox>()
  for id, cell in snapshot.memory.cells {
    condition: Condition = if cell.is_freed {
      :freed
    } else if snapshot.lost.has(id) {
      :lost
    } else {
      :sound
    }

    boxes.push(FigureBox { id, cell, rect: @floor.box(id), condition })
  }

  written: List<Slot> = if snapshot.change is :wrote(slot, _) { [slot] } else { [] }
  links = links_of(snapshot.memory)
  arrows = links.map(link => Arrow {
    link,
    path: @paths[link],
    is_dangling: snapshot.dangling.has(link.slot),
    has_moved: written.has(link.slot),
  })

  prove every slot: Slot {
    if memory.has_slot(slot) and memory.value_at(slot) is :to(target) {
      links.has(Link { slot, target })
    }
  }

  prove every id, box in boxes {
    every index, field in box.cell.fields {
      if field.value is :to(target) {
        links.has(Link { slot: Slot { cell: id, field: index }, target })
      }
    }
  }

  prove every link in links {
    any arrow in arrows { arrow.link == link }
  }

  Figure { boxes, arrows, written, ghost: @ghost(snapshot) }
}

fn Diagram.ghost(self, snapshot: Snapshot) -> Arrow? {
  :wrote(slot, some(:to(target))) = snapshot.change else return none
  if snapshot.memory.value_at(slot) == :to(target) { return none }
  link = Link { slot, target }
  Arrow { link, path: @paths[link], is_dangling: false, has_moved: false }
}

// The same figure, with no sign of what its step changed.
pub fn Figure.at_rest(self) -> Figure {
  claim result.boxes == @boxes
  claim every arrow in result.arrows { not arrow.has_moved }

  @highlighting([])
}

// The same figure, in which all that differs from `before` stands out.
pub fn Figure.since(self, before: Memory) -> Figure {
  claim result.boxes == @boxes and result.ghost is none
  claim every slot: Slot { result.written.has(slot) == @differs(before, slot) }
  claim every arrow in result.arrows { arrow.has_moved == @differs(before, arrow.link.slot) }

  var changed = List<Slot>()
  for id, box in @boxes {
    for index, field in box.cell.fields {
      slot = Slot { cell: id, field: index }
      if not before.has_slot(slot) or before.value_at(slot) != field.value { changed.push(slot) }
    }
  }

  @highlighting(changed)
}

fn Figure.highlighting(self, take written: List<Slot>) -> Figure {
  arrows = @arrows.map(arrow => Arrow { ..arrow, has_moved: written.has(arrow.link.slot) })
  Figure { boxes: @boxes, arrows, written, ghost: none }
}

// An arrow's name, such as "a->next → b".
pub fn Figure.name_of(self, arrow: Arrow) -> Text {
  source = @boxes[arrow.link.slot.cell].cell
  "{source.pointer_name(arrow.link.slot.field)} → {@boxes[arrow.link.target].cell.name}"
}

pub fn Figure.is_dangling(self, box: FigureBox, field: Int) -> Bool {
  claim if @boxes.has(box) and 0 <= field < box.cell.fields.size { result == @dangles(box, field) }

  @arrow_from(Slot { cell: box.id, field })?.is_dangling == true
}

pub fn Figure.arrow_from(self, slot: Slot) -> read Arrow? {
  @arrows.first_where(arrow => arrow.link.slot == slot)
}

// The word beside a record's name.
pub fn FigureBox.tag(self) -> Str? {
  if @condition != :sound { return @condition.name }
  if @cell.kind == :root_record { "root" } else { none }
}

// What a field shows in place of an arrow. A freed record's fields show nothing.
pub fn FigureBox.constant(self, field: Int) -> Str? {
  if @condition == :freed { return none }
  match @cell.fields[field].value {
    :null => "NULL"
    :unset => "?"
    :poison(_) => "POISON"
    :to(_) => none
  }
}
