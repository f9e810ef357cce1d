// The sketches that this browser keeps, with the latest first.
import json { Json }
import ./examples { Example }
import ./sketch { title_of }

pub data Saved { key id: Text, text: Text }
Saved is Json

pub data Shelf { sketches: List<Saved> = [] }
Shelf is Json

// Puts a sketch at the front, in place of its earlier version.
pub fn Shelf.put(edit self, sketch: Saved) {
  claim @sketches.first() == sketch

  // Nobody's work is pushed out.
  claim every other in old @sketches {
    if other.id != sketch.id and other.is_own_work() { @sketches.has(other) }
  }

  @sketches.retain(other => other.id != sketch.id and other.is_own_work())
  @sketches.insert(0, sketch)
}

// Brings a sketch to the front, and returns it. Another tab may have saved a later version of it,
// which is then the one that opens.
pub fn Shelf.open(edit self, sketch: Saved) -> Saved {
  claim @sketches.first() == result and result.id == sketch.id
  claim result == sketch or ((old @sketches).has(result) and result.is_own_work())

  // Opening a sketch changes nobody's work, even in that sketch.
  claim every id: Text {
    if (old self).find(id) is some(kept) and kept.is_own_work() { @sketches.has(kept) }
  }

  latest: Saved = if @find(sketch.id) is some(kept) and kept.is_own_work() { kept } else { sketch }
  @put(latest)
  latest
}

pub fn Shelf.remove(edit self, id: Str) {
  claim every sketch in old @sketches { @sketches.has(sketch) == (sketch.id != id) }

  @sketches.retain(sketch => sketch.id != id)
}

pub fn Shelf.find(self, id: Str) -> read Saved? { @sketches.first_where(sketch => sketch.id == id) }

// A blank sketch, or an example that hasn't been changed, is only kept while it's the latest.
pub fn Saved.is_own_work(self) -> Bool {
  claim result or @text.is_blank() or any example: Example { example.text == @text }

  not @text.is_blank() and not Example.all.any(example => example.text == @text)
}

pub fn Saved.title(self) -> Text {
  title = title_of(@text)
  if title.is_empty() { "Untitled" } else { title }
}
