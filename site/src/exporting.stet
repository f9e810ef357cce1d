// The dialog that exports the steps as a strip of figures.
import browser
import codec
import icons { Icon }
import widgets/dialog
import widgets/tabs
import widgets/toasts
import ./copying { copy_text }
import ./file_names { file_stem }
import ./pad
import ./painting { paint, scale_of }
import ./plain_text { to_plain_text }
import ./scenes { Detail }
import ./strip { Strip }
import ./svg { to_svg }

table Arrangement | label: Str     | per_row: Int {
  row             | "In a row"     | 1000
  threes          | "Three across" | 3
  twos            | "Two across"   | 2
  column          | "In a column"  | 1
}

table Format | label: Str {
  picture    | "Picture"
  plain_text | "Plain text"
}

var format = Format.picture
var arrangement = Arrangement.threes
var detail = Detail.every_store

pub view ExportDialog(on.close) {
  <dialog.Dialog class="export" aria-label="Export the steps" on.close={on.close()}>
    <header>
      <h2>"Export the steps"</h2>
      <button class="ghost icon" aria-label="Close" on.click={on.close()}>
        <Icon name={icons.x}/>
      </button>
    </header>
    <tabs.Tabs
      id="formats"
      aria-label="Format"
      items={Format.all}
      selected={@format}
      on.select={@format = value}
    >
      view label(choice) { {choice.label} }
    </tabs.Tabs>
    <tabs.Panel id="formats" class="panel">
      match @format {
        :picture => <PictureExport/>
        :plain_text => <TextExport/>
      }
    </tabs.Panel>
  </dialog.Dialog>
}

// The preview is the canvas that the PNG is taken from.
view PictureExport() {
  live strip = Strip(pad.diagram, @arrangement.per_row, @detail)
  live scale = scale_of(@strip)

  task repaint {
    restart on @strip

    await next_draw()
    paint(document.element("canvas#strip"), @strip)
  }

  <div class="preview" class.one-row={@arrangement == :row} tabindex="0">
    <canvas
      id="strip"
      role="img"
      aria-label="The strip of figures"
      style.width="{@strip.width}px"
      style.min-width="{@strip.width / 2}px"
    ></canvas>
  </div>
  if @scale < 1.0 {
    percent = (100.0 * @scale).floor().to_fixed(0)
    <p class="alert warning" role="alert">
      "This strip is too large for a PNG, which would be shrunk to {percent}% of its size. Download the SVG, or try another arrangement."
    </p>
  }
  <footer>
    <DetailChoice/>
    <select aria-label="Arrangement" value={edit @arrangement}>
      for choice in Arrangement.all { <option value={choice.name}>{choice.label}</option> }
    </select>
    <button on.click={download_png()}>"Download PNG"</button>
    <button class="primary" on.click={download("svg", "image/svg+xml", to_svg(@strip))}>
      "Download SVG"
    </button>
  </footer>
}

view TextExport() {
  live text = to_plain_text(pad.diagram, @detail)

  <pre class="preview" tabindex="0">{@text}</pre>
  <footer>
    <DetailChoice/>
    <p class="muted">"For a mailing list or a commit message."</p>
    <button on.click={download("txt", "text/plain", @text)}>"Download text"</button>
    <button class="primary" on.click={await copy_text(@text, "the figures")}>"Copy"</button>
  </footer>
}

view DetailChoice() {
  <select class="detail" aria-label="Figures" value={edit @detail}>
    for choice in Detail.all { <option value={choice.name}>{choice.label}</option> }
  </select>
}

fn file_name(extension: Str) -> Text { "{file_stem(pad.diagram.story.sketch.title)}.{extension}" }

fn download(extension: Str, content_type: Str, bytes: [u8]) {
  Files.download(Files.from_bytes(file_name(extension), content_type, bytes))
}

// A data address is encoded at once, where a canvas's `blob` would wait for the browser to be idle.
fn download_png() {
  address = document.element("canvas#strip").to_data_url("image/png").as_text() else ""
  match codec.from_base64(address.cut(',').1 else "") {
    some(bytes) if not bytes.is_empty() => download("png", "image/png", bytes)
    else => toasts.show("This browser couldn't make a PNG. Try the SVG.", kind: :error)
  }
}
