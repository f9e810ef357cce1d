// A link carries a whole sketch in its fragment, which a browser never sends to the site.
import codec
import crc

const prefix = "sketch"

// The checksum comes first, so that it's still there if a mail program cuts the link short.
pub fn fragment_for(text: Str) -> Text {
  "{prefix}-{crc.crc32(0, text).hex(8)}={codec.base64_url(text)}"
}

pub fn is_sketch_link(fragment: Str) -> Bool { fragment.starts_with(prefix) }

// It's none if the link has been damaged.
pub fn sketch_in(fragment: Str) -> Text? {
  (name, encoded) = fragment.cut('=')
  bytes = try codec.from_base64_exact(try encoded, codec.base64_url_safe)
  text = Text(try bytes.utf8())

  // Links with no checksum are still in people's mail.
  is_unchecked = name == prefix and not text.is_empty()
  if is_unchecked or fragment == fragment_for(text) { text } else { none }
}

test "a link carries any text" (text: Text) { expect sketch_in(fragment_for(text)) == text }

expect sketch_in("sketch=%%") is none and sketch_in("sketch=") is none
expect sketch_in("sketch=bm9kZSBh") == "node a"
expect sketch_in("sketch-cd3733e6=bm9kZSBh") == "node a"

test "a link that has lost or changed some characters opens no other sketch" (
  text: Text,
  at: u8,
  lost: u8,
) {
  fragment = fragment_for(text)
  for size in 0..fragment.size { expect sketch_in(fragment[..size]) is none }
  (before, after) = (fragment.first_bytes(at), fragment[min(Int(at) + lost, fragment.size)..])
  for filler in ["", "A", "-"] {
    expect (sketch_in("{before}{filler}{after}") else text) == text
  }
}
