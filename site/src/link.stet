// A link carries a whole sketch in its fragment, which a browser never sends to the site.
import codec

const prefix = "sketch="

pub fn fragment_for(text: Str) -> Text { prefix + codec.base64_url(text) }

pub fn is_sketch_link(fragment: Str) -> Bool { fragment.starts_with(prefix) }

// It's none if the link has been damaged.
pub fn sketch_in(fragment: Str) -> Text? {
  bytes = try codec.from_base64_exact(try fragment.strip_prefix(prefix), codec.base64_url_safe)
  Text(try bytes.utf8())
}

test "a link carries any text" (text: Text) { expect sketch_in(fragment_for(text)) == text }

expect sketch_in("sketch=%%") is none

test "a link that has lost or changed some characters opens no other sketch" (
  text: Text,
  at: u8,
  lost: u8,
) {
  fragment = fragment_for(text)
  for size in 0..fragment.size { expect sketch_in(fragment[..size]) is none }
  (before, after) = (fragment.first_bytes(at), fragment[min(Int(at) + lost, fragment.size)..])
  for filler in ["", "A", "-"] {
    expect (sketch_in("{before}{filler}{after}") else text) == text
  }
}
