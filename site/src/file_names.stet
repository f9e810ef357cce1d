const not_in_file_names = ascii_set_where(c => c is not ('a'..='z' | '0'..='9' | '_'))

// What an exported file is called, before its extension.
pub fn file_stem(title: Str) -> Text {
  words =
    title.lower_ascii().split_in(not_in_file_names).filter(word => not word.is_empty()).join("-")
  if words.is_empty() { "sketch" } else { words.first_bytes(60) }
}
