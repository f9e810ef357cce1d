import widgets/toasts

// Copies text, and says whether that worked. `what` is such as "the link".
pub fn copy_text(text: Str, what: Str) {
  if await Clipboard.write(text) {
    toasts.show("Copied {what}.", kind: :success)
  } else {
    toasts.show("This browser wouldn't copy {what}.", kind: :error)
  }
}
