// Saved texts that are made by hand.

import codec
import sha256

// Adds the right last line.
pub fn sealed(body: Str) -> Text { "{body}sha256 {codec.hex(sha256.sha256(body))}\n" }

// Makes one change to a saved text, and works out its digest again.
pub fn edited(text: Str, before: Str, after: Str) -> Text {
  body = text.cut_last_text("sha256 ").0
  if not body.contains(before) { panic("the text has what's to be changed") }
  sealed(body.replace_first(before, after))
}
