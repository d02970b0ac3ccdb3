// Words the JSON reader's errors for the artist.
import json
import scan

// The reader marks an unknown field only by these words in its reason.
const not_allowed = "isn't allowed here"

// Gives the line, the field's place and what's wrong with it. `text` is what was being read.
pub fn describe(e: json.Error, text: Str) -> Text {
  field = if e.path.is_empty() { "" } else { "{e.path}: " }
  reason = "{e.reason}"

  // An unknown field's reason is like "line 8: pich isn't allowed here. Did you mean pitch?". The
  // line is taken from there, since the error's offset is at the value, which may be further down.
  if reason.cut_text(not_allowed) is (line_and_name, some(hint)) {
    (line_of_name, _) = line_and_name.cut(':')
    return "{line_of_name}: {field}{not_allowed}{hint}"
  }

  line = if e.offset is some(at) { "line {scan.position(text, at).line}: " } else { "" }
  "{line}{field}{reason}"
}
