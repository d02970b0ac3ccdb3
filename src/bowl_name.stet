// What a bowl may be called, and when two names are the same to someone who reads them.
import unicode

pub type Name = Text where is_name(it), "must be one line of text"

fn is_name(text: Str) -> Bool {
  not text.is_blank() and text.char_list().all(c => c >= ' ' and not c.is_unsafe_to_print())
}

// Leaves out what a reader can't see: hidden characters, which spaces were typed and how many, and
// whether an accent is a character of its own.
pub fn visible_form(name: Str) -> Text {
  var visible = ""
  for c in name.chars {
    if not unicode.is_default_ignorable(c) { visible.push_char(c) }
  }

  unicode.words(unicode.nfc(visible)).join(" ")
}
