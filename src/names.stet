// Compares the names of kiosks and of columns as a person would, who can't see every character.
import unicode

// The text without its invisible marks, or spaces of any kind around it.
pub fn as_seen(text: Str) -> Text {
  var visible = ""
  for char in text.chars {
    if not unicode.is_default_ignorable(char) { visible.push_char(char) }
  }

  unicode.trim(visible)
}

// A name without what a reader wouldn't notice: its case, invisible marks, the kind or number of
// its spaces, and the kind of its apostrophes.
pub fn name_as_read(name: Str) -> Text {
  var key = ""
  for char in unicode.name_key(unicode.words(as_seen(name)).join(" ")).chars {
    key.push_char(if char is '`' | '\u{2bc}' | '\u{2018}' | '\u{2019}' { '\'' } else { char })
  }

  key
}
