// What counts in a name is what a reader can see. Pasted text often has more in it than that.
import unicode

// Names have the same key if they differ only in case, in their runs of spaces, or in invisible
// characters. Letters that only look alike, such as a Latin and a Cyrillic A, stay different.
pub fn key(name: Str) -> Text { unicode.name_key(as_read(name)) }

pub fn has_something_visible(text: Str) -> Bool { not as_read(text).is_empty() }

// Gives the visible characters, with one space between words.
fn as_read(text: Str) -> Text {
  var visible = "", is_after_space = false
  for c in text.chars {
    if c.is_space() or c == blank_braille_cell {
      is_after_space = true
    } else if not is_invisible(c) {
      if is_after_space and not visible.is_empty() { visible.push(' ') }
      visible.push_char(c)
      is_after_space = false
    }
  }

  visible
}

// Unicode calls this a symbol, but it's drawn as a space.
const blank_braille_cell: Char = '\u{2800}'

// The last of these mark annotations. Unicode doesn't call them ignorable, but they aren't drawn.
fn is_invisible(c: Char) -> Bool {
  unicode.category(c) is :control or unicode.is_default_ignorable(c) or c is '\u{fff9}'..='\u{fffb}'
}
