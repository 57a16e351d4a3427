// How a name reads to a person, whichever way it was typed.
import unicode

// Two places have the same name if they have the same key. It's empty if nothing is visible.
pub fn place_key(name: Str) -> Text {
  // Turkish pairs I with ı and İ with i, so an i counts the same with or without its dot.
  var key = "", is_on_i = false
  for char in unicode.nfd(unicode.name_key(visible(name))).replace("ı", "i").chars {
    if char.is_space() or (is_on_i and char == dot_above) { continue }
    if unicode.mark_category(char) is none { is_on_i = char == 'i' }
    key.push_char(char)
  }

  key
}

pub fn reads_as_you(name: Str) -> Bool { unicode.name_key(visible(name)) == "you" }

const dot_above = '\u{307}'
const blank_braille = '\u{2800}'

// Spaces are kept.
fn visible(name: Str) -> Text {
  var kept = ""
  for char in name.chars {
    is_invisible = unicode.is_default_ignorable(char)
      or unicode.category(char) is :control
      or char == blank_braille
    if char.is_space() or not is_invisible { kept.push_char(char) }
  }

  kept
}
