// How names and values look to someone who works from a printed sheet.

import unicode { format_table, is_default_ignorable }

// Returns what a reader sees of some text. It's empty if there's nothing to see.
pub fn look_of(text: Str) -> Text {
  var visible = ""
  for c in text.chars {
    if not is_default_ignorable(c) {
      visible.push_char(if c.is_space() { ' ' } else { c })
    }
  }

  unicode.nfc(visible.trim())
}

// Texts that can all be told apart. A table prints every control character as the same sign, so two
// that look different as they're written may not once they're printed. A tab and a space are the
// other way round.
pub type Distinct { by_look: Map<Text, Text> = Map(), by_printed_look: Map<Text, Text> = Map() }

pub fn Distinct.new() -> Distinct { Distinct {} }

// Adds a text, or else returns the earlier one that it could be taken for.
pub fn Distinct.add(edit self, text: Str) -> Text? {
  look = look_of(text)
  printed = look_of(format_table([[text]], []))
  if (@by_look.get(look) else @by_printed_look.get(printed)) is some(earlier) { return earlier }

  @by_look[look] = text
  @by_printed_look[printed] = text
  none
}

// Writes text so that it can be told from any that looks the same, as in "rye<U+200E>". That takes
// a code for each character that doesn't show, and for an accent that's encoded in an unusual way.
pub fn spelled_out(text: Str) -> Text {
  var spelled = ""
  for letter in unicode.graphemes(text) {
    is_unusual = unicode.nfc(letter) != letter
    for c in letter.chars {
      if is_default_ignorable(c) or not unicode.is_printable(c) or (is_unusual and Int(c) > 0x7f) {
        spelled.add("<U+{Int(c).hex(4).upper_ascii()}>")
      } else {
        spelled.push_char(c)
      }
    }
  }

  spelled
}
