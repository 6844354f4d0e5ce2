// How names and values look to someone who works from a printed sheet.

import unicode { format_table, is_default_ignorable }

// Returns what a reader sees of some text. It's empty if there's nothing to see.
fn look_of(text: Str) -> Text {
  var visible = ""
  for c in text.chars {
    if not is_default_ignorable(c) {
      visible.push_char(if c.is_space() { ' ' } else { c })
    }
  }

  unicode.nfc(visible.trim())
}

// Why a reader couldn't tell which text is meant.
pub type Unclear = blank | repeated(Text) | lookalike(first: Text, second: Text)

// Finds the first text that's blank, or that could be taken for an earlier one. A table prints
// every control character as the same sign, so two that look different as they're written may not
// once they're printed. A tab and a space are the other way round.
pub fn first_unclear(texts: [Text]) -> Unclear? {
  claim if result is none { texts.all_distinct(text => text) }

  var by_look = Map<Text, Text>(), by_printed_look = Map<Text, Text>()
  for text in texts {
    look = look_of(text)
    if look.is_empty() { return :blank }

    printed = look_of(format_table([[text]], []))
    if (by_look.get(look) else by_printed_look.get(printed)) is some(earlier) {
      return if earlier == text { :repeated(text) } else { :lookalike(earlier, text) }
    }

    by_look[look] = text
    by_printed_look[printed] = text
  }

  none
}

// Writes text so that it can be told from any that looks the same, as in "rye<U+200E>". That takes
// a code for each character that doesn't show, and for an accent that's encoded in an unusual way.
pub fn spelled_out(text: Str) -> Text {
  var spelled = ""
  for letter in unicode.graphemes(text) {
    is_unusual = unicode.nfc(letter) != letter
    for c in letter.chars {
      if is_default_ignorable(c) or not unicode.is_printable(c) or (is_unusual and Int(c) > 0x7f) {
        spelled.add("<U+{Int(c).hex(4).upper_ascii()}>")
      } else {
        spelled.push_char(c)
      }
    }
  }

  spelled
}
