// The cleaning of what's typed for a state, an event, a fact or an action.
import unicode
import ./refusals { Refusal }

// Returns the name as it's stored, so that two spellings that look the same are one name.
pub fn clean_name(typed: Str) -> Text {
  trimmed = unicode.trim(typed)
  if trimmed.chars.any(char => char.is_unsafe_to_print()) { fail Refusal.bad_name }

  var spaced = ""
  for char in trimmed.chars {
    spaced.push_char(if char.is_space() { ' ' } else { char })
  }

  visible = unicode.graphemes(unicode.nfc(spaced)).map(without_invisibles).join("")

  // What's left may have a space at one end, or an accent that's now next to its letter.
  name = unicode.nfc(unicode.trim(visible))
  if unicode.display_width(unicode.first_graphemes(name, 1)) == 0 { fail Refusal.bad_name }
  name
}

// For a field that may be left blank.
pub fn clean_optional(typed: Str) -> Text? {
  if unicode.trim(typed).is_empty() { none } else { clean_name(typed) }
}

// Outside ASCII, a joiner or a selector can change how a letter or an emoji looks, so it stays.
fn without_invisibles(grapheme: Str) -> Text {
  var visible = ""
  for char in grapheme.chars {
    if not unicode.is_default_ignorable(char) { visible.push_char(char) }
  }

  if visible.is_ascii() { visible } else { grapheme }
}
