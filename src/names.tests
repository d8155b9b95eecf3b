test "a name has to be visible text on one line" {
  expect clean_name(
    each("", "  ", "a\nb", "a\tb", "\x1b[2J", "\u{200b}", "\u{301}a", "a\u{202e}b")
  ) fails :bad_name
  expect clean_name(" SYN, ACK ") == "SYN, ACK" and clean_name("待機") == "待機"
}

table Invisible      | text: Str {
  soft_hyphen        | "\u{ad}"
  zero_width_space   | "\u{200b}"
  non_joiner         | "\u{200c}"
  joiner             | "\u{200d}"
  word_joiner        | "\u{2060}"
  variation_selector | "\u{fe0f}"
  byte_order_mark    | "\u{feff}"
}

table Space | text: Str {
  plain     | " "
  no_break  | "\u{a0}"
  en        | "\u{2002}"
  thin      | "\u{2009}"
  narrow    | "\u{202f}"
}

test "what can't be seen doesn't make a new name" (space: Space, extras: List<(u8, Invisible)>) {
  var pieces: List<Text> = [space.text, "r", "c", "v", space.text, "F", "I", "N", space.text]
  for (at, extra) in extras { pieces.insert(at % (pieces.size + 1), extra.text) }
  expect clean_name(pieces.join("")) == "rcv FIN"
}

test "a name keeps the joiners and selectors that change how it looks" {
  name = each("👨\u{200d}👩\u{200d}👧", "❤\u{fe0f}", "1\u{fe0f}\u{20e3}", "می\u{200c}رود")
  expect clean_name(name) == name
}

type Tricky = letter | kelvin_sign | accent | emoji | skin_tone | space(Space) | unseen(Invisible)

test "a name that's stored is clean already, so it's the same when it's opened" (
  parts: List<Tricky>,
) {
  typed = parts.map(piece => match piece {
    :letter => "e"
    :kelvin_sign => "\u{212a}"
    :accent => "\u{301}"
    :emoji => "👍"
    :skin_tone => "\u{1f3fb}"
    :space(space) => space.text
    :unseen(extra) => extra.text
  })

  name = clean_name(typed.join("")) catch _ { return }
  expect clean_name(name) == name
}
