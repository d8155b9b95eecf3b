// The screen's colors.
import extra/tui { Style }
import ./wording { Phrase, Role }

pub const muted = Style { dim: true }
pub const selection = Style { color: :cyan, bold: true }
pub const changed = Style { color: :green, bold: true }

pub table style_of(role: Role) -> Style {
  :border or :arrow => Style {}
  :name             => Style { bold: true }
  :competing        => Style { color: :red, bold: true }
  :unanswered       => Style { color: :yellow, bold: true }
  :unreachable      => Style { color: :magenta, bold: true }
}

pub fn runs(phrases: [Phrase], separator: Str) -> List<tui.Run> {
  var joined = List<tui.Run>()
  for index, phrase in phrases {
    if index > 0 { joined.push(tui.Run { text: separator, style: muted }) }
    joined.push(tui.Run { text: phrase.text, style: style_of(phrase.role) })
  }

  joined
}
