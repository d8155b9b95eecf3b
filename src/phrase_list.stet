// A list of phrases that wrap, in which one is chosen. `ui.list` won't do for these, since it shows
// only the top of an item that's taller than the list.
import extra/term_ui as ui
import extra/tui { Frame, MouseEvent, Run, Style }
import ./palette
import ./scrolling { Place, Window }
import ./wording { Phrase }

data Line { item: Size, phrase: Phrase }

// Leaves `place` at an item that's in the list.
pub fn show(
  name: Str,
  count: Size,
  edit place: Place,
  height: ui.Length = :fill,
  phrase_at: fn(Size) -> Phrase,
) {
  require count > 0

  place.item = min(place.item, count - 1)
  ui.control(name, width: :fill, _ => ui.with_size(height: height, (columns, rows) => {
    chosen = place.item
    lines = lines_near(chosen, count, rows, at => wrapped(at, phrase_at(at), columns))
    window = Window.new(lines.map(line => line.item), rows, place)
    ui.canvas(height: height, (edit frame) => {
      paint(edit frame, lines[window.top..].first_items(rows), chosen)
      if window.thumb(count) is some((first, end)) {
        for row in first..end { frame.put(columns - 1, row, "┃", palette.muted) }
      }
    })

    page = max(rows - 1, 1)
    if ui.is_pressed(:down) { place = window.down(1) }
    if ui.is_pressed(:up) { place = window.up(1) }
    if ui.is_pressed(:page_down) { place = window.down(page) }
    if ui.is_pressed(:page_up) { place = window.up(page) }
    if ui.is_pressed(:home) { place = Place {} }
    if ui.is_pressed(:end) { place = scrolling.at_end(count) }
    ui.on_event(event => {
      :mouse(action) = event else return false
      place = after_mouse(window, action) else return false
      true
    })
  }))
}

pub fn line_count(phrase: Phrase, columns: Size) -> Size { wrapped(0, phrase, columns).size }

// The last column is left for the scroll bar.
fn wrapped(item: Size, phrase: Phrase, columns: Size) -> List<Line> {
  tui.wrap([Run { text: phrase.text }], max(columns - 1, 1)).map(runs => {
    text = runs.map(run => run.text).join("")
    Line { item, phrase: Phrase { text, role: phrase.role } }
  })
}

// A phrase with many cases is slow to make, so this stops `rows` lines from the chosen one.
fn lines_near(
  chosen: Size,
  count: Size,
  rows: Size,
  lines_of: fn(Size) -> List<Line>,
) -> List<Line> {
  var before = List<Line>(), after = List<Line>()
  for item in reverse 0..chosen {
    if before.size >= rows { break }
    before = lines_of(item) + before
  }

  for item in chosen + 1..count {
    if after.size >= rows { break }
    after.append(lines_of(item))
  }

  before + lines_of(chosen) + after
}

fn paint(edit frame: Frame, lines: [Line], chosen: Size) {
  for row, line in lines {
    style = Style { ..palette.style_of(line.phrase.role), reverse: line.item == chosen }
    if style.reverse {
      frame.put(0, row, " ".repeat(max(frame.columns - 1, 0)), style)
    }

    frame.put(0, row, line.phrase.text.trim_end(), style)
  }
}

fn after_mouse(window: Window, action: MouseEvent) -> Place? {
  match action.act {
    :scroll_down => window.down(1)
    :scroll_up => window.up(1)
    :press(:left) => window.pointing_at(action.row)
    else => none
  }
}
