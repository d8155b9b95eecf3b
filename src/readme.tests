// README.md's first example runs as it's shown.
import ./driver { Driver, shift_tab }
import ./readback { export_of }
import ./samples { build }

const readme: [u8] = embed "../README.md"

test "the first example's keys give the panel, the drawing and the table that README.md shows" {
  var screen = Driver.new(build([]))
  screen.press("nClosed\rnOpen\rNIdle\r\taopen\r\t\r\taclose\r{shift_tab}\rnBusy\rm\t\t")
  change = "Busy on close: → Closed (from Open), was ? unanswered"
  expect screen.shows(change) and readme.contains(change)
  screen.press("\radone\r{shift_tab}\riclose\r{shift_tab}asend\r\t\r")

  sections = export_of(screen.diagram()).split_text("\n\n").list()
  ["DRAWING", picture, _, "TABLE", grid, ..] = sections else panic("an export has these sections")
  for shown in [picture, grid] { expect readme.contains("```\n{shown}\n```") }
}
