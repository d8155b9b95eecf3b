# Notes

## Open questions about the spec
None.

## Rules that must always hold
1. The innermost arrow for an event always wins, and an outer box's arrow applies to everything inside it that has none of its own.
2. Two arrows for one event from the same box are always reported, and neither is silently chosen.
3. The table has exactly one entry for each innermost state and event.
4. Every unanswered event and unreachable state is highlighted, and nothing else is.
5. Dragging a state shows exactly the entries that changed, and loses no state or arrow.
6. The drawing tells the truth: a box is drawn inside just the boxes that hold it, and no arrow is left out or joins the wrong boxes.
7. My work isn't lost: a saved diagram opens as I left it, and a file that's damaged, or that someone else has changed, isn't overwritten. Nor is any other file of mine.
8. An edit that the program has received isn't lost because the terminal closes or the program is told to stop.
9. In a diagram whose own names have no `✗`, that mark is on every competing arrow, and on no other.

## Other rules
- Each box has a start state, and an arrow to an outer box leads there. The top level's start state is where the protocol begins.
- Where arrows compete, the table has one entry that names them all and picks none. It doesn't fall back on an outer arrow.
- A box can ignore an event, which answers it. That counts as an arrow in every rule.
- An arrow is written below the drawing only when there's no room for its line, and that's enough.
- There's no limit on a diagram's size, and the redraw times in README.md are acceptable.
- A state's name is unique in the whole diagram, and so is an event's. Names are trimmed, case matters, and control characters are refused. Any kind of space becomes a plain one, and invisible characters are dropped, apart from the joiners and selectors in emoji and other scripts.
- An arrow that competes is accepted and reported, but an exact copy of an arrow is refused.
- An outer box's arrow to itself leads to its start state, while an ignored event leaves the protocol where it is.
- A state is reachable if the table leads to it from the start, by any of the arrows that compete. An outer box is reachable if anything inside it is. An unreachable state's unanswered events still count.
- An event keeps its column after its last arrow is removed, until it's deleted in the table.
- The first state in a box is its start state, and one that's moved in comes last. A notice says so when a move or a deletion changes where the protocol begins.
- An entry has changed if its result or the box that it comes from has, or if it was added or removed. Renaming changes no entry.
- Deleting a box deletes what's inside it, and the arrows that lead there. Undo goes back to when the file was opened.
- A state that the mouse drops in the box it's already in goes to the place under the pointer. One that's dropped outside the drawing stays where it was, and so does one whose drag is ended by a click of another button.
- A key that comes within 50 ms of Esc is read as Alt with that key, which edits the name in a prompt and does nothing elsewhere. That's timed as the keys come, even during a redraw.
- After SIGTERM, SIGHUP, SIGINT or SIGQUIT, the program saves or rescues its edits and then ends by that signal, and a second one doesn't hurry it. A name that wasn't confirmed with Enter makes no edit. If the terminal takes no output for 5 s after the last save, the program ends without it.
- Keys that are typed ahead after `q`, Ctrl-C or Ctrl-Z were meant for the shell, and make no edits.
- From 80 columns up, the top of the screen has the four pages' names, every total, and a file name of up to 20 characters, all whole. The totals go on a second line when they don't fit on the first. A path that's too long loses its start.
- A new file is made at the first edit. A file that isn't a valid diagram is refused, with exit code 1. So is a link in the working folder that leads out of it, though the file can be opened by its own path.
- A save that fails may still have replaced the file. That isn't taken for someone else's change, and an undo after it is saved too.
- While a save is failing, the screen says so. If it still fails at the end, the diagram goes to `FILE.unsaved1` (or the next free number) in the working folder, or else to standard output, and the exit code is 1, unless a signal ends the program.
- An export is UTF-8, has a line for each entry, and replaces the previous export. It's refused if any other file has its name.
