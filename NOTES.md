# Notes

## Rules that must always hold
1. For every combination of facts, exactly one case of each entry applies, and it gives the answer of the innermost box with an arrow whose condition holds.
2. Two arrows for one event from the same box that can apply together are always reported, and neither is silently chosen. Nothing else is called competing.
3. The table has exactly one entry for each innermost state and event.
4. Every unanswered combination of facts and every unreachable state is highlighted, and nothing else is.
5. Dragging a state shows exactly the entries that changed, and loses no state, arrow, condition or action.
6. The drawing tells the truth: a box is drawn inside just the boxes that hold it, and no arrow is left out or joins the wrong boxes.
7. My work isn't lost: a saved diagram opens as I left it, and a file that's damaged, or that someone else has changed, isn't overwritten. Nor is any other file of mine.
8. An edit that the program has received isn't lost because the terminal closes or the program is told to stop.
9. In a diagram whose own names, facts and actions have no `✗`, that mark is on every competing arrow, and on no other.
10. A merge loses nothing that an arrow said, and leaves every other event's entries as they were.
11. A merge lists exactly the entries that changed, and one undo brings both events back as they were.
12. An export that I've changed is never replaced without a warning first.
13. Every row of the table is in sight or counted, and every line of a change or a problem can be brought into sight.
14. Page 4 and the `*` marks always show the last edit, undo or redo that really happened.

## Other rules
- Each box has a start state, and an arrow to an outer box leads there. The top level's start state is where the protocol begins.
- Any arrow may have a condition and an action. An action is any text, cleaned as names are. One that's blank is no action, and a blank condition means always.
- A condition is facts joined by `and`, each with or without `not`. A fact is a name without square brackets or the words `and`, `or`, `not` and `else`, in any letter case. Only spaces separate words, so `not-ready` and `and/or` are facts. Any combination of facts may hold at any time.
- Any other condition is refused with the reason, in the prompt or in a file. So is one that names a fact twice, and a ninth different fact among one event's arrows in the whole diagram. When `c` changes an arrow, its old condition doesn't count.
- A prompt also refuses a fact whose round brackets don't pair up, and says that brackets can't group facts. A file may have such a fact, and `a` and `i` in the table, which have no prompt, still answer its cases. `c` refuses it, even if only the action was changed.
- A prompt refuses to give an event a new name that has `[`, `]`, or a `/` with a space on each side, once it's cleaned. A file may have such an event, which can still be used, renamed and merged, in either direction.
- An answer is the result, with its actions, and the box that it comes from. Competing arrows are named oldest first, and in another order they're a different answer. An entry's facts are ordered as its arrows first name them, innermost box first, and then oldest arrow first. It's split into cases on the first fact that the answer depends on, yes before no, and each half likewise. `c` doesn't change an arrow's age.
- A case in which several arrows apply names them all and picks none. It doesn't fall back on an outer arrow. A box's one problem for an event lists just the arrows that compete.
- A line that's too long wraps in the lists of problems, changes and arrows. A change leaves out the cases that are the same before and after.
- In a list of problems, changes or arrows, Up, Down and the wheel choose the next item, but first scroll a line at a time through one that's taller than the list. PgUp and PgDn go up to a page, and skip no line. End shows the last line.
- An entry with unanswered cases is one problem, which lists them, and counts once in its box and in the total.
- In the table, `a` and `i` give the new arrow the condition of the entry's first unanswered case, if any. Enter shows the box of its first case that has one.
- No row of the table is out of sight while there's room for it. The line below the rows counts any that are, as `▲ 5 more` and `▼ 5 more`, and PgUp and PgDn move by the rows in sight. On a page of one or two lines, the cursor's row comes first, then the marks, and then the events' names.
- A box can ignore an event, which answers it. That counts as an arrow in every rule.
- An arrow is written below the drawing only when there's no room for its line, and that's enough.
- There's no limit on a diagram's size, and the redraw times in README.md are acceptable.
- A state's name is unique in the whole diagram, and so is an event's. Names are trimmed, case matters, and control characters are refused. Any kind of space becomes a plain one, and invisible characters are dropped, apart from the joiners and selectors in emoji and other scripts.
- An arrow that competes is accepted and reported, but an exact copy of an arrow is refused. A copy has the same action too, and the same condition in any order.
- An outer box's arrow to itself leads to its start state, while an ignored event leaves the protocol where it is.
- A state is reachable if cases lead to it from the start, by any of the arrows that compete. An outer box is reachable if anything inside it is. An unreachable state's unanswered events still count.
- An event keeps its column after its last arrow is removed, until it's deleted or merged in the table.
- Renaming an event to another's name merges it into that one, in one edit. Its arrows keep their box, target, condition, action and age. Its column goes, and the others keep their order. The cursor stays in its row, on the merged column, and the notice is `Merged rst into RST; u undoes that.` A new event, or a state, still can't have a name that's taken.
- Copies of one arrow that a merge would leave in a box become one, the older. A merge is refused if the two events' arrows name more than eight facts between them.
- The first state in a box is its start state, and one that's moved in comes last. A notice says so when a move or a deletion changes where the protocol begins.
- An entry has changed just when it's added or removed, or some combination of facts gets a different answer, however its cases are split. Renaming changes no entry, unless it merges two events.
- A step that leaves the diagram as it was makes no edit, but a slide that changes the file is one, even if nothing moves on the screen. After a step that makes none, the panel below doesn't list the last edit's changes again, and after `m` and a drop into the same box it says `0 entries changed`.
- Deleting a box deletes what's inside it, and the arrows that lead there. Undo goes back to when the file was opened.
- A state that the mouse drops in the box it's already in goes to the place under the pointer, which makes no edit if that's its own. One that's dropped outside the drawing stays where it was, and so does one whose drag is ended by a click of another button.
- A key that comes within 50 ms of Esc is read as Alt with that key, which edits the name in a prompt and does nothing elsewhere. That's timed as the keys come, even during a redraw.
- After SIGTERM, SIGHUP, SIGINT or SIGQUIT, the program saves or rescues its edits and then ends by that signal, and a second one doesn't hurry it. A name that wasn't confirmed with Enter makes no edit. If the terminal takes no output for 5 s after the last save, the program ends without it.
- Keys that are typed ahead after `q`, Ctrl-C or Ctrl-Z were meant for the shell, and make no edits.
- From 80 columns up, the top of the screen has the four pages' names, every total, and a file name of up to 20 characters, all whole. The totals go on a second line when they don't fit on the first. A path that's too long loses its start.
- A new file is made at the first edit. A file that isn't a valid diagram is refused, with exit code 1. So is a link in the working folder that leads out of it, though the file can be opened by its own path.
- A save that fails may still have replaced the file. That isn't taken for someone else's change, and an undo after it is saved too.
- While a save is failing, the screen says so. If it still fails at the end, the diagram goes to `FILE.unsaved1` (or the next free number) in the working folder, or else to standard output, and the exit code is 1, unless a signal ends the program.
- An export is UTF-8, and has a line for each case. It's refused if a file that isn't an export has its name.
- `w` replaces an export at once only if it's exactly what `w` last wrote in this run, or the export of the diagram as it was opened or as it is now. Any other gets the notice `d.json.txt may have been edited; press w again to replace it.`, and a `w` replaces it for as long as that's shown, even if it was changed again: until the next key, or a click on the drawing.
