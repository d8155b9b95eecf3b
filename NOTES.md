# Notes

## Rules that must always hold
1. The table has exactly one entry for each innermost state and event. For every combination of facts, exactly one of its cases applies, and gives the answer of the innermost box with an arrow whose condition holds.
2. Two arrows for one event from the same box that can apply together are always reported, and neither is silently chosen. Nothing else is called competing. In a diagram whose own names, facts and actions have no `✗`, that mark is on just those arrows.
3. Every unanswered combination of facts and every unreachable state is highlighted, and nothing else is.
4. Dragging a state shows exactly the entries that changed, and loses no state, arrow, condition or action.
5. A merge loses nothing that an arrow said, leaves every other event's entries as they were, and lists exactly the entries that changed. One undo brings both events back as they were.
6. Page 4 and the `*` marks always show the last edit, undo or redo that really happened.
7. The drawing tells the truth: a box is drawn inside just the boxes that hold it, and no arrow joins the wrong boxes or is left out. Writing an arrow below the drawing is enough, if no line is found for it.
8. Every row of the table is in sight or counted, if its page has two lines or more. Every line of a change or a problem can be brought into sight.
9. My work isn't lost: a saved diagram opens as I left it, and a file that's damaged, or that someone else has changed, isn't overwritten. Nor is any other file of mine, and an export that I've changed is never replaced without a warning first.
10. An edit that the program has received isn't lost because the terminal closes or the program is told to stop, so long as the file or the working folder can be written.

## Other rules

### Names and conditions
- Names are trimmed, case matters, and control characters are refused. Any kind of space becomes a plain one, and invisible characters are dropped, apart from the joiners and selectors that README.md's limits name. An action is any text, cleaned in the same way. A blank action is no action, and a blank condition means always.
- A fact is a name without square brackets or the words `and`, `or`, `not` and `else`, in any letter case. Only spaces separate words, so `not-ready` and `and/or` are facts. A condition can't name a fact twice. A bad one is refused with the reason, in a prompt or in a file.
- The limit of eight facts is for one event's arrows in the whole diagram. When `c` changes an arrow, its old condition doesn't count.
- A prompt refuses a fact whose round brackets don't pair up, and says that brackets can't group facts. So does `c`, even if only the action was changed. A file may have such a fact, so there `not (x and y)` names `(x` and `y)`, and `a` and `i` in the table answer its cases.
- A prompt refuses to give an event a new name that has `[`, `]`, or a `/` with a space on each side, once it's cleaned. A file may have one such as `go [x]`, which is an event apart from `go`, and can be used, renamed and merged, in either direction.

### The table and its problems
- The first state in a box is its start state, and the top level's is where the protocol begins. An outer box's arrow to itself leads to its start state.
- Ignoring an event answers it, and leaves the protocol where it is. That counts as an arrow in every rule.
- An arrow that competes is accepted, but an exact copy of an arrow is refused. A copy has the same action too, and the same condition in any order.
- An answer is the result, with its actions, and the box that it comes from. Competing arrows are named oldest first, and in another order they're a different answer. Neither `c` nor a merge changes an arrow's age.
- An entry's facts are ordered as its arrows first name them, innermost box first, and then oldest arrow first. It's split into cases on the first fact that the answer depends on, yes before no, and each half likewise.
- A box's one problem for an event lists just the arrows that compete. Any of them can make a state reachable.
- An entry with unanswered cases is one problem, which lists them, and counts once in its box and in the total, even if its state is unreachable. In the table, `a` and `i` give the new arrow the condition of the first such case, if any.

### Edits
- An event keeps its column after its last arrow is removed, until it's deleted or merged in the table.
- A merge is one edit. The cursor stays in its row, on the merged column, and the notice is `Merged rst into RST; u undoes that.`
- Deleting a box deletes what's inside it, and the arrows that lead there. A notice says so when an edit moves or deletes a state, or makes it the start, and the protocol then begins somewhere else.
- A step that leaves the diagram as it was makes no edit. The panel then doesn't list the last edit's changes again, and after `m` and a drop into the same box it says `0 entries changed`. A slide that changes the file is an edit, even if nothing moves on the screen.
- Undo goes back to when the file was opened.
- A state that the mouse drops in the box it's already in goes to the place under the pointer, which makes no edit if that's its own. One that's dropped outside the drawing stays where it was, and so does one whose drag is ended by a click of another button.

### The screen
- From 80 columns up, the top of the screen has the four pages' names, every total, and a file name of up to 20 characters, all whole. The totals go on a second line when they don't fit on the first. A path that's too long loses its start.
- No row of the table is out of sight while there's room for it. The line below the rows counts any that are, as `▲ 5 more` and `▼ 5 more`, and PgUp and PgDn move by the rows in sight. On a page of one or two lines, the cursor's row comes first, then the marks, and then the events' names.
- In the table, Enter shows the box of the entry's first case that has one.
- A change leaves out the cases that are the same before and after, if their facts are in the same order.
- In a list of problems, changes or arrows, a line that's too long wraps. Up, Down and the wheel choose the next item, but first scroll a line at a time through one that's taller than the list. PgUp and PgDn go up to a page, and skip no line. End shows the last line.
- A key that comes within 50 ms of Esc is read as Alt with that key, which edits the name in a prompt and does nothing elsewhere. That's timed as the keys come, even during a redraw.

### Files and stopping
- A new file is made at the first edit. A file that isn't a valid diagram is refused, with exit code 1. So is a link in the working folder that leads out of it, though the file can be opened by its own path.
- While a save is failing, the screen says so. One that fails may have replaced the file even so. That isn't taken for someone else's change, and an undo after it is saved too.
- If the last save fails and `FILE.unsaved1` is taken, the diagram goes to the next free number, and if that fails too, to standard output. The exit code is 1, unless a signal ends the program.
- After SIGTERM, SIGHUP, SIGINT or SIGQUIT, the program ends by that signal once it has tried to save, and a second one doesn't hurry it. A name that wasn't confirmed with Enter makes no edit. If the terminal takes no output for 5 s after the last save, the program ends without it.
- Keys that are typed ahead after `q`, Ctrl-C or Ctrl-Z were meant for the shell, and make no edits.
- An export is UTF-8, and has a line for each case. `w` replaces one at once only if it's exactly what `w` last wrote in this run, or the export of the diagram as it was opened or as it is now. Any other gets the notice `d.json.txt may have been edited; press w again to replace it.`, until the next key or a click on the drawing. A `w` while that shows replaces the export, even if it was changed again.
