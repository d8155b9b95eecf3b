# Reviews

## 2027-01-09, at e8fd9a3

I read all of the program's code, and ran the built program on real terminals. I tried:
- merges with undo and redo, copies, a ninth fact, round brackets, and names in other scripts;
- 240 random sessions of keys, mouse and resizes down to no rows, with no panic or unreadable file;
- 200 random sessions, each typed slowly and all at once, which saved the same files;
- files that were cut short, replaced, deleted, linked or oddly named, two editors, and Ctrl-Z;
- up to 1,000 states, long labels, and 256 cases in each of 300 states. Times were near README.md's.

I didn't try files that the user may not write, since I ran as root.

### Bug: the end of a long change can't be read
Open this file in a terminal of 80 by 24:

    {"events": [], "states": [
      {"name": "P", "column": 0, "row": 0},
      {"name": "A", "inside": "P", "column": 0, "row": 0},
      {"name": "A2", "inside": "P", "column": 1, "row": 0},
      {"name": "Q", "column": 1, "row": 0},
      {"name": "B", "inside": "Q", "column": 0, "row": 0}], "arrows": [
      {"from": "P", "event": "segment", "condition": "not checksum valid", "action": "drop"},
      {"from": "P", "event": "segment", "condition": "not seq in window", "action": "drop"},
      {"from": "P", "event": "segment", "condition": "not ack acceptable", "action": "drop"},
      {"from": "P", "event": "segment", "condition": "not security matches", "action": "drop"},
      {"from": "Q", "event": "segment", "to": "B"}]}

Press Tab, `m`, Tab, Tab and Enter, which drags A into Q, and then `4`.

**Right:** all of the change to A on `segment` can be read, with the 16 cases that it had. NOTES.md
says that a drag shows the entries that changed, and that a line that's too long wraps in this list.

**Seen:** the page shows the first 19 of its 29 lines, and stops in the middle of the twelfth case,
at `not ack acceptable and not`. There's a scroll bar, but Down, PgDn, End and the wheel do nothing.
With two such changes, Down jumps to the top of the second. The panel below the drawing shows only
one line, and the export has no changes. It takes a taller terminal, or an undo and `v`, to read the
rest. No arrows need to compete: two boxes that each test six facts in turn were cut off too.

### For the owner to decide
Each of these follows README.md or NOTES.md, or nearly, but could hurt a user. I saw them all.
1. **`w` replaces an export that someone has added to.** I appended 1,000 lines to `d.json.txt`, and
   `w` dropped them with no warning. The export of `v2/d.json` also replaces that of `v1/d.json`.
2. **Edits are lost if the working folder is replaced and the terminal then closes.** I removed the
   folder, made it again and added a state. The screen said `NOT SAVED`. After I closed the terminal
   there was no file and no `.unsaved1`, since the last resort is standard output (see rule 8).
3. **An invisible character can still hide a competing arrow,** if it follows a letter outside ASCII.
   `café`, and `café` with U+200D after it, are two events that look the same, so A's arrows for them
   aren't reported. NOTES.md excepts only "emoji and other scripts". U+FE0F after `Ж` is kept too.
4. **`(x) and (not y)` is accepted in a prompt,** as the facts `(x)` and `(not y)`. It's then said to
   compete with `(x) and (y)`, and the table has the case `not (not y) and not (y)`. Like
   `not (x and y)`, that's a reading which nobody means.
5. **A label typed in the event's field makes a new event.** `go [x]` typed there is drawn and
   exported just like `go` with the condition `x`, but two such arrows aren't said to compete.
6. **Arrows with conditions and actions often get no line.** Of 50 random diagrams with 20 states and
   60 arrows, 11 lost a line with short labels. With two facts and an action on each arrow, 32 did, and
   the worst lost 12. One with just 4 states and 6 arrows lost one. They were written below the
   drawing, as NOTES.md allows, but README.md called this rare. The test has only short labels.
7. **Ctrl-Z doesn't save first.** Add a state and press Ctrl-Z within 0.3 s, and the file lacks it
   for as long as the program is suspended, so a commit or a `--print` would miss it. It was saved
   when I closed the terminal.
