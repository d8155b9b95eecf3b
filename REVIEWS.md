# Reviews

## 2027-01-09, at e8fd9a3

I read all of the program's code, and ran the built program on real terminals. I tried:
- merges with undo and redo, copies, a ninth fact, round brackets, and names in other scripts;
- 240 random sessions of keys, mouse and resizes down to no rows, with no panic or unreadable file;
- 200 random sessions, each typed slowly and all at once, which saved the same files;
- files that were cut short, replaced, deleted, linked or oddly named, two editors, and Ctrl-Z;
- up to 1,000 states, long labels, and 256 cases in each of 300 states. Times were near README.md's.

I didn't try files that the user may not write, since I ran as root.

### Bug: the end of a long change can't be read
Open this file in a terminal of 80 by 24:

    {"events": [], "states": [
      {"name": "P", "column": 0, "row": 0},
      {"name": "A", "inside": "P", "column": 0, "row": 0},
      {"name": "A2", "inside": "P", "column": 1, "row": 0},
      {"name": "Q", "column": 1, "row": 0},
      {"name": "B", "inside": "Q", "column": 0, "row": 0}], "arrows": [
      {"from": "P", "event": "segment", "condition": "not checksum valid", "action": "drop"},
      {"from": "P", "event": "segment", "condition": "not seq in window", "action": "drop"},
      {"from": "P", "event": "segment", "condition": "not ack acceptable", "action": "drop"},
      {"from": "P", "event": "segment", "condition": "not security matches", "action": "drop"},
      {"from": "Q", "event": "segment", "to": "B"}]}

Press Tab, `m`, Tab, Tab and Enter, which drags A into Q, and then `4`.

**Right:** all of the change to A on `segment` can be read, with the 16 cases that it had. NOTES.md
says that a drag shows the entries that changed, and that a line that's too long wraps in this list.

**Seen:** the page shows the first 19 of its 29 lines, and stops in the middle of the twelfth case,
at `not ack acceptable and not`. There's a scroll bar, but Down, PgDn, End and the wheel do nothing.
With two such changes, Down jumps to the top of the second. The panel below the drawing shows only
one line, and the export has no changes. It takes a taller terminal, or an undo and `v`, to read the
rest. No arrows need to compete: two boxes that each test six facts in turn were cut off too.

### For the owner to decide
Each of these follows README.md or NOTES.md, or nearly, but could hurt a user. I saw them all.
1. **`w` replaces an export that someone has added to.** I appended 1,000 lines to `d.json.txt`, and
   `w` dropped them with no warning. The export of `v2/d.json` also replaces that of `v1/d.json`.
2. **Edits are lost if the working folder is replaced and the terminal then closes.** I removed the
   folder, made it again and added a state. The screen said `NOT SAVED`. After I closed the terminal
   there was no file and no `.unsaved1`, since the last resort is standard output (see rule 8).
3. **An invisible character can still hide a competing arrow,** if it follows a letter outside ASCII.
   `café`, and `café` with U+200D after it, are two events that look the same, so A's arrows for them
   aren't reported. NOTES.md excepts only "emoji and other scripts". U+FE0F after `Ж` is kept too.
4. **`(x) and (not y)` is accepted in a prompt,** as the facts `(x)` and `(not y)`. It's then said to
   compete with `(x) and (y)`, and the table has the case `not (not y) and not (y)`. Like
   `not (x and y)`, that's a reading which nobody means.
5. **A label typed in the event's field makes a new event.** `go [x]` typed there is drawn and
   exported just like `go` with the condition `x`, but two such arrows aren't said to compete.
6. **Arrows with conditions and actions often get no line.** Of 50 random diagrams with 20 states and
   60 arrows, 11 lost a line with short labels. With two facts and an action on each arrow, 32 did, and
   the worst lost 12. One with just 4 states and 6 arrows lost one. They were written below the
   drawing, as NOTES.md allows, but README.md called this rare. The test has only short labels.
7. **Ctrl-Z doesn't save first.** Add a state and press Ctrl-Z within 0.3 s, and the file lacks it
   for as long as the program is suspended, so a commit or a `--print` would miss it. It was saved
   when I closed the terminal.

## 2027-01-09, at c0a49cc

A second review of the same code, where the first didn't look. I ran the built program, and tried:
- job control (Ctrl-Z and then `fg`, `bg`, `kill` or `exit`), pipes, pastes, and clicks on the panel;
- files outside the working folder, folders that are moved or made late, hard links, dangling links,
  long file names, and JSON with unknown or repeated names, a byte-order mark or huge numbers;
- lopsided diagrams: many arrows between two states, a hub, 100 levels of nesting, and 1,000 events;
- 1,000 random sessions with joiners, accents and emoji in names and facts. None panicked, and each
  saved file printed the same text as `w`. In 250 I undid everything, and got the first export back;
- the speed of the lists, the table and a drag with 300 states. No run of keys took much over 1 s.

I found no wrong entry and no lost edit. The six bugs are all in what's shown, worst first, at 80 by
24. Files that the user may not write are still untried, since I too ran as root.

### Bug 1: the table hides rows that fit, and doesn't say so
In a new file, add the states S1 to S20 with `n`. Press `2`, and add the event `go` with `e`. Press
`1`, `d` 14 times, and `2`.

**Right:** the six rows S1 to S6, since there's room for 15. SPEC.md promises the complete table.

**Seen:** only S6, above 14 blank lines, so it looks like the whole table. The other rows come back
one for each press of Up. Likewise, if the terminal is made 50 rows tall in place of the deletions,
it shows S7 to S20 and then blank lines. Nothing ever marks rows that are out of sight, above or
below, though columns get `◄ 6 more` and `►`.

### Bug 2: after a key that makes no edit, the last edit is said to have changed nothing
Open a copy of examples/tcp.json, and press `d` and `4`: `The last edit changed 20 entries`. Press
`1`, `s` and `4`. The `s` makes no edit, since that box is the start already.

**Right:** the same 20 entries. README.md says that `4` shows the last edit's changes, and the last
edit is still the deletion, which the next `u` undoes.

**Seen:** `The last edit changed 0 entries`. The ticket's case 6 does it too: after case 1, renaming
`go` to `go` "makes no edit", but the merge's four changes and the table's `*` are gone. The claims of
`Editor.apply` require an empty list here, so the proofs don't guard against it.

### Bug 3: most arrows between two states get no line, though there's room
Print a file with A and B side by side, and 60 arrows from A to B, for `ev0` to `ev59`:

    python3 -c 'import json; print(json.dumps({"events": [],
      "states": [{"name": n, "column": c, "row": 0} for c, n in enumerate("AB")],
      "arrows": [{"from": "A", "event": f"ev{i}", "to": "B"} for i in range(60)]}))' > two.json

**Right:** a line for all or nearly all. NOTES.md says that an arrow is written below the drawing only
when there's no room, and README.md that with short labels this happens to few, up to 60 in all.

**Seen:** 39 of the 60 are listed as `No room to draw`. Each box is over 120 columns wide, and just
two arrows use its top and two its bottom. With 56 arrows 29 get no line, and with 52 all get one.

### Bug 4: `kill` after Ctrl-Z draws over the shell, and leaves it with no cursor
In bash, open any diagram, press Ctrl-Z, and run `kill %1`. I used tmux.

**Right:** it saves and ends, and leaves the terminal as it was, as SIGTERM does in the foreground.

**Seen:** it saves, but paints the whole editor over the shell's own screen, and leaves the cursor
hidden after it has ended. What's typed next appears on the editor's bottom line. `kill -HUP %1`
paints it too, and so does leaving the shell with `exit`.

### Bug 5: the end of a long problem can't be read either
In a new file, add the state A. With `i`, ignore `segment` under each of `checksum valid and timestamp
fresh`, `seq in window and window open`, `ack acceptable and syn set` and `security matches and fin
set`. Press `3` and Down.

**Right:** all 16 unanswered cases can be read. NOTES.md says that the problem lists them, and wraps.

**Seen:** it stops partway through, at `and security`, and Down, PgDn, End and the wheel do nothing.
`v` in the table and the export do have them all. This is the first review's bug on a second page,
and README.md names only the Changes page.

### Bug 6: a change lists a case that didn't change
In a new file, add P, and with `i` ignore `go` if `x and y`. Add A inside it with `N`, ignore `go`
there if `not y`, and press `4`.

**Right:** the case where both `x` and `y` hold is left out. NOTES.md says that a change leaves out
the cases that are the same before and after, and `x and y` means the same as `y and x`.

**Seen:** it's on both sides, as `[y and x] ignored (from P)` and `was [x and y] ignored (from P)`.

### For the owner to decide
1. **A slide that moves nothing on the screen is still an edit.** With A and B side by side, add a
   state, undo that, and press `H` on A. The drawing is the same, but `U` says `Nothing to redo`.
2. **A save parts the file from its hard links,** with no warning. The other name keeps the old diagram.
