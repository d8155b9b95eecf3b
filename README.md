# statenest

statenest is a terminal program for finding the cases that a protocol's diagram forgot. You draw
states as boxes, nest related ones inside larger boxes, and join them with arrows named for events.
It builds the table of what every event does in every state, and highlights unanswered events,
unreachable states and competing arrows as you draw. An arrow from an outer box applies to everything
inside it, unless an inner arrow overrides it.

## A first diagram

Build the program, and open a file that doesn't exist yet:

    stet build
    tmp/main link.json

Then type these keys, with no spaces between them. Capital letters matter.

| Keys | What they do |
|-|-|
| `n` `Closed` Enter `n` `Open` Enter | Add two states. |
| `N` `Idle` Enter | Add a state inside Open. |
| Tab `a` `open` Enter Tab Enter | Select Closed, and draw the arrow `open` to Open. |
| Tab `a` `close` Enter Shift-Tab Enter | Select Open, and draw `close` back to Closed. |
| `n` `Busy` Enter | Add a state beside Open. |
| `m` Tab Tab | Drag Busy over Open. The panel says `Busy on close: → Closed (from Open), was ? unanswered`. |
| Enter | Drop it there. |
| `a` `done` Enter Shift-Tab Enter | Draw `done` from Busy to Idle. |
| `i` `close` Enter | Make Busy ignore `close`, which overrides Open's arrow. |
| Shift-Tab `a` `send` Enter Tab Enter | Select Idle, and draw `send` to Busy. |
| `w` `q` | Export, and quit. |

The diagram is saved in `link.json`, and its export, `link.json.txt`, begins with this drawing:

```
                             ╔ Open ══════════════════════════════════════╗
┌─────────────┐              ║  ┌───────────┐         ┌────────────────┐  ║
│ ● Closed ?3 ├─ open ──────►║  │ ● Idle ?2 ├─ send ─►│ Busy ?2        │  ║
│             │◄──── close ──╢  │           │◄─ done ─┤ close: ignored │  ║
└─────────────┘              ║  └───────────┘         └────────────────┘  ║
                             ╚════════════════════════════════════════════╝
```

`●` marks a box's start state, where an arrow to that box leads, and `?2` counts unanswered events.
`✗` would mark a competing arrow. The table comes next, and then a list of the problems, which here
are the seven unanswered entries.

```
State   Event  Result        Arrow from
Closed  open   → Idle        Closed
Closed  close  ? unanswered
Closed  done   ? unanswered
Closed  send   ? unanswered
Idle    open   ? unanswered
Idle    close  → Closed      Open
Idle    done   ? unanswered
Idle    send   → Busy        Idle
Busy    open   ? unanswered
Busy    close  ignored       Busy
Busy    done   → Idle        Busy
Busy    send   ? unanswered
```

`--print` writes the same text without opening the editor. For a larger example, run
`tmp/main examples/tcp.json --print`.

## Using the editor

| Where | Keys |
|-|-|
| Anywhere | `1` drawing, `2` table, `3` problems, `4` the last edit's changes, `u` undo, `U` redo, `w` export, `?` keys, `q` quit |
| Drawing | Arrows or Tab select a box, and `h` `j` `k` `l` scroll |
| | `n` new state beside it, `N` inside it, `r` rename, `d` delete, `s` make it the start state |
| | `a` draw an arrow, `i` ignore an event, `x` remove an arrow, `c` change its condition and action |
| | In an arrow's prompt, Tab moves between the fields, and Enter accepts them all |
| | `m` drag it into another box, `H` `J` `K` `L` slide it within its own |
| Table | Arrows choose an entry, `a` answers it with an arrow, `i` ignores it, Enter shows its source |
| | `v` read all of its cases, `e` new event, `r` rename the event or merge it, `d` delete it |

**Dragging.** Press `m`, choose a box (or `t` for the top level), and press Enter. The mouse drags
too. The entries that would change are listed on the way, and those that did are marked `*` in the
table.

**Conditions and actions.** An arrow may have a condition and an action, and is then labeled
`RST [passive] / send ACK`. Each has its own field in the prompt, and in the file they're an arrow's
optional texts `condition` and `action`. A condition is yes-or-no facts joined by `and`, each with or
without `not`. Two arrows from one box compete just when their conditions can hold together. Where an
inner condition fails, an outer arrow applies, so an entry is split into cases, and the other half of
an "if" shows up as unanswered if nothing covers it:

    SYN-RCVD  RST [passive]      → LISTEN  SYN-RCVD
    SYN-RCVD  RST [not passive]  → CLOSED  Opening

On the screen, a split entry is one cell, such as `2 cases`, with `?` if any is unanswered and `✗` if
arrows compete in any.

**Merging.** To merge two events, such as `rst` and `RST`, rename one to the other in the table. Its
arrows go to the other event, and its column goes. Two arrows that would be exact copies become one,
the older.

**Saving and exporting.** Every edit is saved as you go, and you can type ahead of the redraws. If the
terminal closes, or a signal such as SIGTERM comes, the program makes and saves the edits that are
waiting before it ends, which takes a redraw for each. If the last save fails, the diagram goes to
`FILE.unsaved1` in the working folder, so look there after closing the terminal. `w` exports to
`FILE.txt` in the working folder, unless a file that isn't an export has that name. If the export
that's there may have been edited, or is another diagram's, `w` only warns, and a second `w` replaces
it.

## Limits

- A diagram can be any size, but redrawing after an edit takes about 0.2 s with 30 states and 80
  arrows, 1 to 2 s with 100 and 300, and 5 to 10 s with 300 and 900, where an export needs about 700 MB.
- One event's arrows can name up to eight facts, so a merge that would give it more is refused. Eight
  can split an entry into 256 cases, which adds about 0.5 s and 120 MB if 300 states inherit them.
- An arrow that gets no line is written below the drawing. That happens to many arrows between one
  pair of states, where 39 of 60 lose their lines. With long conditions and actions, it can happen
  with as few as six arrows.
- Round brackets can't group facts, and are only part of a name, as in `len(data) > 0`. A prompt
  refuses `not (x and y)`, but `(x) and (not y)` names the facts `(x)` and `(not y)`.
- A name such as `✗go` or `B ?2` can mislead in the drawing, and the list of problems decides. An
  invisible joiner or selector after a character outside ASCII makes a different name.
- A change can list an unchanged case whose facts come in another order.
- In the table, `◄ 5 more` covers the start of an event's name if the states' names are short.
- Keys are lost if they come before the first drawing, are on their way as the terminal closes, or
  come more than 0.1 s after a signal. SIGKILL or a power cut loses the edits that are waiting.
- Ctrl-Z doesn't first save the last 0.3 s of edits, and `kill` after it paints over the shell.
- If neither the file nor the working folder can be written, closing the terminal loses the edits,
  where `q` prints them.
- A save parts the file from its hard links.

## What is proved

These rules are proved for every diagram.

The table:
- It has exactly one entry for each innermost state and event, and every state that an entry leads
  to has a row. Building it always ends, without a panic.
- For every combination of facts, exactly one case of each entry applies. It gives the answer of the
  innermost box with an arrow whose condition holds. It's unanswered just when no box at or around
  the state has such an arrow.
- If several of that box's arrows apply, the case holds them all, with their actions, and picks none.
- The rows that are picked for the table's page include the cursor's, and are all of them if they fit
  below the events' names. Drawing them, and counting the rest, is only tested.

The problems:
- An arrow competes just when another from its box, for its event, can apply together with it.
- Each of these is listed once, and nothing else is:
  - a box and event with competing arrows, even if inner arrows hide them
  - an entry with unanswered cases, with just the combinations that are unanswered
  - a state that no run of events reaches from the start, or a box that holds only such states

Edits:
- After any edit, the boxes nest properly, no two states or events share a name, and every arrow
  leads to a state that exists. The table, the problems and the drawing are never out of date.
- A move puts a state last in its new box, with its contents. No state, arrow, condition or action is
  lost, and nothing else changes its box or its order. A move is refused just when a box would go
  inside itself, and one into the box that the state is already in changes nothing.
- Making a state the start puts it first in its box, and loses or reorders nothing else.
- A merge loses nothing that an arrow said, and makes nothing up: each box keeps the same targets and
  actions, under the same conditions. Only the renamed event's column goes, and the others keep their
  order. Every event apart from those two keeps its answers. A merge that's refused changes nothing.
- An edit, an undo or a redo lists just the entries that changed, once each: those that were added or
  removed, or that answer some combination of facts differently. A merge lists its changes too, but a
  plain rename lists none. A step that's refused, or leaves the diagram as it was, keeps the last
  edit's list.
- A drag's preview is never out of date, and a drop into another box lists the same changes.
- Undo goes back one edit at a time, and redo comes forward again. After a new edit, there's nothing
  to redo.

The proofs are about what the program works out, and not how it's drawn or put into words. They rule
out a panic only in building the table. They don't know what a fact means, and take it that any
combination can hold at any time. So arrows with the conditions `n > 0` and `n = 0` compete, and a
state counts as reachable even if the only way there needs both.

## What is only tested

- Each of the other edits does what it says, and the editor makes the edit that it's asked for.
  Generated runs of every kind of edit, with undos and redos, are compared with a plain model of the
  states, arrows, table, problems and changes.
- An entry is split on just the facts that its answer depends on, and in the right order.
- A condition is read from its text. A bad condition, a ninth fact and a copy of an arrow are refused,
  and so is a label that's typed as a new event's name.
- Names that differ only in invisible characters, or in the kind of space, are one name, apart from
  the limit above.
- A rename becomes a merge just when another event has the name. Merged arrows keep their age and
  leave no copies, and a merge is refused just for a ninth fact.
- The drawing shows every arrow and each box's problems. Tests follow each arrow through the text and
  read each box's marks. In a fixed set of random diagrams with short labels, one of each size from 20
  to 80 arrows, at most 1 arrow in 100 may lack a line, and at most 1 in 10 in any one.
- The keys and the mouse do what this page says, and the screen and the export have the right words.
  Scripts check the printed table and problems of large diagrams, and of events with eight facts,
  against a second model.
- Every line of a long change, problem or arrow can be scrolled into sight in its list.
- A saved diagram opens as it was left, and other files are left alone. The tests include a crash
  during a save, a save that fails after it has replaced the file, a full disk, and several editors on
  one file.
- `w` warns before it replaces an export that may have been edited.
- The edits that were typed ahead are saved when the terminal closes or a signal comes.

A file is checked each time it's opened, by making the edits that would build it, so one that breaks a
rule is refused. The rules about round brackets and an event's name are for prompts alone.
