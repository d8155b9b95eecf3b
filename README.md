# statenest

Draw a protocol's states inside one another, join them with arrows named for events, and get the
table of what every event does in every state. An arrow from an outer box applies to everything
inside it, unless an inner arrow overrides it. Unanswered events, unreachable states and competing
arrows are highlighted as you draw.

```
                             ╔ Open ══════════════════════════════════════╗
┌─────────────┐              ║  ┌───────────┐         ┌────────────────┐  ║
│ ● Closed ?3 ├─ open ──────►║  │ ● Idle ?2 ├─ send ─►│ Busy ?2        │  ║
│             │◄──── close ──╢  │           │◄─ done ─┤ close: ignored │  ║
└─────────────┘              ║  └───────────┘         └────────────────┘  ║
                             ╚════════════════════════════════════════════╝
```

`●` marks a box's start state, `?2` counts unanswered events, and `✗` marks a competing arrow.
No name is refused for looking like one of those, so one such as `✗go` or `B ?2` can mislead in the
drawing. The list of problems decides.

## Conditions and actions

An arrow may have a condition and an action, and is then labeled `RST [passive] / send ACK`. A
condition is yes-or-no facts joined by `and`, each with or without `not`. One event's arrows can
name up to eight facts. Where an inner condition fails, an outer arrow applies, so an entry is split
into cases, and the other half of an "if" shows up as unanswered if nothing covers it:

    SYN-RCVD  RST [passive]      → LISTEN  SYN-RCVD
    SYN-RCVD  RST [not passive]  → CLOSED  Opening

Round brackets are only part of a fact's name, as in `len(data) > 0`, and can't group facts. So a
prompt refuses a fact whose round brackets don't pair up, as in `not (x and y)`. A file that already
has one still opens, and that condition is still the facts `(x` and `y)`.

A condition and an action have their own fields, so a prompt refuses a new event whose name has `[`,
`]` or ` / `, as in `go [x]`. A file that already has one still opens. There it's an event apart from
`go`, and its arrows don't compete with those of `go` until you merge the two.

Two arrows from one box compete just when their conditions can hold together. On the screen, a split
entry is one cell, such as `2 cases`, with `?` if any is unanswered and `✗` if arrows compete in any.
In the file, an arrow has the optional texts `condition` and `action`.

## Running it

    stet build
    tmp/main session.json                  # edits this diagram, which may be new
    tmp/main examples/tcp.json --print     # prints the drawing, the table and the problems

Every edit is saved as you go. `w` exports the same text as `--print`, to `session.json.txt` in the
working folder, unless a file that isn't an export has that name. If the export that's there may
have been edited, or is another diagram's, `w` only warns, and a second `w` replaces it.

| Where | Keys |
|-|-|
| Anywhere | `1` drawing, `2` table, `3` problems, `4` the last edit's changes, `u` undo, `U` redo, `w` export, `?` keys, `q` quit |
| Drawing | Arrows or Tab select a box, and `h` `j` `k` `l` scroll |
| | `n` new state beside it, `N` inside it, `r` rename, `d` delete, `s` make it the start state |
| | `a` draw an arrow, `i` ignore an event, `x` remove an arrow, `c` change its condition and action |
| | In an arrow's prompt, Tab moves between the fields, and Enter accepts them all |
| | `m` drag it into another box, `H` `J` `K` `L` slide it within its own |
| Table | Arrows choose an entry, `a` answers it with an arrow, `i` ignores it, Enter shows its source |
| | `v` read all of its cases, `e` new event, `r` rename the event or merge it, `d` delete it |

If the table's rows don't all fit, `▲ 5 more` and `▼ 5 more` count those above and below.

To drag, press `m`, choose a box (or `t` for the top level), and press Enter. The mouse drags too.
The entries that would change are listed on the way, and those that did are marked `*` in the table.

To merge two events, such as `rst` and `RST`, rename one to the other in the table. Its arrows go to
the other event, and its column goes. That's one edit, which lists the entries that it changed or
removed. Two arrows that would be exact copies become one, the older. A merge is refused if the two
events name more than eight facts between them.

Redrawing after an edit takes about 0.2 s with 30 states and 80 arrows, 1 to 2 s with 100 and 300,
and 5 to 10 s with 300 and 900, where an export needs about 700 MB. Eight facts can split an entry
into 256 cases. If 300 states all inherit those, that adds about 0.5 s and 120 MB for each such event.

You can type ahead of the redraws. If the terminal closes, or a signal such as SIGTERM comes, the
program makes and saves all the edits that are waiting before it ends, which takes a redraw for
each. Keys can still be lost before they reach it: those typed before the first drawing appears,
those on their way as the terminal closes (over SSH, say), and those that come more than 0.1 s after
a signal. SIGKILL or a power cut loses the edits that are waiting. If the last save fails, the
diagram goes to `FILE.unsaved1` in the working folder, so look there after closing the terminal.

In a crowded drawing, an arrow that finds no room is written below it. With short labels, that
happens to few arrows up to 60 in all. With long conditions and actions it's common at that size, and
can happen with as few as six arrows.

## How sure it is

These rules are proved, for every diagram.

The table:
- It has exactly one entry for each innermost state and event, and every state that an entry leads
  to has a row. Building it always ends, without a panic.
- For every combination of facts, exactly one case of each entry applies. It gives the answer of the
  innermost box with an arrow whose condition holds. It's unanswered just when no box at or around
  the state has such an arrow.
- If several of that box's arrows apply, the case holds them all, with their actions, and picks none.

The problems:
- An arrow competes just when another from its box, for its event, can apply together with it.
- Each of these is listed once, and nothing else is:
  - a box and event with competing arrows, even if inner arrows hide them
  - an entry with unanswered cases, with just the combinations that are unanswered
  - a state that no run of events reaches from the start, or a box that holds only such states

Edits:
- After any edit, the boxes nest properly, no two states or events share a name, and every arrow
  leads to a state that exists. The table, the problems and the drawing are never out of date.
- A move puts a state last in its new box, with its contents. No state, arrow, condition or action is
  lost, and nothing else changes its box or its order. A move is refused just when a box would go
  inside itself, and one into the box that the state is already in changes nothing.
- Making a state the start puts it first in its box, and loses or reorders nothing else.
- A merge loses nothing that an arrow said, and makes nothing up: each box keeps the same targets and
  actions, under the same conditions. Only the renamed event's column goes, and the others keep their
  order. Every event apart from those two keeps its answers. A merge that's refused changes nothing.
- An edit, an undo or a redo lists just the entries that changed, once each: those that were added or
  removed, or that answer some combination of facts differently. A merge lists its changes too, but a
  plain rename lists none. A step that's refused, or leaves the diagram as it was, keeps the last
  edit's list.
- A drag's preview is never out of date, and a drop into another box lists the same changes.
- Undo goes back one edit at a time, and redo comes forward again. After a new edit, there's nothing
  to redo.

The screen:
- The rows that are picked for the table's page include the cursor's, and are all of them if they fit
  below the events' names. Drawing them, and counting the rest, is only tested.

What the proofs leave out:
- They don't know what a fact means, and take it that any combination can hold at any time. So
  `n > 0` and `n = 0` count as able to hold together. Arrows with those conditions compete, and a
  state counts as reachable even if the only way there needs both.
- They're about what the program works out, and not how it's drawn or put into words.
- They rule out a panic only in building the table.

Only tested:
- That each of the other edits does what it says, and that the editor makes the edit that it's
  asked for. Generated runs of every kind of edit, with undos and redos, are compared with a plain
  model: the states, arrows, table, problems and changes.
- That an entry is split on just the facts that its answer depends on, and in the right order.
- Reading a condition from its text, and refusing a bad one, a ninth fact or a copy of an arrow.
- That a prompt refuses a label as a new event's name.
- That a rename becomes a merge just when another event has the name, that merged arrows keep their
  age and leave no copies, and that a merge is refused just for a ninth fact.
- The drawing. Tests follow each arrow through the text and read each box's marks, and compare what
  they read with the diagram and its problems. In a fixed set of random diagrams with short
  labels, one of each size from 20 to 80 arrows, at most 1 arrow in 100 may lack a line, and at most
  1 in 10 in any one.
- The keys, the mouse, and the words on the screen and in the export. Scripts check the printed
  table and problems of large diagrams, and of events with eight facts, against a second model.
- Saving and opening, including a crash during a save, a save that fails after it has replaced the
  file, a full disk, several editors on one file, and that other files are left alone.
- That every line of a long change, problem or arrow can be scrolled into sight in its list.
- That `w` warns before it replaces an export that may have been edited.
- That the edits which were typed ahead are saved when the terminal closes or a signal comes.
- That names which differ only in invisible characters, or in the kind of space, are one name. But
  a joiner or a selector that follows a character outside ASCII is kept, and makes a different name.

Checked as it runs: a file is opened by making the edits that would build it, so one that breaks a
rule is refused. The rules about round brackets and an event's name are for prompts alone.
