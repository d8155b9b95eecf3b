# statenest

Draw a protocol's states inside one another, join them with arrows named for events, and get the
table of what every event does in every state. An arrow from an outer box applies to everything
inside it, unless an inner arrow overrides it. Unanswered events, unreachable states and competing
arrows are highlighted as you draw.

```
                             ╔ Open ══════════════════════════════════════╗
┌─────────────┐              ║  ┌───────────┐         ┌────────────────┐  ║
│ ● Closed ?3 ├─ open ──────►║  │ ● Idle ?2 ├─ send ─►│ Busy ?2        │  ║
│             │◄──── close ──╢  │           │◄─ done ─┤ close: ignored │  ║
└─────────────┘              ║  └───────────┘         └────────────────┘  ║
                             ╚════════════════════════════════════════════╝
```

`●` marks a box's start state, `?2` counts unanswered events, and `!` marks a competing arrow.

## Running it

    stet build
    tmp/main session.json                  # edits this diagram, which may be new
    tmp/main examples/tcp.json --print     # prints the drawing, the table and the problems

Every edit is saved as you go. `w` exports the same text as `--print`, to `session.json.txt` in the
working folder.

| Where | Keys |
|-|-|
| Anywhere | `1` drawing, `2` table, `3` problems, `4` the last edit's changes, `u` undo, `U` redo, `w` export, `?` keys, `q` quit |
| Drawing | Arrows or Tab select a box, and `h` `j` `k` `l` scroll |
| | `n` new state beside it, `N` inside it, `r` rename, `d` delete, `s` make it the start state |
| | `a` draw an arrow, `i` ignore an event, `x` remove an arrow |
| | `m` drag it into another box, `H` `J` `K` `L` slide it within its own |
| Table | Arrows choose an entry, `a` answers it with an arrow, `i` ignores it, Enter shows its source |
| | `e` new event, `r` rename the event, `d` delete it |

To drag, press `m`, choose a box (or `t` for the top level), and press Enter. The mouse drags too.
The entries that would change are listed on the way, and those that did are marked `*` in the table.

Redrawing after an edit takes about 0.1 s with 30 states and 80 arrows, and a few seconds with 300
states and 900 arrows. In a crowded drawing, an arrow that finds no room is written below it.

## How sure it is

Proved, for every diagram:
- The innermost arrow for an event wins. An entry is unanswered just when no box at or around the
  state has an arrow for the event.
- The table has exactly one entry for each innermost state and event.
- If the winning box has several arrows for an event, the entry holds them all and picks none. Every
  such clash is among the problems, even if inner arrows hide it.
- Comparing two tables lists every entry that differs, and no other.
- Moving a state loses no state or arrow.

Checked as it runs, and tested: every arrow leads to a state that exists.

Only tested:
- That a moved state ends up in the right box, and that the lists of unanswered events and
  unreachable states are right. These are compared with a plain model, on generated edits.
- The drawing. A test follows each arrow through the text, and compares what it reads with the diagram.
- The keys, the mouse, undo, the words on the screen and in the export, and which two tables are
  compared for a drag.
- Saving and opening, including a crash during a save, a full disk and several editors on one file.
