# Notes

## Open questions about the spec
- **Where does an arrow to an outer box lead?** The spec doesn't say. Each box has a start state, as in a statechart, and the arrow leads there. The top level's start state is where the protocol begins.
- **What does the table hold where two arrows compete?** One entry that names both and picks neither. It doesn't fall back on an outer arrow.
- **How does a group say that an event rightly does nothing?** A box can ignore an event. That counts as an arrow in every rule.

## Rules that must always hold
1. The innermost arrow for an event always wins, and an outer box's arrow applies to everything inside it that has none of its own.
2. Two arrows for one event from the same box are always reported, and neither is silently chosen.
3. The table has exactly one entry for each innermost state and event.
4. Every unanswered event and unreachable state is highlighted, and nothing else is.
5. Dragging a state shows exactly the entries that changed, and loses no state or arrow.
6. The drawing tells the truth: a box is drawn inside just the boxes that hold it, and no arrow is left out or joins the wrong boxes.
7. My work isn't lost: a saved diagram opens as I left it, and a file that's damaged, or that someone else has changed, isn't overwritten.
