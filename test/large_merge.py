#!/usr/bin/env python3
"""Merges two events of a large diagram on a real terminal, and opens the file that's saved."""
from harness import Editor, diagram, printed, saved_arrow, write

CTRL_U = "\x15"


def in_one_box(events, arrows):
    return diagram({"Box": None, **{f"S{at}": "Box" for at in range(300)}}, events, arrows, columns=15)


def inherited(event, numbers):
    return [saved_arrow("Box", event, f"S{n}", condition=f"fact {n}") for n in numbers]


def after_typing(name, keys):
    editor = Editor(name)
    editor.type(keys)
    editor.quit()
    return printed(name)


# The events have two arrows in common, and all eight facts between them, so each of the 300 states
# comes to inherit 256 cases.
others = [saved_arrow(f"S{at}", "go", f"S{at + 1}") for at in range(50)]
resets = inherited("rst", range(5)) + inherited("RST", range(3, 8))
write("drafted.json", in_one_box(["rst", "go", "RST"], resets + others))
write("redrawn.json", in_one_box(["go", "RST"], inherited("RST", range(8)) + others))

merge = f"2r{CTRL_U}RST\r"
drafted = printed("drafted.json")
assert after_typing("drafted.json", merge + "u") == drafted
assert after_typing("drafted.json", merge) == printed("redrawn.json")
