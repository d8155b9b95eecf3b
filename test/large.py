#!/usr/bin/env python3
"""Prints large and odd diagrams with the built program, and checks the table and the problems of each."""
import random
import re

from harness import diagram, printed, saved_arrow, sections, write


def expected_table(parents, events, arrows):
    first_child = {}
    for state, parent in parents.items():
        first_child.setdefault(parent, state)

    def landing(state):
        while state in first_child:
            state = first_child[state]
        return state

    targets = {}
    for source, event, target in arrows:
        targets.setdefault((source, event), []).append("→ " + landing(target))

    for state in parents:
        if state in first_child:
            continue
        for event in events:
            box = state
            while box is not None and (box, event) not in targets:
                box = parents[box]
            if box is None:
                yield [state, event, "? unanswered"]
            else:
                found = targets[box, event]
                yield [state, event, ("✗ " if len(found) > 1 else "") + " or ".join(found), box]


def expected_problems(parents, arrows, table):
    targets = {}
    for source, event, target in arrows:
        targets.setdefault((source, event), []).append("→ " + target)
    for (source, event), rivals in targets.items():
        if len(rivals) > 1:
            yield f"{source} has competing arrows for {event}: {' or '.join(rivals)}"

    leads = {}
    for state, event, result, *_ in table:
        leads.setdefault(state, []).extend(re.findall(r"→ (\S+)", result))
        if result == "? unanswered":
            yield f"{state} doesn't answer {event}"

    start = None
    while start in parents.values():
        start = next(state for state, parent in parents.items() if parent == start)
    reached, waiting = set(), [start]
    while waiting:
        state = waiting.pop()
        if state is not None and state not in reached:
            reached.add(state)
            waiting += leads.get(state, []) + [parents[state]]
    for state in parents.keys() - reached:
        yield f"{state} is unreachable"


def check(parents, events, arrows):
    write("large.json", diagram(parents, events, [saved_arrow(*arrow) for arrow in arrows]))
    drawing, entries, problems = sections(printed("large.json"))
    expected = list(expected_table(parents, events, arrows))
    assert sorted(entries) == sorted(expected)
    findings = sorted(expected_problems(parents, arrows, expected))
    assert sorted(problems) == (findings or ["None"])

    # Every arrow is in the drawing once: as a line, inside its box, or written below.
    heads = len(re.findall("[►◄▲▼]", drawing))
    assert heads + drawing.count(": to itself") + drawing.count("No room to draw") == len(arrows)
    written = re.findall(r"No room to draw: (\S+) -- ✗?(\S+) --> (\S+)", drawing)
    assert len(set(written) & set(arrows)) == drawing.count("No room to draw")


def crowded(state_count, event_count, arrow_count):
    rng = random.Random(1)
    parents, boxes = {}, [None]
    for number in range(state_count):
        parents[f"S{number}"] = rng.choice(boxes)
        if rng.random() < 0.15:
            boxes.append(f"S{number}")
    names, events = list(parents), [f"e{number}" for number in range(event_count)]
    arrows = {(rng.choice(names), rng.choice(events), rng.choice(names)) for _ in range(arrow_count)}
    return parents, events, sorted(arrows)


check(*crowded(200, 40, 600))

deep = {f"S{level}": f"S{level - 1}" if level else None for level in range(200)}
check(deep, ["in", "out"], [("S0", "in", "S199"), ("S199", "out", "S0")])

long_name = "待機" * 1000
check({"A": None, long_name: None}, [long_name], [("A", long_name, long_name)])
