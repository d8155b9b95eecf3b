#!/usr/bin/env python3
"""Prints diagrams with eight facts for each event, and checks every case and problem against a model."""
import itertools
import random
from collections import namedtuple

from harness import diagram, printed, saved_arrow, sections, write

# `terms` maps each fact to whether it has to be true.
Arrow = namedtuple("Arrow", "source event target terms action")


def bracketed(terms):
    return "[" + " and ".join(fact if is_true else "not " + fact for fact, is_true in terms.items()) + "]"


def result(target, action):
    return ("→ " + target if target else "ignored") + (" / " + action if action else "")


def cases(facts, answers, given):
    """`answers` has the answer for each tuple of the facts' values in which `given` holds."""
    for at, fact in enumerate(facts):
        flipped = (answers.get(now[:at] + (not now[at],) + now[at + 1:], answers[now]) for now in answers)
        if list(flipped) != list(answers.values()):
            for value in True, False:
                half = {now: answer for now, answer in answers.items() if now[at] == value}
                yield from cases(facts, half, {**given, fact: value})
            return
    yield given, next(iter(answers.values()))


def entry(levels, landing):
    """`levels` has the arrows of the state and of each box around it."""
    facts = list(dict.fromkeys(fact for own in levels for arrow in own for fact in arrow.terms))

    def answer(now):
        for own in levels:
            applying = [arrow for arrow in own if arrow.terms.items() <= now.items()]
            if applying:
                results = [result(landing(arrow.target), arrow.action) for arrow in applying]
                return [("✗ " if len(results) > 1 else "") + " or ".join(results), applying[0].source]
        return ["? unanswered"]

    values = itertools.product([True, False], repeat=len(facts))
    return list(cases(facts, {now: answer(dict(zip(facts, now))) for now in values}, {}))


def expected(parents, events, arrows):
    """Returns the table's lines, and the problems other than unreachable states."""
    def landing(state):
        inside = [child for child, parent in parents.items() if state and parent == state]
        return landing(inside[0]) if inside else state

    landings = {state: landing(state) for state in parents}
    table, problems = [], []
    for state, event in itertools.product(parents, events):
        levels, box = [], state
        while box:
            levels.append([arrow for arrow in arrows if (arrow.source, arrow.event) == (box, event)])
            box = parents[box]

        def can_meet(a, b):
            return a is not b and all(b.terms.get(fact, value) == value for fact, value in a.terms.items())

        rivals = [a for a in levels[0] if any(can_meet(a, b) for b in levels[0])]
        if rivals:
            listed = [(bracketed(a.terms) + " " if a.terms else "") + result(a.target, a.action) for a in rivals]
            problems.append(f"{state} has competing arrows for {event}: {' or '.join(listed)}")
        if landings[state] != state:
            continue

        split = entry(levels, landings.get)
        table += [[state, event + (" " + bracketed(terms) if terms else "")] + answer for terms, answer in split]
        gaps = [bracketed(terms) for terms, answer in split if answer == ["? unanswered"]]
        if gaps:
            problems.append(f"{state} doesn't answer {event}" + ("" if gaps == ["[]"] else " " + " or ".join(gaps)))
    return table, problems


def check(parents, events, arrows):
    saved = [saved_arrow(a.source, a.event, a.target, condition=bracketed(a.terms)[1:-1], action=a.action) for a in arrows]
    write("cases.json", diagram(parents, events, saved, columns=5))
    _, printed_lines, problems = sections(printed("cases.json"))
    lines, findings = expected(parents, events, arrows)

    # The sort is stable, so each state's cases have to be in order.
    assert sorted(printed_lines, key=lambda line: line[0]) == sorted(lines, key=lambda line: line[0])
    assert sorted(line for line in problems if "unreachable" not in line) == sorted(findings)


def tangled(seed):
    rng = random.Random(seed)
    parents = {}
    for number in range(10):
        parents[f"S{number}"] = rng.choice([None, *list(parents)[-3:]])
    names, events, arrows = list(parents), ["go", "stop"], []
    for _ in range(40):
        terms = {f"fact {number}": rng.random() < 0.5 for number in rng.sample(range(8), rng.choice([0, 1, 2, 2, 3, 8]))}
        arrow = Arrow(rng.choice(names), rng.choice(events), rng.choice([None, *names[:3]]), terms, rng.choice([None, "log"]))
        if arrow not in arrows:
            arrows.append(arrow)
    return parents, events, arrows


for seed in range(20):
    check(*tangled(seed))

# Each of 300 states inherits all 256 cases.
inside = {f"S{number}": "Box" for number in range(300)}
check({"Box": None, **inside}, ["go"], [Arrow("Box", "go", f"S{n}", {f"fact {n}": True}, f"send {n}") for n in range(8)])
