#!/usr/bin/env python3
"""Types ahead of the built program's redraws on a real terminal, stops it, and reads its file."""
import os
import signal
import termios
import time
from concurrent.futures import ThreadPoolExecutor

from harness import Editor, diagram, read, saved_arrow, write


def ring(count):
    arrows = [
        saved_arrow(f"S{at + 1}", event, f"S{(at + step) % count + 1}")
        for at in range(count)
        for event, step in zip("abc", (1, 7, 31))
    ]
    return diagram({f"S{at + 1}": None for at in range(count)}, list("abc"), arrows)


def editing_ring(name):
    write(name, ring(100))
    return Editor(name)


def new_states(count):
    return [f"New{number + 1}" for number in range(count)]


def keys_for(names):
    return "".join(f"n{name}\r" for name in names)


def expect_added(name, added):
    saved, opened = read(name), ring(100)
    names = [state["name"] for state in saved["states"]]
    assert names == [state["name"] for state in opened["states"]] + added, f"{name} ends in {names[99:]}"
    assert saved["arrows"] == opened["arrows"]


def twenty_states(how, has_rival):
    name = f"{how.name}-{has_rival}.json"
    editor = editing_ring(name)
    if has_rival:
        write(name, ring(40))
    editor.type(keys_for(new_states(20)) + "nHalf")
    time.sleep(1)
    editor.stop(how)
    expect_added(name + ".unsaved1" if has_rival else name, new_states(20))
    assert read(name) == ring(40) if has_rival else not os.path.exists(name + ".unsaved1")


def keys_during_a_redraw(how):
    name = f"{how.name}-during.json"
    editor = editing_ring(name)
    for state in new_states(4):
        editor.type(keys_for([state]))
        time.sleep(0.3)
    editor.stop(how)
    expect_added(name, new_states(4))


def second_interrupt():
    editor = editing_ring("signals.json")
    editor.type(keys_for(new_states(3)))
    editor.process.send_signal(signal.SIGINT)
    time.sleep(0.3)
    editor.stop(signal.SIGINT)
    expect_added("signals.json", new_states(3))


def terminal_that_takes_no_output():
    editor = editing_ring("stuck.json")
    termios.tcflow(editor.its_end, termios.TCOOFF)
    editor.type(keys_for(new_states(2)))
    editor.stop(signal.SIGTERM)
    expect_added("stuck.json", new_states(2))


with ThreadPoolExecutor(4) as pool:
    stops = [signal.SIGHUP, signal.SIGTERM]
    runs = [pool.submit(twenty_states, how, has_rival) for how in stops for has_rival in [False, True]]
    runs += [pool.submit(keys_during_a_redraw, how) for how in stops]
    runs += [pool.submit(second_interrupt), pool.submit(terminal_that_takes_no_output)]
    for run in runs:
        run.result()
