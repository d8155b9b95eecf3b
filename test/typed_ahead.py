#!/usr/bin/env python3
"""Types ahead of the built program's redraws on a real terminal, stops it, and reads its file."""
import json
import os
import select
import signal
import subprocess
import termios
import time
from concurrent.futures import ThreadPoolExecutor

PROGRAM = os.environ["PROGRAM"]


def ring(count):
    states = [{"name": f"S{at + 1}", "inside": None, "column": at % 3, "row": at // 3} for at in range(count)]
    arrows = [
        {"from": f"S{at + 1}", "event": event, "to": f"S{(at + step) % count + 1}"}
        for at in range(count)
        for event, step in zip("abc", (1, 7, 31))
    ]
    return {"events": list("abc"), "states": states, "arrows": arrows}


def write(name, diagram):
    with open(name, "w") as file:
        json.dump(diagram, file)


def read(name):
    with open(name) as file:
        return json.load(file)


class Editor:
    """The program, once it has drawn the ring of 100 on a terminal of its own."""

    def __init__(self, name):
        write(name, ring(100))
        self.terminal, self.its_end = os.openpty()
        # The first terminal that a new session opens is the one whose closing sends it SIGHUP.
        command = ["sh", "-c", 'exec "$0" "$1" <>"$2" >&0 2>&0', PROGRAM, name, os.ttyname(self.its_end)]
        self.process = subprocess.Popen(command, start_new_session=True)
        shown = b""
        while b"q quit" not in shown:
            assert select.select([self.terminal], [], [], 60)[0], "it drew nothing"
            shown += os.read(self.terminal, 65536)

    def type(self, keys):
        os.write(self.terminal, keys.encode())

    def stop(self, how):
        if how == signal.SIGHUP:
            os.close(self.terminal)
        else:
            self.process.send_signal(how)
        try:
            assert self.process.wait(240) == -how, f"it ended with {self.process.returncode}"
        finally:
            self.process.kill()


def new_states(count):
    return [f"New{number + 1}" for number in range(count)]


def keys_for(names):
    return "".join(f"n{name}\r" for name in names)


def expect_added(name, added):
    saved, opened = read(name), ring(100)
    names = [state["name"] for state in saved["states"]]
    assert names == [state["name"] for state in opened["states"]] + added, f"{name} ends in {names[99:]}"
    assert saved["arrows"] == opened["arrows"]


def twenty_states(how, has_rival):
    name = f"{how.name}-{has_rival}.json"
    editor = Editor(name)
    if has_rival:
        write(name, ring(40))
    editor.type(keys_for(new_states(20)) + "nHalf")
    time.sleep(1)
    editor.stop(how)
    expect_added(name + ".unsaved1" if has_rival else name, new_states(20))
    assert read(name) == ring(40) if has_rival else not os.path.exists(name + ".unsaved1")


def keys_during_a_redraw(how):
    name = f"{how.name}-during.json"
    editor = Editor(name)
    for state in new_states(4):
        editor.type(keys_for([state]))
        time.sleep(0.3)
    editor.stop(how)
    expect_added(name, new_states(4))


def second_interrupt():
    editor = Editor("signals.json")
    editor.type(keys_for(new_states(3)))
    editor.process.send_signal(signal.SIGINT)
    time.sleep(0.3)
    editor.stop(signal.SIGINT)
    expect_added("signals.json", new_states(3))


def terminal_that_takes_no_output():
    editor = Editor("stuck.json")
    termios.tcflow(editor.its_end, termios.TCOOFF)
    editor.type(keys_for(new_states(2)))
    editor.stop(signal.SIGTERM)
    expect_added("stuck.json", new_states(2))


with ThreadPoolExecutor(4) as pool:
    stops = [signal.SIGHUP, signal.SIGTERM]
    runs = [pool.submit(twenty_states, how, has_rival) for how in stops for has_rival in [False, True]]
    runs += [pool.submit(keys_during_a_redraw, how) for how in stops]
    runs += [pool.submit(second_interrupt), pool.submit(terminal_that_takes_no_output)]
    for run in runs:
        run.result()
