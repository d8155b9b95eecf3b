#!/usr/bin/env python3
"""Merges two events of a large diagram on a real terminal, and opens the file that's saved."""
import json
import os
import select
import subprocess

PROGRAM = os.environ["PROGRAM"]


def write(name, events, arrows):
    inside = [{"name": f"S{at}", "inside": "Box", "column": at % 15, "row": at // 15} for at in range(300)]
    states = [{"name": "Box", "column": 0, "row": 0}, *inside]
    with open(name, "w") as file:
        json.dump({"events": events, "states": states, "arrows": arrows}, file)


def inherited(event, numbers):
    return [{"from": "Box", "event": event, "to": f"S{n}", "condition": f"fact {n}"} for n in numbers]


def printed(name):
    return subprocess.run([PROGRAM, name, "--print"], check=True, capture_output=True, timeout=120).stdout


def after_typing(name, keys):
    terminal, its_end = os.openpty()
    process = subprocess.Popen([PROGRAM, name], stdin=its_end, stdout=its_end, start_new_session=True)
    try:
        shown = b""
        while b"q quit" not in shown:
            assert select.select([terminal], [], [], 120)[0], "it drew nothing"
            shown += os.read(terminal, 65536)
        os.write(terminal, keys.encode() + b"q")

        # Read to the end, since it can't end while the terminal's buffer is full.
        for _ in range(2400):
            if process.poll() is not None:
                break
            if select.select([terminal], [], [], 0.1)[0]:
                os.read(terminal, 65536)
        assert process.poll() == 0
    finally:
        process.kill()
    return printed(name)


# The events have two arrows in common, and all eight facts between them, so each of the 300 states
# comes to inherit 256 cases.
others = [{"from": f"S{at}", "event": "go", "to": f"S{at + 1}"} for at in range(50)]
write("drafted.json", ["rst", "go", "RST"], inherited("rst", range(5)) + inherited("RST", range(3, 8)) + others)
write("redrawn.json", ["go", "RST"], inherited("RST", range(8)) + others)

merge = "2r\x15RST\r"
drafted = printed("drafted.json")
assert after_typing("drafted.json", merge + "u") == drafted
assert after_typing("drafted.json", merge) == printed("redrawn.json")
