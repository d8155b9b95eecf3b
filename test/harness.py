"""What the scripts share: diagram files, and the ways to run the built program."""
import json
import os
import re
import select
import signal
import subprocess
from collections import Counter

PROGRAM = os.environ["PROGRAM"]


def saved_arrow(source, event, target, **clauses):
    return {"from": source, "event": event, "to": target, **clauses}


def diagram(parents, events, arrows, columns=3):
    """Returns a file's contents. `parents` maps each state to its box, which it fills row by row."""
    states, counts = [], Counter()
    for name, parent in parents.items():
        row, column = divmod(counts[parent], columns)
        counts[parent] += 1
        states.append({"name": name, "inside": parent, "column": column, "row": row})
    return {"events": events, "states": states, "arrows": arrows}


def write(name, contents):
    with open(name, "w") as file:
        json.dump(contents, file)


def read(name):
    with open(name) as file:
        return json.load(file)


def printed(name):
    return subprocess.run([PROGRAM, name, "--print"], check=True, capture_output=True, timeout=120).stdout.decode()


def sections(export):
    """Returns the drawing, the cells of each line of the table, and the problems."""
    drawing, table, problems = re.split("\nTABLE\n|\nPROBLEMS\n", export)
    lines = [re.split(r" {2,}", line) for line in table.strip().splitlines()[1:]]
    return drawing, lines, problems.strip().splitlines()


class Editor:
    """The program, once it has drawn this file on a terminal of its own."""

    def __init__(self, name):
        self.terminal, self.its_end = os.openpty()
        # The first terminal that a new session opens is the one whose closing sends it SIGHUP.
        command = ["sh", "-c", 'exec "$0" "$1" <>"$2" >&0 2>&0', PROGRAM, name, os.ttyname(self.its_end)]
        self.process = subprocess.Popen(command, start_new_session=True)
        shown = b""
        while b"q quit" not in shown:
            output = self.output(60)
            if not output:
                self.process.kill()
            assert output, "it drew nothing"
            shown += output

    def output(self, seconds):
        """Returns what the program draws next, or nothing if that takes this long."""
        return os.read(self.terminal, 65536) if select.select([self.terminal], [], [], seconds)[0] else b""

    def type(self, keys):
        os.write(self.terminal, keys.encode())

    def quit(self):
        try:
            self.type("q")
            # Read to the end, since it can't end while the terminal's buffer is full.
            for _ in range(2400):
                if self.process.poll() is not None:
                    break
                self.output(0.1)
            assert self.process.poll() == 0
        finally:
            self.process.kill()

    def stop(self, how):
        """Stops it with a signal, or for SIGHUP by closing its terminal."""
        if how == signal.SIGHUP:
            os.close(self.terminal)
        else:
            self.process.send_signal(how)
        try:
            assert self.process.wait(240) == -how, f"it ended with {self.process.returncode}"
        finally:
            self.process.kill()
