#!/usr/bin/env python3
"""Signals the built program, PROGRAM, on terminals that have frozen, and checks what it saved.

This is in Python because Stet's exec can't halt a terminal's output.
"""
import concurrent.futures
import fcntl
import os
import pathlib
import re
import select
import shutil
import signal
import struct
import subprocess
import sys
import tempfile
import termios
import time

# This shop is at day 166 08:00.
OLD_SAVE = pathlib.Path(__file__).resolve().parent.parent / "src/old_saves/commissions.save"
SIGNALS = [signal.SIGTERM, signal.SIGHUP, signal.SIGINT, signal.SIGQUIT]
SECONDS_TO_END = 12
ENTERS_FULL_SCREEN = r"\[\?1049h"
LEAVES_FULL_SCREEN = r"\[\?1049l"


def be_the_shell(folder):
    """Runs the game as the terminal's foreground job, and prints its id and then how it ended."""
    fcntl.ioctl(0, termios.TIOCSCTTY, 0)
    pid = os.fork()
    if pid == 0:
        signal.signal(signal.SIGTTOU, signal.SIG_IGN)
        os.setpgid(0, 0)
        os.tcsetpgrp(0, os.getpid())
        for number in SIGNALS + [signal.SIGTTOU, signal.SIGTSTP]:
            signal.signal(number, signal.SIG_DFL)
        os.dup2(0, 1)
        os.dup2(0, 2)
        os.execl(os.environ["PROGRAM"], "workshop", folder)
    print(pid, flush=True)
    print(os.waitstatus_to_exitcode(os.waitpid(pid, 0)[1]))


class Game:
    def __init__(self, folder):
        self.master, self.terminal = os.openpty()
        self.resize(80, 24)
        self.output = b""
        self.shell = subprocess.Popen(
            [sys.executable, __file__, folder],
            stdin=self.terminal,
            stdout=subprocess.PIPE,
            start_new_session=True,
        )
        self.pid = int(self.shell.stdout.readline())

    def __enter__(self):
        return self

    def __exit__(self, *_):
        if self.shell.poll() is None:
            self.send(signal.SIGKILL)
        os.close(self.master)
        os.close(self.terminal)
        self.shell.wait()

    def resize(self, columns, rows):
        fcntl.ioctl(self.master, termios.TIOCSWINSZ, struct.pack("4H", rows, columns, 0, 0))

    def send(self, number):
        os.kill(self.pid, number)

    def press(self, keys, pattern=""):
        """Types the keys, and reads the terminal until its output has the pattern."""
        os.write(self.master, keys.encode())
        deadline = time.monotonic() + 60
        unsearched = len(self.output)
        while not re.search(pattern.encode(), self.output[unsearched:]):
            assert time.monotonic() < deadline, f"it didn't show {pattern}"
            unsearched = max(unsearched, len(self.output) - 100)
            self.read()

    def read(self):
        if select.select([self.master], [], [], 0.1)[0]:
            self.output += os.read(self.master, 1 << 16)

    def wait(self, seconds, is_frozen):
        """Returns early if the game ends."""
        deadline = time.monotonic() + seconds
        while time.monotonic() < deadline and self.shell.poll() is None:
            if is_frozen:
                time.sleep(0.1)
            else:
                self.read()

    def hours_shown(self):
        """Returns each date that the header has had, as the shop's hour."""
        dates = re.findall(rb"\?:Help.*?day (\d+) (\d\d):00", self.output)
        return [24 * (int(day) - 1) + int(hour) for day, hour in dates]


# Each of these plays for a while, and returns an hour that the shop has surely reached.
def never_frozen(game):
    game.press("", "day 176 ")
    return game.hours_shown()[-1]


def stopped_and_continued(game):
    game.press("", "day 168 ")
    game.send(signal.SIGSTOP)
    game.wait(1, is_frozen=False)
    game.send(signal.SIGCONT)
    game.press("", ENTERS_FULL_SCREEN)
    return game.hours_shown()[-1]


def left_unread(game):
    """The terminal's buffer fills in the middle of a frame. The shop runs on to about day 184."""
    game.press("", "day 176 ")
    time.sleep(5)
    return 24 * 179


def halted(game):
    """The next frame can't begin."""
    game.press("", "day 168 ")
    termios.tcflow(game.terminal, termios.TCOOFF)
    return game.hours_shown()[-1]


def halted_while_paused(game):
    """The game has nothing to draw, so it still hears keys and signals."""
    game.press("", "day 168 ")
    game.press(" ", "paused")
    termios.tcflow(game.terminal, termios.TCOOFF)
    return game.hours_shown()[-1]


def halted_while_suspended(game):
    """The game is continued, and has to take the screen back."""
    game.press("", "day 168 ")
    game.press("\x1a", LEAVES_FULL_SCREEN)
    termios.tcflow(game.terminal, termios.TCOOFF)
    time.sleep(1)
    game.send(signal.SIGCONT)

    # Until the game has the keys again, the terminal would turn Ctrl-Z and Ctrl-C into signals.
    deadline = time.monotonic() + 60
    while termios.tcgetattr(game.terminal)[3] & termios.ISIG:
        assert time.monotonic() < deadline, "it didn't take the keys back"
        time.sleep(0.1)
    return game.hours_shown()[-1]


FREEZES = [left_unread, halted, halted_while_paused, halted_while_suspended]

# All that makes the game write to its terminal, which may happen between a freeze and the signal.
EVENTS = {
    "nothing": lambda game: None,
    "a key": lambda game: game.press("2"),
    "q": lambda game: game.press("q"),
    "Ctrl-C": lambda game: game.press("\x03"),
    "Ctrl-L": lambda game: game.press("\x0c"),
    "Ctrl-Z": lambda game: game.press("\x1a"),
    "a resize": lambda game: game.resize(100, 30),
    "SIGCONT": lambda game: game.send(signal.SIGCONT),
}


def check(play, event, number):
    folder = tempfile.mkdtemp(dir=".")
    shutil.copyfile(OLD_SAVE, f"{folder}/workshop.save")
    with Game(folder) as game:
        game.press("", "q quit")
        game.press("ff\x1b[A+", "750 µm")
        hour = play(game)
        EVENTS[event](game)
        game.wait(0.5, is_frozen=play in FREEZES)
        game.send(number)
        sent_at = time.monotonic()
        game.wait(30, is_frozen=play in FREEZES)
        seconds = time.monotonic() - sent_at
        ending = int(game.shell.communicate(timeout=1)[0])
        assert ending == -number, f"it ended with {ending}"

    with Game(folder) as game:
        game.press("", "q quit")
        opened_at = game.hours_shown()[0]
        assert opened_at >= hour, f"it opened at hour {opened_at}, and not {hour}"
        assert "750 µm".encode() in game.output, "it lost an order"

    assert seconds <= SECONDS_TO_END, f"it took {seconds:.1f} s to end"


def main():
    plays = [never_frozen, stopped_and_continued] + FREEZES
    cases = {(play, "nothing", number) for play in plays for number in SIGNALS}
    cases |= {(play, event, signal.SIGTERM) for play in FREEZES for event in EVENTS}
    with concurrent.futures.ThreadPoolExecutor(len(cases)) as pool:
        runs = {case: pool.submit(check, *case) for case in cases}

    failures = {case: run.exception() for case, run in runs.items() if run.exception()}
    for (play, event, number), failure in failures.items():
        print(f"{play.__name__}, {event}, {number.name}: {failure!r}")
    if failures:
        sys.exit(f"{len(failures)} of {len(cases)} cases failed")


if len(sys.argv) > 1:
    be_the_shell(sys.argv[1])
else:
    main()
