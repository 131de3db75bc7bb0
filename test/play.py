#!/usr/bin/env python3
"""Plays a whole season through the built program, $PROGRAM, on a pseudo-terminal."""
import fcntl
import os
import pty
import select
import signal
import struct
import subprocess
import termios
import time


class Game:
    def __init__(self, home, columns=80, rows=24):
        self.keyboard, terminal = pty.openpty()
        fcntl.ioctl(terminal, termios.TIOCSWINSZ, struct.pack("4H", rows, columns, 0, 0))
        self.process = subprocess.Popen(
            [os.environ["PROGRAM"], "--seed", "1"],
            stdin=terminal,
            stdout=terminal,
            env={"HOME": os.path.abspath(home), "TERM": "xterm-256color"},
        )
        os.close(terminal)
        self.press("", "quit")

    def resize(self, columns, rows):
        fcntl.ioctl(self.keyboard, termios.TIOCSWINSZ, struct.pack("4H", rows, columns, 0, 0))
        self.process.send_signal(signal.SIGWINCH)

    def read(self):
        try:
            return os.read(self.keyboard, 1 << 16)
        except OSError:
            return b""  # On Linux, this is how a read says that the terminal was closed.

    def press(self, keys, expected):
        """Types the keys, and has the whole screen redrawn until it shows the text."""
        os.write(self.keyboard, keys.encode())
        output, deadline = b"", time.time() + 120
        while expected.encode() not in output:
            assert self.process.poll() is None and time.time() < deadline, (expected, output[-2000:])
            if select.select([self.keyboard], [], [], 0.2)[0]:
                output += self.read()
            else:
                os.write(self.keyboard, b"\x0c")

    def quit(self):
        os.write(self.keyboard, b"q")
        while self.read():
            pass
        assert self.process.wait() == 0


UP, DOWN, RIGHT = "\x1b[A", "\x1b[B", "\x1b[C"


def fill_playbook(game):
    """Saves six plans with the longest names, and writes four orders that each name another."""
    for number in range(6):
        game.press(f"tfgaquick extra one{number}\r", f"one{number}")

    # An order starts as "if behind", and these keys make it ahead, level and at any score.
    for number, (minute, score) in enumerate([(80, ""), (46, "+"), (20, "-"), (1, "--")]):
        game.press(f"{DOWN}\r{minute}{RIGHT}{score}{RIGHT}" + "+" * number, f"{minute}'")


def shuffle_team(game):
    """Makes 300 changes, each of two neighbors in the eleven, and ends on the top row."""
    game.press("s", "substitutions left")
    for _ in range(30):
        game.press(f"\r{DOWN}\r" * 10 + UP * 10, "substitutions left")


def undo_shuffle(game):
    game.press("u" * 300, "was undone")
    game.press("u", "nothing to undo")


def season(home, interrupted, has_orders):
    """Returns the save at the end of a season, whose first match may be cut up by a small
    terminal, quits, and changes to the team that are undone."""
    os.mkdir(home)
    game = Game(home)
    game.press("\r", "Round 1")
    if has_orders:
        fill_playbook(game)
    game.press("k", "We switch to quick extra one3" if has_orders else "Speed 2x")
    if interrupted:
        time.sleep(1)
        game.resize(79, 24)
        game.press("", "Enlarge it")
        game.press(" nxy", "Enlarge it")
        time.sleep(1)
        game.resize(80, 24)
        game.press("", "Paused")
        game.press(" ", "Speed 2x")
        game.quit()
        game = Game(home, columns=250, rows=70)
        game.press("", "Paused")
        shuffle_team(game)
        game.quit()
        game = Game(home)
        undo_shuffle(game)
    game.press("xy" * 14 + "l", "hampions")
    game.quit()
    with open(f"{home}/.local/share/touchline/season", "rb") as file:
        return file.read()


for has_orders in [False, True]:
    straight = season(f"straight-{has_orders}", interrupted=False, has_orders=has_orders)
    assert straight == season(f"resumed-{has_orders}", interrupted=True, has_orders=has_orders)
