"""Runs the built program, $PROGRAM, on a pseudo-terminal."""
import fcntl
import os
import pty
import select
import signal
import struct
import subprocess
import termios
import time

ESCAPE = "\x1b[27u"
TEXT_END = "\x1b[1;5F"


def ctrl(letter):
    return chr(ord(letter) - 64)


def pasted(text):
    return f"\x1b[200~{text}\x1b[201~"


class Terminal:
    def __init__(self, *arguments):
        self.keyboard, device = pty.openpty()
        fcntl.ioctl(device, termios.TIOCSWINSZ, struct.pack("4H", 24, 80, 0, 0))
        self.program = subprocess.Popen([os.environ["PROGRAM"], *arguments], stdin=device, stdout=device)
        os.close(device)
        self.press("", "Quit")

    def read(self):
        try:
            return os.read(self.keyboard, 65536)
        except OSError:
            return b""  # On Linux, this is how a read says that the program has closed the terminal.

    def press(self, keys, expected):
        """Types the keys, and waits until the program draws the expected text."""
        os.write(self.keyboard, keys.encode())
        deadline = time.monotonic() + 120
        drawn = b""
        while expected.encode() not in drawn:
            assert time.monotonic() < deadline, f"it never showed {expected!r}: {drawn[-500:]!r}"
            if select.select([self.keyboard], [], [], 0.2)[0]:
                more = self.read()
                assert more, f"it ended without showing {expected!r}: {drawn[-500:]!r}"
                drawn += more
            else:
                # Only cells that changed are sent, which can split the text. This has them all sent.
                self.program.send_signal(signal.SIGWINCH)

    def time_jobs(self, jobs):
        """Prints how long each job takes. A job is its name, its keys and the text that ends it."""
        for name, keys, expected in jobs:
            start = time.monotonic()
            self.press(keys, expected)
            print(f"{name}: {time.monotonic() - start:.2f} s")

    def quit(self):
        os.write(self.keyboard, ctrl("Q").encode())
        while self.read():
            pass
        assert self.program.wait() == 0
