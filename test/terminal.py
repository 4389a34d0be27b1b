"""Runs the built program, $PROGRAM, on a pseudo-terminal."""
import fcntl
import os
import pty
import select
import struct
import subprocess
import termios


def ctrl(letter):
    return chr(ord(letter) - 64)


class Terminal:
    def __init__(self, *arguments):
        self.keyboard, device = pty.openpty()
        fcntl.ioctl(device, termios.TIOCSWINSZ, struct.pack("4H", 24, 80, 0, 0))
        self.program = subprocess.Popen([os.environ["PROGRAM"], *arguments], stdin=device, stdout=device)
        os.close(device)
        self.press("", "Quit")

    def read(self):
        assert select.select([self.keyboard], [], [], 60)[0], "the program drew nothing for a minute"
        try:
            return os.read(self.keyboard, 65536)
        except OSError:
            return b""  # On Linux, this is how a read says that the program has closed the terminal.

    def press(self, keys, expected):
        """Types the keys, and waits until the program draws the expected text."""
        os.write(self.keyboard, keys.encode())
        drawn = b""
        while expected.encode() not in drawn:
            more = self.read()
            assert more, f"the program ended without showing {expected!r}: {drawn[-500:]!r}"
            drawn += more

    def quit(self):
        os.write(self.keyboard, ctrl("Q").encode())
        while self.read():
            pass
        assert self.program.wait() == 0
