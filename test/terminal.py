"""Runs the built program, $PROGRAM, on a pseudo-terminal."""
import fcntl
import os
import pty
import re
import select
import struct
import subprocess
import termios
import time


class Browser:
    def __init__(self, folder, *options):
        self.keyboard, terminal = pty.openpty()
        fcntl.ioctl(terminal, termios.TIOCSWINSZ, struct.pack("4H", 30, 140, 0, 0))
        command = [
            os.environ["PROGRAM"],
            f"--list={folder}/list.txt",
            f"--measured={folder}/measured.txt",
            f"--vocabulary={folder}/vocabulary.obo",
            f"--annotations={folder}/annotations.tsv",
            *options,
        ]
        self.program = subprocess.Popen(command, stdin=terminal, stdout=terminal)
        os.close(terminal)

    def read(self):
        try:
            return os.read(self.keyboard, 65536)
        except OSError:
            return b""  # On Linux, this is how a read says that the program has closed the terminal.

    def wait_for(self, *texts):
        """Waits for the texts to be drawn. Blanks are ignored, as the program skips over them."""
        output = b""
        deadline = time.monotonic() + 60
        while select.select([self.keyboard], [], [], max(deadline - time.monotonic(), 0))[0]:
            chunk = self.read()
            output += chunk
            drawn = re.sub(rb"\x1b\[[0-9;?>]*[A-Za-z]| ", b"", output)
            if all(text.replace(" ", "").encode() in drawn for text in texts):
                return
            if not chunk:
                break
        self.program.kill()
        raise AssertionError(f"it didn't show {texts}, but {output!r}")

    def press(self, keys):
        """Types the keys, and then Ctrl-L, so that the whole screen is drawn again."""
        os.write(self.keyboard, keys.encode() + b"\x0c")

    def quit(self):
        self.press("q")
        while self.read():
            pass
        assert self.program.wait() == 0
