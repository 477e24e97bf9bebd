"""Runs the built program on a pseudo-terminal, for the scripts beside this file."""
import fcntl
import os
import pty
import re
import select
import struct
import subprocess
import termios
import time

PROGRAM = os.environ["PROGRAM"]


def run(*arguments):
    return subprocess.run([PROGRAM, *arguments], capture_output=True, encoding="utf-8", timeout=120)


def words(drawn):
    """The program moves the cursor in place of some spaces, so every escape sequence counts as one."""
    return " ".join(re.sub(r"\x1b\[[0-9;?]*[A-Za-z]", " ", drawn.decode(errors="replace")).split())


def type_into(arguments, keys, first_shown, done_within=None, meanwhile=lambda: None):
    """Once the page is up, calls `meanwhile` and types the keys. Returns all that it drew.

    The keys have to make it quit, or else say Done within `done_within` seconds, and then it's quit.
    """
    ours, theirs = pty.openpty()
    fcntl.ioctl(theirs, termios.TIOCSWINSZ, struct.pack("HHHH", 24, 80, 0, 0))
    child = subprocess.Popen([PROGRAM, *arguments], stdin=theirs, stdout=theirs, stderr=theirs)
    os.close(theirs)
    os.set_blocking(ours, False)
    unsent, drawn, is_up = keys.encode(), bytearray(), False
    deadline = time.monotonic() + 120
    try:
        while True:
            assert time.monotonic() < deadline, f"it didn't quit: {words(drawn)[-2000:]}"
            if not is_up and first_shown in words(drawn):
                meanwhile()
                is_up, up_since = True, time.monotonic()
            if is_up and done_within and "Done" in words(drawn):
                assert time.monotonic() - up_since < done_within, "it took too long to say Done"
                unsent, done_within = unsent + b"q", None
            readable, writable, _ = select.select([ours], [ours] if is_up and unsent else [], [], 1)
            if writable:
                unsent = unsent[os.write(ours, unsent[:1024]):]
            if readable:
                try:
                    output = os.read(ours, 65536)
                except OSError:  # This is how Linux reports the end.
                    break
                if not output:
                    break
                drawn += output
        assert child.wait(10) == 0, words(drawn)[-2000:]
    finally:
        child.kill()
        os.close(ours)
    return words(drawn)
