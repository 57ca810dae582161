#!/usr/bin/env python3
"""Puts named pipes where the built program looks for the cue sheet and the gig. Reading one would
wait forever, and at the last save not even Ctrl-C could end that."""
import fcntl
import os
import pty
import signal
import struct
import subprocess
import termios
import time

os.mkfifo("stand")
keyboard, terminal = pty.openpty()
fcntl.ioctl(terminal, termios.TIOCSWINSZ, struct.pack("4H", 24, 80, 0, 0))
command = [os.environ["PROGRAM"], "piped.json", "--cues", "stand"]
program = subprocess.Popen(command, stdin=terminal, stdout=terminal)
os.close(terminal)
signal.signal(signal.SIGALRM, lambda *_: program.kill())
signal.alarm(30)

screen = b""
while b"Set list" not in screen:
    screen += os.read(keyboard, 4096)
os.write(keyboard, b"mDance\r")
while not os.path.exists("piped.json") and program.poll() is None:
    time.sleep(0.05)
os.remove("piped.json")
os.mkfifo("piped.json")
os.write(keyboard, b"q")
try:
    while chunk := os.read(keyboard, 4096):
        screen += chunk
except OSError:
    pass  # On Linux, this is how a read says that the program has closed the terminal.
assert program.wait() == 1 and b'{"medley":"Dance"}' in screen
