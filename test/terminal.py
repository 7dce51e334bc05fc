#!/usr/bin/env python3
# Leaves a game of the built program, $PROGRAM, by pressing keys at a real terminal.
import os
import pty
import signal
import termios


def leave_by(keys):
    """Presses the keys when a climb would win. Returns all that was printed, and how it ended."""
    pid, terminal = pty.fork()
    if pid == 0:
        modes = termios.tcgetattr(0)
        modes[3] &= ~termios.ECHO
        termios.tcsetattr(0, termios.TCSANOW, modes)
        signal.signal(signal.SIGINT, signal.SIG_DFL)  # A background job starts with it ignored.
        os.execv(os.environ["PROGRAM"], "nap seal --level easy --dives 1 --seed 7".split())

    shown = b""
    for prompt, typed in [(b"down right?", b"down\ndown\ndown\nnap 4\n"), (b"Climb to win!", keys)]:
        while not shown.endswith(prompt + b"\r\n"):
            shown += os.read(terminal, 4096)
        os.write(terminal, typed)

    try:
        while more := os.read(terminal, 4096):
            shown += more
    except OSError:  # This is how Linux says that the program has closed the terminal.
        pass

    return shown, os.waitstatus_to_exitcode(os.waitpid(pid, 0)[1])


signal.alarm(60)  # A game that waits for another line fails the test.

after_quit, exit_code = leave_by(b"quit\n")
assert exit_code == 0
assert after_quit.endswith(b"To replay this game: seal --dives 1 --seed 7 --level easy\r\n")
assert leave_by(b"\x04") == (after_quit, 0)

# It has to end by the signal itself, or a shell script that ran it would carry on.
assert leave_by(b"\x03") == (after_quit, -signal.SIGINT)
assert leave_by(b"climb\x03") == (after_quit, -signal.SIGINT)
