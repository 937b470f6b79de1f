# Types into the built program, PROGRAM, on a terminal of 80 by 24. The scripts share this.
import os
import pty
import subprocess
import termios


# Starts the program, presses each step's key and waits for one of its answers, and quits. Returns
# what was drawn, in which cursor moves may stand for spaces.
def drive(arguments, *steps):
    ours, theirs = pty.openpty()
    termios.tcsetwinsize(theirs, (24, 80))
    command = ["timeout", "--foreground", "60", os.environ["PROGRAM"], *arguments]
    program = subprocess.Popen(command, stdin=theirs, stdout=theirs)
    os.close(theirs)
    shown = b""
    for key, answers in [("", ["Layer 1"]), *steps, ("q", ["?1049l"])]:
        os.write(ours, key.encode())
        while not any(answer.encode() in shown for answer in answers):
            shown += os.read(ours, 65536)
    assert program.wait() == 0
    return shown.decode()
