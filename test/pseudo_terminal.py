"""Runs the built program, $PROGRAM, on a terminal of its own."""
import fcntl
import os
import pty
import re
import select
import struct
import subprocess
import termios
import time

PATIENCE_SECONDS = 60


def words(output):
    """The program moves the cursor in place of some spaces, so each escape counts as one."""
    return " ".join(re.sub(r"\x1b\[[0-9;?]*[A-Za-z]", " ", output.decode(errors="replace")).split())


class Program:
    def __init__(self, *arguments, columns=120, rows=40):
        self.keyboard, terminal = pty.openpty()
        fcntl.ioctl(terminal, termios.TIOCSWINSZ, struct.pack("4H", rows, columns, 0, 0))
        command = [os.environ["PROGRAM"], *arguments]
        self.process = subprocess.Popen(command, stdin=terminal, stdout=terminal)
        os.close(terminal)

    def __enter__(self):
        return self

    def __exit__(self, *_):
        self.process.kill()
        self.process.wait()

    def type(self, keys):
        os.write(self.keyboard, keys.encode())

    def wait_for(self, text):
        """Only changes are drawn, so this asks for the whole screen with Ctrl-L as it waits."""
        deadline = time.monotonic() + PATIENCE_SECONDS
        output = b""
        while text not in words(output):
            assert time.monotonic() < deadline, f"no {text!r} in: {words(output)[-2000:]}"
            if select.select([self.keyboard], [], [], 0.1)[0]:
                output += os.read(self.keyboard, 65536)
            elif output:
                self.type("\x0c")

    def processor_seconds(self):
        """Other scripts run beside this one, which matters less to this than to the wall clock."""
        with open(f"/proc/{self.process.pid}/stat") as file:
            user, system = file.read().rpartition(")")[2].split()[11:13]
        return (int(user) + int(system)) / os.sysconf("SC_CLK_TCK")

    def quit(self):
        self.type("q")
        try:
            while select.select([self.keyboard], [], [], PATIENCE_SECONDS)[0]:
                if not os.read(self.keyboard, 65536):
                    break
        except OSError:
            pass  # On Linux, this is how a read says that the program has closed the terminal.
        assert self.process.wait(PATIENCE_SECONDS) == 0
