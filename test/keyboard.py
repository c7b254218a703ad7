"""Runs the built program, $PROGRAM, on a pseudo-terminal, for the scripts beside this file."""
import fcntl
import os
import pty
import select
import struct
import subprocess
import tempfile
import termios

PATIENCE_SECONDS = 60

# Each script starts with an empty home folder of its own.
HOME = tempfile.TemporaryDirectory()


class Terminal:
    def __init__(self, scene):
        with open("scene.txt", "w") as file:
            file.write(scene)
        self.keyboard, screen = pty.openpty()
        fcntl.ioctl(screen, termios.TIOCSWINSZ, struct.pack("4H", 24, 80, 0, 0))
        command = [os.environ["PROGRAM"], "scene.txt"]
        environment = {**os.environ, "HOME": HOME.name}
        self.program = subprocess.Popen(command, stdin=screen, stdout=screen, env=environment)
        os.close(screen)
        self.output = b""

    def read(self):
        """Takes in more of the output. Returns False once the program has closed the terminal."""
        is_ready, _, _ = select.select([self.keyboard], [], [], PATIENCE_SECONDS)
        assert is_ready, f"nothing more was drawn after {self.output[-2000:]}"
        try:
            piece = os.read(self.keyboard, 1 << 16)
        except OSError:
            return False
        self.output += piece
        return piece != b""

    def wait_for(self, text):
        while text.encode() not in self.output:
            assert self.read(), f"it ended without showing {text!r}: {self.output[-2000:]}"

    def type(self, keys):
        self.output = b""
        os.write(self.keyboard, keys.encode())

    def kill(self):
        self.program.kill()
        self.program.wait()

    def quit(self):
        """Returns all that the program wrote on its way out."""
        self.type("q")
        while self.read():
            pass
        assert self.program.wait() == 0
        return self.output.decode(errors="replace")
