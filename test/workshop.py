"""Runs the built program on a terminal of its own, for the scripts beside this file."""
import fcntl, os, pty, re, select, struct, termios, time

ESCAPE = re.compile(rb"\x1b\[[0-9;?>]*[a-zA-Z]")
LEAVE_FULL_SCREEN = b"\x1b[?1049l"
STOPPED = "alphabet: stopped before saving, so the table is printed instead"


def read(path):
    with open(path, encoding="utf-8", newline="") as file:
        return file.read()


def write(path, lines):
    with open(path, "w", encoding="utf-8") as file:
        file.writelines(line + "\n" for line in lines)


class Workshop:
    def __init__(self, *arguments):
        self.pid, self.terminal = pty.fork()
        if self.pid == 0:
            fcntl.ioctl(0, termios.TIOCSWINSZ, struct.pack("HHHH", 30, 100, 0, 0))
            os.execv(os.environ["PROGRAM"], ["alphabet", *arguments])

    def type(self, keys):
        os.write(self.terminal, keys.encode())

    def press(self, keys, expected, patience=30):
        """Types the keys, and waits until the text is drawn. Spaces may be drawn as cursor moves."""
        start, output = time.monotonic(), b""
        self.type(keys)
        while expected.replace(" ", "").encode() not in ESCAPE.sub(b"", output).replace(b" ", b""):
            assert select.select([self.terminal], [], [], patience)[0], f"it didn't show {expected!r}"
            output += os.read(self.terminal, 65536)
        print(f"{keys!r} showed {expected!r} in {time.monotonic() - start:.2f} s")

    def wait_for_exit(self):
        """Returns the exit code, or minus a signal, and the lines after the restored screen."""
        output = b""
        try:
            while more := os.read(self.terminal, 65536):
                output += more
        except OSError:  # This is how Linux reports that the terminal has closed.
            pass
        afterward = ESCAPE.sub(b"", output.rpartition(LEAVE_FULL_SCREEN)[2])
        return os.waitstatus_to_exitcode(os.waitpid(self.pid, 0)[1]), afterward.decode().splitlines()

    def quit(self, keys="q", exit_code=0):
        self.type(keys)
        assert self.wait_for_exit()[0] == exit_code

    def stop(self, signal):
        """Sends the signal, and returns the lines of the table that's printed."""
        os.kill(self.pid, signal)
        code, lines = self.wait_for_exit()
        assert code == -signal and STOPPED in lines, (code, lines)
        return lines[lines.index(STOPPED) + 1:]  # A development build logs its slow moves first.
