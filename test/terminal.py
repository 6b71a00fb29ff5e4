#!/usr/bin/env python3
# Runs the built program, $PROGRAM, on a real terminal, with its report piped to another program.
import os
import pty
import select
import signal
import subprocess

ANSWERS = "P-17 100 21.5 1013 50 99.6 -0.02 99.8 -0.02 99.7 -0.02 99.9 y "
CHECK = '"$PROGRAM" --readings 4'
QUESTION = b"Confirm the verdict PASS"


class Terminal:
    def __init__(self, command):
        self.shown = b""
        self.pid, self.fd = pty.fork()
        if self.pid == 0:
            signal.signal(signal.SIGINT, signal.SIG_DFL)  # A background job starts with it ignored.
            os.execvpe("sh", ["sh", "-c", command], {**os.environ, "TERM": "xterm"})

    def type(self, answers):
        os.write(self.fd, answers.replace(" ", "\r").encode())

    def wait_for(self, text):
        while text not in self.shown:
            is_ready = select.select([self.fd], [], [], 30)[0]
            assert is_ready, f"expected {text}, but got {self.shown}"
            self.shown += os.read(self.fd, 65536)

    def close(self):
        os.waitpid(self.pid, 0)
        os.close(self.fd)


piped = (ANSWERS + "y ").replace(" ", "\n").encode()
report = subprocess.run(CHECK, shell=True, input=piped, capture_output=True, check=True).stdout


def start(command, answers):
    terminal = Terminal(command)
    terminal.wait_for(b"Pipette ID")
    terminal.type(answers)
    return terminal


# Expects that each line of the report returns to the left edge.
def expect_report(terminal):
    terminal.wait_for(b"Verdict            PASS")
    assert report.rstrip().replace(b"\n", b"\r\n") in terminal.shown, terminal.shown


def expect_saved(terminal):
    terminal.wait_for(b"The certificate is saved")
    terminal.close()
    with open("report.txt", "rb") as copy:
        assert copy.read() == report


for _ in range(20):
    terminal = start(f"{CHECK} | tee report.txt", ANSWERS)
    expect_report(terminal)
    terminal.wait_for(QUESTION)
    terminal.type("y ")
    expect_saved(terminal)

# However late the report is passed on, and whichever question is open by then. /dev/full can't be
# saved to, so that's followed by "Try again?".
os.mkfifo("go")
for options, answers, question in [
    ("", ANSWERS, QUESTION),
    ("", ANSWERS + "oops ", QUESTION),
    ("--certificates /dev/full", ANSWERS + "y ", b"Try again?"),
]:
    terminal = start(f"{CHECK} {options} | {{ cat go; cat; }}", answers)
    terminal.wait_for(question)
    open("go", "w").close()
    expect_report(terminal)
    terminal.type("n ")
    terminal.wait_for(b"stopped without saving")
    terminal.close()

# Every answer is typed ahead, while the line editor has the terminal.
terminal = start(f"{CHECK} | tee report.txt", ANSWERS + "y ")
expect_report(terminal)
expect_saved(terminal)

# Ctrl-C at the question. The trap keeps the shell alive, to say how the check ended.
terminal = start(f'trap : INT; {CHECK} > report.txt; echo "exit $?"', ANSWERS)
terminal.wait_for(QUESTION)
terminal.type("\x03")
terminal.wait_for(b"stopped without saving a certificate\r\nexit 3")
terminal.close()
