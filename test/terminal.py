#!/usr/bin/env python3
# Answers a capped plan's question on a real terminal, and from a pipe while a terminal is at hand.
import json
import os
import pty
import select
import signal
import subprocess

signal.alarm(120)
command = [os.environ["PROGRAM"], "--date", "2027-01-04"]
os.environ["TERM"] = "xterm"


def accepted():
    with open("wasting.json") as file:
        return json.load(file)["basins"][0]["days"]["2027-01-04"].get("next_minutes")


def start(arguments):
    pid, terminal = pty.fork()
    if pid == 0:
        os.execvp(arguments[0], arguments)
    return pid, terminal


def wait_for(terminal, text):
    shown = b""
    while text.encode() not in shown:
        assert select.select([terminal], [], [], 30)[0], (text, shown)
        shown += os.read(terminal, 4096)


def exit_code(pid, terminal):
    try:
        while True:
            assert select.select([terminal], [], [], 30)[0], "it's still waiting for an answer"
            if not os.read(terminal, 4096):
                break
    except OSError:  # This is how Linux says that the program has closed the terminal.
        pass
    return os.waitstatus_to_exitcode(os.waitpid(pid, 0)[1])


answers = "1 North 10  1 1  4000 3000 7500 10 10000 60 120  n".split()
subprocess.run(command, input="\n".join(answers).encode() + b"\n", capture_output=True, check=True)

# When piped input runs out, the question doesn't turn to the keyboard. The last line has no
# newline, so the pipe's end has been read by then.
assert exit_code(*start(["sh", "-c", 'printf "1\\n3" | "$@"', "sh", *command])) == 1
assert accepted() is None

for keys, outcome, minutes in [("y\r", "Accepted", 132), ("\rn\r", "Declined", None)]:
    pid, terminal = start(command)
    for shown, typed in [
        ("Add a basin", "\r"),
        ("Back to the basins", "\x1b[B\x1b[B\r"),
        ("Accept this capped plan?", keys),
    ]:
        wait_for(terminal, shown)
        os.write(terminal, typed.encode())
    wait_for(terminal, outcome)
    os.kill(pid, signal.SIGKILL)
    exit_code(pid, terminal)
    assert accepted() == minutes
