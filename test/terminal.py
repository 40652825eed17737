#!/usr/bin/env python3
"""Plays the built program, $PROGRAM, on a real terminal that is larger than most."""
import fcntl, os, pty, re, select, signal, struct, termios, time


def resize(terminal, columns, rows):
    fcntl.ioctl(terminal, termios.TIOCSWINSZ, struct.pack("HHHH", rows, columns, 0, 0))


def start(*arguments):
    pid, terminal = pty.fork()
    if pid == 0:
        resize(0, 400, 120)
        settings = {"TERM": "xterm-256color", "COLORTERM": "truecolor"}
        os.execve(os.environ["PROGRAM"], ["warning", *arguments], settings)
    return pid, terminal


def read_until(terminal, text):
    recent, deadline = b"", time.monotonic() + 40
    while text.encode() not in recent:
        assert time.monotonic() < deadline, f"never saw {text!r}"
        if select.select([terminal], [], [], 1)[0]:
            recent = recent[-200:] + os.read(terminal, 1 << 16)


def read_the_rest(terminal):
    rest = b""
    try:
        while piece := os.read(terminal, 1 << 16):
            rest += piece
    except OSError:  # The terminal has closed.
        pass
    return rest


def stop(pid):
    os.kill(pid, signal.SIGSTOP)  # With no shell to go back to, Ctrl-Z wouldn't stop it.
    os.waitpid(pid, os.WUNTRACED)


def exit_code(pid, terminal):
    read_the_rest(terminal)
    return os.waitstatus_to_exitcode(os.waitpid(pid, 0)[1])


pid, terminal = start("0")
read_until(terminal, "an invented history, seed 0")
read_until(terminal, "time slows")
assert termios.tcgetattr(terminal)[3] & termios.ICANON, "it has to read whole lines"
os.write(terminal, b"\n")
read_until(terminal, "Paused.")
os.write(terminal, b"sk")  # A half-typed command has to outlast the redrawing of a paused picture.
resize(terminal, 300, 100)
read_until(terminal, "Paused.")
os.write(terminal, b"ip\n")
read_until(terminal, "or q to quit.")
resize(terminal, 400, 120)
read_until(terminal, "or q to quit.")
os.write(terminal, b"b\n")
read_until(terminal, "Year 281")
stop(pid)
os.kill(pid, signal.SIGCONT)
read_until(terminal, "Year 281")
os.write(terminal, b"y 300\n\n")
read_until(terminal, "Solemnly, she ")
os.write(terminal, b"q\n")
assert exit_code(pid, terminal) == 0

pid, terminal = start("1")
read_until(terminal, "leaves three words")
os.write(terminal, b"\x03")
assert exit_code(pid, terminal) == -signal.SIGINT

# A shell kills a stopped job with these two signals, and the screen is still the shell's.
pid, terminal = start("1")
os.write(terminal, b"\n")
read_until(terminal, "Paused.")
stop(pid)
time.sleep(0.5)
os.kill(pid, signal.SIGTERM)
os.kill(pid, signal.SIGCONT)
assert b"invented" not in read_the_rest(terminal), "it drew over the shell"
assert exit_code(pid, terminal) == -signal.SIGTERM

# The first picture is far more than a terminal holds unread, so this Ctrl-C comes partway through.
pid, terminal = start("1")
read_until(terminal, "▀")
os.write(terminal, b"\x03")
rest = read_the_rest(terminal)
assert rest.rfind(b"\x1b[?25h") > rest.rfind(b"\x1b[?25l"), "the cursor is left hidden"
assert re.findall(rb"\x1b\[[0-9;]*m", rest)[-1] == b"\x1b[0m", "a color is left on"
assert exit_code(pid, terminal) == -signal.SIGINT
