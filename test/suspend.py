#!/usr/bin/env python3
# Suspends the built program, PROGRAM, with Ctrl-Z, and checks that a problem's time leaves that out.
# The library's clock sees to it, and a fake terminal can't show it.
import fcntl, os, pty, re, signal, struct, termios, time

PAUSE = 3

# Runs the program as a shell's job, and brings it back a while after it stops.
def act_as_shell():
    fcntl.ioctl(0, termios.TIOCSWINSZ, struct.pack("HHHH", 24, 80, 0, 0))
    job = os.fork()
    if job == 0:
        signal.signal(signal.SIGTTOU, signal.SIG_IGN)
        os.setpgid(0, 0)
        os.tcsetpgrp(0, os.getpid())
        for kind in (signal.SIGTTOU, signal.SIGTSTP):
            signal.signal(kind, signal.SIG_DFL)
        os.execv(os.environ["PROGRAM"], ["slide-rule", "--seed", "3"])

    if os.WIFSTOPPED(os.waitpid(job, os.WUNTRACED)[1]):
        time.sleep(PAUSE)
        os.write(1, b"resuming")
        os.kill(job, signal.SIGCONT)
        os.waitpid(job, 0)
    os._exit(0)

def wait_for(terminal, pattern):
    output = b""
    while not (found := re.search(pattern, output, re.DOTALL)):
        output += os.read(terminal, 65536)
    return found

def check(keys_before, shown_on_return, keys_after):
    started = time.monotonic()
    shell, terminal = pty.fork()
    if shell == 0:
        act_as_shell()

    wait_for(terminal, b"magnified")
    time.sleep(1.2)
    os.write(terminal, keys_before + b"\x1a")
    wait_for(terminal, b"resuming.*" + shown_on_return)
    os.write(terminal, keys_after + b"3.38\r")
    shown = int(wait_for(terminal, rb"Time 0:(\d\d)")[1])
    at_work = time.monotonic() - started - PAUSE
    os.write(terminal, b"qy")
    wait_for(terminal, b"Average time with full marks: single problems 0:%02d" % shown)
    os.waitpid(shell, 0)
    assert 1 <= shown <= at_work, f"it showed {shown} s for {at_work:.1f} s of work"

signal.alarm(60)
check(b"", b"magnified", b"")
check(b"q", b"Quit", b"n")  # It suspends at the question about quitting too, which stays.
