#!/usr/bin/env python3
# Rolls recorders at an interactive prompt, on a real terminal.
import os, pty, select, shlex, signal, subprocess, sys, termios, time
from pathlib import Path

PROGRAM = os.environ["PROGRAM"]

# This is how each recorder ends. It notes its signals, and exits soon after the first.
Path("record").write_text("""
for kind in INT TERM HUP QUIT; do trap "echo $kind >> $SLATE_SHOT.heard" $kind; done
echo $$ > "$SLATE_DIR/clip"
until [ -e $SLATE_SHOT.heard ] || [ $((ticks += 1)) = 1200 ]; do sleep 0.05; done
sleep 0.3
exit 9
""")


def slate(*words):
    return subprocess.check_output([PROGRAM, "stage", *words], text=True)


def text_of(path):
    return Path(path).read_text() if Path(path).exists() else ""


class Prompt:
    """A shell on a new terminal, with a shot of its own."""

    def __init__(self, shot):
        slate("shot", shot)
        self.shot, self.screen = shot, ""
        self.shell, self.terminal = pty.fork()
        if self.shell == 0:
            os.environ.update(TERM="xterm", HISTFILE="")
            os.execvp("bash", ["bash", "--norc", "--noediting", "-i"])

    def __enter__(self):
        return self

    def __exit__(self, *_):
        os.close(self.terminal)
        os.waitpid(self.shell, 0)

    def type(self, keys):
        os.write(self.terminal, keys.encode())

    def watch(self, seconds):
        end = time.monotonic() + seconds
        while select.select([self.terminal], [], [], max(end - time.monotonic(), 0))[0]:
            self.screen += os.read(self.terminal, 65536).decode(errors="replace")

    def until(self, what, is_true):
        for _ in range(400):
            if is_true():
                return
            self.watch(0.05)
        sys.exit(f"{self.shot}: never {what}\n{self.screen!r}\n{slate('sheet', self.shot)}")

    def roll(self, script, redirections=""):
        """Returns the id of the process that records."""
        self.type(f'"$PROGRAM" stage roll camera -- sh -c {shlex.quote(script)} {redirections}\n')
        clip = f"stage/{self.shot}/T001/camera.1/clip"
        self.until("recorded", lambda: text_of(clip))
        return int(text_of(clip))

    def has_interrupt_key(self):
        _, _, _, local, _, _, keys = termios.tcgetattr(self.terminal)
        return local & termios.ISIG and keys[termios.VINTR] == b"\x03"

    def interrupt(self):
        self.until("ready for Ctrl-C", self.has_interrupt_key)
        self.type("\x03")
        self.until("stopped", lambda: "stopped with code 9" in slate("sheet", self.shot))
        assert text_of(f"{self.shot}.heard") == "INT\n", self.shot


slate("setup", "camera")

print("Whatever a recorder does to the terminal, it records, and Ctrl-C stops it with one signal.")
meter = f"{shlex.quote(sys.executable)} -c 'import curses; curses.initscr().refresh(); curses.%s()'"
uses = {
    "echo": "stty -echo </dev/tty",
    "raw": "stty raw </dev/tty",
    "no-key": "stty intr undef </dev/tty",
    "read": "! read line </dev/tty",
    "print": "stty tostop </dev/tty && echo level >/dev/tty",
    "meter": meter % "cbreak" + " >/dev/tty",
    "raw-meter": meter % "raw" + " >/dev/tty",
}
for name, use in uses.items():
    for way, redirections in {"plain": "", "redirected": "</dev/null >>log 2>&1"}.items():
        with Prompt(f"{name}-{way}") as prompt:
            prompt.roll(f"{use} && . ./record", redirections)
            prompt.interrupt()
            assert "suspended" not in prompt.screen + text_of("log") + slate("sheet", prompt.shot)

print("However a recorder is suspended, and however often, its wrapper says so once.")
for name, script, send in [
    ("alone", ". ./record", os.kill),
    ("group", ". ./record", os.killpg),
    ("inside", "trap : INT; sh ./record; exit 9", os.kill),
]:
    for kind in signal.SIGSTOP, signal.SIGTSTP:
        with Prompt(f"{name}-{kind.name}") as prompt:
            recorder = prompt.roll(script)
            send(recorder, kind)
            prompt.until("warned", lambda: "suspended" in prompt.screen)
            send(recorder, signal.SIGCONT)
            prompt.watch(0.3)
            send(recorder, kind)
            prompt.watch(0.5)
            prompt.interrupt()
            assert prompt.screen.count("suspended") == 1, prompt.screen

print("A recorder gets the same arguments, variables and exit code as it does with no terminal.")
Path("a=b").write_text('#!/bin/sh\nstty -echo </dev/tty && echo "$@"\nexit 7\n')
Path("a=b").chmod(0o755)
with Prompt("same") as prompt:
    for at, (command, expected) in enumerate([
        ("printenv log.level", "all\nexit 0\n"),
        ("./a=b -i 'c  d' e=f", "-i c  d e=f\nexit 7\n"),
        ("./absent", "slate: can't find ./absent\nexit 127\n"),
        ("./record", "slate: can't run ./record: access is denied\nexit 126\n"),
    ]):
        roll = f'env log.level=all "$PROGRAM" stage roll camera -- {command}'
        prompt.type(f"({roll}; echo exit $?) >told.{at} 2>&1\n")
        prompt.until("exited", lambda: "exit" in text_of(f"told.{at}"))
        assert text_of(f"told.{at}").split("\n", 1)[1] == expected, text_of(f"told.{at}")
