#!/usr/bin/env python3
# Rolls recorders at an interactive prompt, on a real terminal.
import os, pty, select, shlex, signal, subprocess, sys, time
from pathlib import Path

PROGRAM = os.environ["PROGRAM"]

# This is how each recorder ends. It notes its signals, and exits soon after the first.
Path("record").write_text("""
for kind in INT TERM HUP QUIT; do trap "echo $kind >> $SLATE_SHOT.heard" $kind; done
echo $$ > "$SLATE_DIR/clip"
until [ -e $SLATE_SHOT.heard ] || [ $((ticks += 1)) = 1200 ]; do sleep 0.05; done
sleep 0.3
exit 9
""")


def slate(*words):
    return subprocess.check_output([PROGRAM, "stage", *words], text=True)


def text_of(path):
    return Path(path).read_text() if Path(path).exists() else ""


class Prompt:
    """A shell on a new terminal, with a shot of its own."""

    def __init__(self, shot):
        slate("shot", shot)
        self.shot, self.screen = shot, ""
        self.shell, self.terminal = pty.fork()
        if self.shell == 0:
            os.environ.update(TERM="xterm", HISTFILE="")
            os.execvp("bash", ["bash", "--norc", "--noediting", "-i"])

    def __enter__(self):
        return self

    def __exit__(self, *_):
        os.close(self.terminal)
        os.waitpid(self.shell, 0)

    def type(self, keys):
        os.write(self.terminal, keys.encode())

    def watch(self, seconds):
        end = time.monotonic() + seconds
        while select.select([self.terminal], [], [], max(end - time.monotonic(), 0))[0]:
            self.screen += os.read(self.terminal, 65536).decode(errors="replace")

    def until(self, what, is_true):
        for _ in range(400):
            if is_true():
                return
            self.watch(0.05)
        sys.exit(f"{self.shot}: never {what}\n{self.screen!r}\n{slate('sheet', self.shot)}")

    def roll(self, script, redirections=""):
        """Returns the id of the process that records."""
        self.type(f'"$PROGRAM" stage roll camera -- sh -c {shlex.quote(script)} {redirections}\n')
        clip = f"stage/{self.shot}/T001/camera.1/clip"
        self.until("recorded", lambda: text_of(clip))
        return int(text_of(clip))

    def interrupt(self):
        self.watch(0.5)
        self.type("\x03")
        self.until("stopped", lambda: "stopped with code 9" in slate("sheet", self.shot))
        assert text_of(f"{self.shot}.heard") == "INT\n", self.shot


slate("setup", "camera")

print("A recorder that sets up its terminal records, and Ctrl-C stops it with one signal.")
with Prompt("echo") as prompt:
    prompt.roll("stty -echo </dev/tty; . ./record")
    prompt.interrupt()

print("A wrapper says once that its recorder is suspended.")
with Prompt("suspended") as prompt:
    os.kill(prompt.roll(". ./record"), signal.SIGSTOP)
    prompt.until("warned", lambda: "is suspended" in prompt.screen)
    prompt.interrupt()
    assert prompt.screen.count("is suspended") == 1
