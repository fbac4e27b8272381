#!/usr/bin/env python3
# Saves a shift through a link into a missing folder. Only the built program has the limits that keep
# it from looking beyond the link, so this drives a whole trip, which takes 2:30.6.
#
# Run it from the project's top, after `stet build`. Each key has to come in the right tenth of a
# second, so the machine shouldn't be busy.
import json, os, pty, re, select, subprocess, tempfile, termios, time

PROGRAM = os.path.abspath(os.environ.get("PROGRAM", "tmp/main"))

# What to press at each time, to drive jam 7 in 2:30.6 with 10 jolts. The marks are arrows, and a
# letter aims the siren and sounds it.
SLOW_TRIP = """
0:00.1=^ 0:00.7=<><><><><>v 0:03.0=a 0:05.0=d 0:06.0=> 0:14.0=< 0:15.0=d 0:16.0=> 0:25.0=a
0:26.0=< 0:34.0=d 0:35.0=> 0:45.0=>a 0:48.0=w 0:51.0=d 0:52.0=> 0:53.0=w 0:56.0=w 0:59.0=a
1:00.0=< 1:07.0=d 1:09.0=w 1:18.0=w 1:22.0=w 1:24.0=w 1:27.0=w 1:29.0=a 1:30.0=< 1:39.0=w
1:42.0=w 1:45.0=<d 1:46.0=> 1:52.0=w 1:54.0=w 1:57.0=>w 2:01.0=< 2:03.0=d 2:06.0=d 2:09.0=w
2:11.0=a 2:13.0=w 2:15.0=a 2:18.0=< 2:20.0=d 2:22.0=w 2:29.0=a 2:30.0=<
"""

KEYS = {"^": "\x1b[A", "v": "\x1b[B", ">": "\x1b[C", "<": "\x1b[D", "a": "a ", "w": "w ", "d": "d "}


def bare(text):
    """Leaves out escape codes and spaces, since the game may move the cursor to make a space."""
    return re.sub(r"\x1b\[[0-?]*[ -/]*[@-~]|\s", "", text)


def answer(terminal, texts, keys):
    """Waits for the game to draw all of the texts, and then types the keys."""
    drawn = b""
    deadline = time.monotonic() + 30
    while not all(bare(text) in bare(drawn.decode(errors="ignore")) for text in texts):
        assert time.monotonic() < deadline, f"it didn't show {texts}"
        if select.select([terminal], [], [], 1)[0]:
            drawn += os.read(terminal, 65536)
    os.write(terminal, keys.encode())


def play(terminal):
    answer(terminal, ["No records yet"], "\r")
    for step in SLOW_TRIP.split():
        clock, marks = step.split("=")
        answer(terminal, [f"Time {clock}"], "".join(KEYS[mark] for mark in marks))

    not_saved = "Not saved: the records file can't be used: access is denied."
    answer(terminal, ["2:30.6, for 398 points", "10 from swerves", not_saved], "")
    time.sleep(2)  # The results ignore Enter for their first second.
    os.mkdir("gone")
    os.write(terminal, b"\rn")
    answer(terminal, ["new record!"], "q")


with tempfile.TemporaryDirectory() as folder:
    os.chdir(folder)
    os.symlink("gone/r", "r")
    terminal, its_end = pty.openpty()
    termios.tcsetwinsize(terminal, (22, 75))
    command = [PROGRAM, "--shift", "7", "--records", "r"]
    game = subprocess.Popen(command, stdin=its_end, stdout=its_end, stderr=its_end)
    try:
        play(terminal)
        assert game.wait(10) == 0
    finally:
        game.kill()

    with open("gone/r") as saved:
        assert json.load(saved) == {"make_way_records": [{"total": 199, "shift": 7, "on_time": 0}]}
    print("passed")
