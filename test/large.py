#!/usr/bin/env python3
"""Runs the built program on one medley of 2,000 songs, far more than any wedding has, and checks
the printed keys against a solver of its own. Then does so again with most of them played."""
import fcntl
import json
import os
import pty
import random
import struct
import subprocess
import termios
import time

PROGRAM = os.environ["PROGRAM"]
COUNT = 2000
PLAYED = 1500
MAJOR = "C Db D Eb E F F# G Ab A Bb B".split()
MINOR = "Cm C#m Dm Ebm Em Fm F#m Gm G#m Am Bbm Bm".split()
VOICE = (43, 62)

rng = random.Random(1)


def drawn_costs():
    return {a: {b: rng.randrange(100) for b in MAJOR + MINOR} for a in MAJOR + MINOR}


def span(low, high):
    return "-".join(f"{MAJOR[pitch % 12]}{pitch // 12}" for pitch in (low, high))


costs, songs, rows, allowed = drawn_costs(), [], [], {}
for number in range(COUNT):
    title, keys, tonic = f"Song{number:04}", rng.choice([MAJOR, MINOR]), rng.randrange(12)
    low = rng.randrange(36, 60)
    high = low + rng.randrange(8, 20)
    singing = {"singer": "Mira", "melody": span(low, high)}
    songs.append({"title": title, "key": keys[tonic], "meter": "2/4", "tempo": 120, "singing": singing})
    rows.append({"song": {"song": title}})
    allowed[title] = [keys[(tonic + shift) % 12] for shift in range(VOICE[0] - low, VOICE[1] - high + 1)]
    if number % 10 == 5:
        rows[-1]["song"]["pin"] = rng.choice(allowed[title])
        allowed[title] = [rows[-1]["song"]["pin"]]

with open("gig.json", "w") as file:
    songbook = {"singers": [{"name": "Mira", "range": span(*VOICE)}], "songs": songs}
    waiting = [{"guest": "Kum", "song": "Song0001"}, {"guest": "Baba", "song": "Song1999"}]
    lineup = {"rows": [{"medley": "All night"}] + rows + ["end"], "waiting": waiting}
    json.dump({"songbook": songbook, "lineup": lineup, "costs": costs}, file)


def run_session(keys):
    """Types the keys and quits. Returns the sheet that's then printed, and its songs' cells."""
    started = time.monotonic()
    keyboard, terminal = pty.openpty()
    fcntl.ioctl(terminal, termios.TIOCSWINSZ, struct.pack("4H", 24, 80, 0, 0))
    program = subprocess.Popen([PROGRAM, "gig.json"], stdin=terminal, stdout=terminal)
    os.close(terminal)
    screen = b""
    while b"Tempo" not in screen:
        screen += os.read(keyboard, 4096)
    os.write(keyboard, keys + b"q")
    try:
        while os.read(keyboard, 4096):
            pass
    except OSError:
        pass  # On Linux, this is how a read says that the program has closed the terminal.
    assert program.wait() == 0
    print(f"the session took {time.monotonic() - started:.2f} s")

    sheet = subprocess.run([PROGRAM, "gig.json", "--print"], capture_output=True, check=True).stdout
    return sheet, [line.split() for line in sheet.decode().splitlines() if " 2/4 " in line]


def check_keys(cells, started):
    keys = [line[2] for line in cells]
    choices = [[key] for key in keys[:started]] + [allowed[line[1]] for line in cells[started:]]
    assert all(key in fitting for key, fitting in zip(keys, choices))
    best = {key: 0 for key in choices[0]}
    for fitting in choices[1:]:
        best = {key: min(cost + costs[last][key] for last, cost in best.items()) for key in fitting}
    assert sum(costs[a][b] for a, b in zip(keys, keys[1:])) == min(best.values())


# Move the first song down past Kum's, so that b has to find the best place for that one again. Let
# Baba share the last song. Then write the sheet, make it stale, undo that and quit.
sheet, cells = run_session(b"jJJJ4b4b6c1d6u")
with open("cue-sheet.txt", "rb") as file:
    assert file.read() == sheet
assert sheet.count(b"for Kum") == sheet.count(b"for Baba") == 1 and b"WAITING" not in sheet
assert len(cells) == COUNT + 1 and cells[3][1] == "Song0000"
check_keys(cells, 0)

# Come back late in the evening, with a new table that would move most of the songs.
with open("gig.json") as file:
    gig = json.load(file)
for row, line in zip(gig["lineup"]["rows"][1 : PLAYED + 1], cells):
    row["song"]["start"] = {"number": int(line[0]), "key": line[2], "sung": line[6]}
gig["costs"] = costs = drawn_costs()
with open("gig.json", "w") as file:
    json.dump(gig, file)

# Start two songs, take one back, take all back and undo that. Then go to the top, fail to take out
# the first song, and have b find a place for one that has been played.
sheet, later = run_session(b"nnNXu\x1b[HjdrSong0007\rAna\rb")
assert len(later) == COUNT + 2 and later[:PLAYED] == cells[:PLAYED] and sheet.count(b"for Ana") == 1
with open("gig.json") as file:
    assert file.read().count('"start"') == PLAYED + 1
check_keys(later, PLAYED + 1)

# Swap the last song, which Baba asked for, and fail to swap the first. From the bottom, have b
# share a song that's far above but still to come.
titles = [line[1] for line in later]
swaps = b"\x1b[FksSong0002\r\x1b[HjsSong0003\r"
sheet, swapped = run_session(swaps + b"\x1b[FkrSong1600\rIva\rb")
assert [line[1] for line in swapped] == titles[:-1] + ["Song0002"]
assert swapped[: PLAYED + 1] == later[: PLAYED + 1]
placed, waiting = sheet.split(b"REQUESTS STILL WAITING")
assert placed.count(b"for Iva") == 1 and waiting.strip() == b"Song1999, for Baba"
check_keys(swapped, PLAYED + 1)

# Give the last song but one a new chart a tritone away. Start every song, and ask for the last one,
# typed with stray punctuation. It may be over, so b has to add it again.
with open("gig.json") as file:
    gig = json.load(file)
for row, line in zip(gig["lineup"]["rows"][1:-3], swapped):
    row["song"]["start"] = {"number": int(line[0]), "key": line[2], "sung": line[6]}
with open("gig.json", "w") as file:
    json.dump(gig, file)
assert swapped[-2][1] == songs[-2]["title"]
written = songs[-2]["key"]
keys = MINOR if written in MINOR else MAJOR
chart = keys[(keys.index(written) + 6) % 12]
sheet, last = run_session(b"2\x1b[Fke\t\x15" + chart.encode() + b"\t\t\t\t\rnnr(song-0002)\rEma\rb")
assert [line[1] for line in last] == [line[1] for line in swapped] + ["Song0002"]
assert sheet.split(b"\n\nREQUESTS")[0].endswith(b"for Ema\n== stop ==")
with open("gig.json") as file:
    assert json.load(file)["songbook"]["songs"][-2]["key"] == chart
check_keys(last, len(swapped))
assert last[-3][2] in allowed[last[-3][1]]
