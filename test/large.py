#!/usr/bin/env python3
"""Runs the built program on one medley of 2,000 songs, far more than any wedding has.

There are four sessions on the same gig, each going on from the last:
1. Before the band starts, two requests are placed and the cue sheet is written.
2. With most of the songs played, starts are taken back and a played song is asked for again.
3. A song is swapped, and a request shares one that's far above the selection.
4. A song gets a new chart, and the last one is asked for while it's playing.

After each, the printed keys are checked against a solver of this script's own."""
import collections
import contextlib
import fcntl
import json
import os
import pty
import random
import struct
import subprocess
import termios
import time

PROGRAM = os.environ["PROGRAM"]
COUNT = 2000
PLAYED = 1500
MAJOR = "C Db D Eb E F F# G Ab A Bb B".split()
MINOR = "Cm C#m Dm Ebm Em Fm F#m Gm G#m Am Bbm Bm".split()
VOICE = (43, 62)

ENTER, TAB, HOME, END, CLEAR_LINE = "\r", "\t", "\x1b[H", "\x1b[F", "\x15"
SET_LIST_PAGE, SONGS_PAGE, REQUESTS_PAGE, SHEET_PAGE = "1", "2", "4", "6"
SELECT_DOWN, SELECT_UP, MOVE_DOWN, REMOVE, EDIT = "j", "k", "J", "d", "e"
START_NEXT, TAKE_BACK, TAKE_BACK_ALL = "n", "N", "X"
BEST_PLACE, WRITE_SHEET, UNDO, QUIT = "b", "c", "u", "q"

# The medley's heading and end are the first and last rows.
SELECT_FIRST_SONG = HOME + SELECT_DOWN
SELECT_LAST_SONG = END + SELECT_UP

# What the solver goes by: the keys that each title may be in, and the table of key changes.
Rules = collections.namedtuple("Rules", "allowed costs")

# A song's line on the cue sheet. `written` is there only if it isn't the key.
Line = collections.namedtuple("Line", "number title key meter tempo singer sung written", defaults=[None])


def ask_for(title, guest):
    return "r" + title + ENTER + guest + ENTER


def swap_for(title):
    return "s" + title + ENTER


def change_written_key(key):
    """Edits the selected song. Its key is the second of the form's six fields."""
    return EDIT + TAB + CLEAR_LINE + key + TAB * 4 + ENTER


def span(low, high):
    return "-".join(f"{MAJOR[pitch % 12]}{pitch // 12}" for pitch in (low, high))


def drawn_costs(rng):
    return {a: {b: rng.randrange(100) for b in MAJOR + MINOR} for a in MAJOR + MINOR}


def drawn_gig(rng):
    """Returns a gig in which every tenth song is pinned and two requests wait, and its rules."""
    costs, songs, rows, allowed = drawn_costs(rng), [], [], {}
    for number in range(COUNT):
        title, keys, tonic = f"Song{number:04}", rng.choice([MAJOR, MINOR]), rng.randrange(12)
        low = rng.randrange(36, 60)
        high = low + rng.randrange(8, 20)
        singing = {"singer": "Mira", "melody": span(low, high)}
        songs.append({"title": title, "key": keys[tonic], "meter": "2/4", "tempo": 120, "singing": singing})
        rows.append({"song": {"song": title}})
        allowed[title] = [keys[(tonic + shift) % 12] for shift in range(VOICE[0] - low, VOICE[1] - high + 1)]
        if number % 10 == 5:
            rows[-1]["song"]["pin"] = rng.choice(allowed[title])
            allowed[title] = [rows[-1]["song"]["pin"]]

    songbook = {"singers": [{"name": "Mira", "range": span(*VOICE)}], "songs": songs}
    waiting = [{"guest": "Kum", "song": "Song0001"}, {"guest": "Baba", "song": "Song1999"}]
    lineup = {"rows": [{"medley": "All night"}] + rows + ["end"], "waiting": waiting}
    return {"songbook": songbook, "lineup": lineup, "costs": costs}, Rules(allowed, costs)


def read(name):
    with open(name, "rb") as file:
        return file.read()


def read_gig():
    return json.loads(read("gig.json"))


def write_gig(gig):
    with open("gig.json", "w") as file:
        json.dump(gig, file)


def mark_started(gig, lines):
    """Starts the gig's first songs, with the keys and notes that these lines give them."""
    for row, line in zip(gig["lineup"]["rows"][1:], lines):
        row["song"]["start"] = {"number": int(line.number), "key": line.key, "sung": line.sung}


def run_session(*keys):
    """Types the keys and quits. Returns the sheet that's then printed, and its songs' lines."""
    started = time.monotonic()
    keyboard, terminal = pty.openpty()
    fcntl.ioctl(terminal, termios.TIOCSWINSZ, struct.pack("4H", 24, 80, 0, 0))
    program = subprocess.Popen([PROGRAM, "gig.json"], stdin=terminal, stdout=terminal)
    os.close(terminal)
    screen = b""
    while b"Tempo" not in screen:
        screen += os.read(keyboard, 4096)
    os.write(keyboard, ("".join(keys) + QUIT).encode())

    # On Linux, this is how a read says that the program has closed the terminal.
    with contextlib.suppress(OSError):
        while os.read(keyboard, 4096):
            pass
    assert program.wait() == 0
    print(f"the session took {time.monotonic() - started:.2f} s")

    sheet = subprocess.run([PROGRAM, "gig.json", "--print"], capture_output=True, check=True).stdout
    return sheet, [Line(*line.split()) for line in sheet.decode().splitlines() if " 2/4 " in line]


def titles(lines):
    return [line.title for line in lines]


def check_keys(rules, lines, started):
    """The songs after the started ones are in keys that fit, and no others would cost less."""
    keys = [line.key for line in lines]
    choices = [[key] for key in keys[:started]] + [rules.allowed[line.title] for line in lines[started:]]
    assert all(key in fitting for key, fitting in zip(keys, choices))
    best = {key: 0 for key in choices[0]}
    for fitting in choices[1:]:
        best = {key: min(cost + rules.costs[last][key] for last, cost in best.items()) for key in fitting}
    assert sum(rules.costs[a][b] for a, b in zip(keys, keys[1:])) == min(best.values())


def place_requests(rules):
    sheet, lines = run_session(
        # Move the first song down past Kum's, so that b has to find the best place for that again.
        SELECT_DOWN + MOVE_DOWN * 3,
        REQUESTS_PAGE + BEST_PLACE,
        # Baba shares the last song.
        REQUESTS_PAGE + BEST_PLACE,
        # Write the sheet, make it stale, and undo that.
        SHEET_PAGE + WRITE_SHEET,
        SET_LIST_PAGE + REMOVE,
        SHEET_PAGE + UNDO,
    )
    assert read("cue-sheet.txt") == sheet
    assert sheet.count(b"for Kum") == sheet.count(b"for Baba") == 1 and b"WAITING" not in sheet
    assert len(lines) == COUNT + 1 and lines[3].title == "Song0000"
    check_keys(rules, lines, started=0)
    return lines


def come_back_late(rules, earlier):
    """The rules have a new table, which would move most of the songs if they hadn't been played."""
    gig = read_gig()
    mark_started(gig, earlier[:PLAYED])
    gig["costs"] = rules.costs
    write_gig(gig)

    sheet, lines = run_session(
        # This leaves one more song started.
        START_NEXT * 2 + TAKE_BACK + TAKE_BACK_ALL + UNDO,
        # This is refused.
        SELECT_FIRST_SONG + REMOVE,
        # This song has been played, so b has to find a place for it.
        ask_for("Song0007", "Ana") + BEST_PLACE,
    )
    assert len(lines) == COUNT + 2 and lines[:PLAYED] == earlier[:PLAYED]
    assert sheet.count(b"for Ana") == 1
    assert read("gig.json").count(b'"start"') == PLAYED + 1
    check_keys(rules, lines, started=PLAYED + 1)
    return lines


def swap_and_share(rules, earlier):
    sheet, lines = run_session(
        # Baba asked for the last song, so she waits again.
        SELECT_LAST_SONG + swap_for("Song0002"),
        # This is refused.
        SELECT_FIRST_SONG + swap_for("Song0003"),
        # This song is far above the selection but still to come, so b shares it.
        SELECT_LAST_SONG + ask_for("Song1600", "Iva") + BEST_PLACE,
    )
    assert titles(lines) == titles(earlier)[:-1] + ["Song0002"]
    assert lines[: PLAYED + 1] == earlier[: PLAYED + 1]
    placed, waiting = sheet.split(b"REQUESTS STILL WAITING")
    assert placed.count(b"for Iva") == 1 and waiting.strip() == b"Song1999, for Baba"
    check_keys(rules, lines, started=PLAYED + 1)
    return lines


def end_the_evening(rules, earlier, rewritten):
    """`rewritten` is last but one in both the songbook and the set list, and moves by a tritone."""
    gig = read_gig()
    mark_started(gig, earlier[:-2])
    write_gig(gig)
    assert earlier[-2].title == rewritten["title"]
    keys = MINOR if rewritten["key"] in MINOR else MAJOR
    new_key = keys[(keys.index(rewritten["key"]) + 6) % 12]

    sheet, lines = run_session(
        SONGS_PAGE + END + SELECT_UP + change_written_key(new_key),
        START_NEXT * 2,
        # This is the last song, with stray punctuation. It may be over, so b has to add it again.
        ask_for("(song-0002)", "Ema") + BEST_PLACE,
    )
    assert titles(lines) == titles(earlier) + ["Song0002"]
    assert sheet.split(b"\n\nREQUESTS")[0].endswith(b"for Ema\n== stop ==")
    assert read_gig()["songbook"]["songs"][-2]["key"] == new_key
    check_keys(rules, lines, started=len(earlier))
    assert lines[-3].key in rules.allowed[lines[-3].title]


def main():
    rng = random.Random(1)
    gig, rules = drawn_gig(rng)
    write_gig(gig)
    placed = place_requests(rules)

    late_rules = rules._replace(costs=drawn_costs(rng))
    late = come_back_late(late_rules, placed)
    swapped = swap_and_share(late_rules, late)
    end_the_evening(late_rules, swapped, rewritten=gig["songbook"]["songs"][-2])


main()
