#!/usr/bin/env python3
"""Backs up a league and restores it, by the commands in README.md."""
import os
import pathlib
import shutil
import subprocess

from league_client import Server, call, distant_hour, follow, numbers_without_namesakes, token_from, trade


def cut_in_half(file):
    os.truncate(file, len(file.read_bytes().rstrip(b"\0")) // 2)


def newest_journal():
    return max(pathlib.Path("data").glob("state.[01]"), key=lambda file: file.stat().st_size)


def read_league(managers):
    shared = ["/teams", "/trades", "/seasons/1", "/seasons/1/standings", "/seasons/1/totals"]
    games = [f"/seasons/1/nights/{n}/games/1{form}" for n in [1, 2, 3] for form in ["", "/play-by-play"]]
    return [
        call(token, "GET", path, as_text=True)
        for token, team in managers
        for path in shared + games + [f"/teams/{team}", f"/teams/{team}/plan"]
    ]


with Server() as server:
    boss, ann, bo = token_from("/login", "kenesaw"), token_from("/join", "ann"), token_from("/join", "bo")
    owls, moles = (call(boss, "POST", "/teams", {"name": name, "manager": name})["id"] for name in ["ann", "bo"])
    managers = [(ann, owls), (bo, moles)]
    call(ann, "PUT", f"/teams/{owls}/lineup", {"batting_order": list(range(13, 4, -1)), "rotation": [15, 16]})

    call(boss, "POST", "/seasons", {"rounds": 5, "hour": distant_hour()})
    for night in [1, 2, 3]:
        call(boss, "POST", f"/seasons/1/nights/{night}/play")
    number = numbers_without_namesakes(boss, [owls, moles])[0]
    trade(boss, ann, bo, moles, [(number, number)])
    league = read_league(managers)
    server.stop()
    assert follow("Backing up")

    # After a clean stop, a journal that's cut short is refused.
    cut_in_half(newest_journal())
    assert subprocess.run([os.environ["PROGRAM"]], timeout=60).returncode == 4

    # The first restore replaces damaged data, and the second has none to replace.
    for _ in range(2):
        assert follow("Restoring")
        server.start()
        assert read_league(managers) == league
        call(boss, "POST", "/seasons/1/nights/4/play")
        server.stop()
        shutil.rmtree("data")

    # A damaged backup replaces nothing.
    assert follow("Restoring")
    journal = newest_journal().read_bytes()
    [backup] = pathlib.Path("backups").iterdir()
    assert backup.stat().st_mode & 0o077 == 0
    cut_in_half(backup)
    assert not follow("Restoring")
    assert newest_journal().read_bytes() == journal
