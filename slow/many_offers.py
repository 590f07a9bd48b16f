#!/usr/bin/env python3
"""Checks that a flood of offers holds up neither a trade, a change of hands nor the list of trades.

Run it by hand in an empty folder, with PROGRAM, PORT and URL set as for the scripts in test/.
"""
import concurrent.futures
import pathlib
import sys

sys.path.append(str(pathlib.Path(__file__).parent.parent / "test"))
from league_client import Server, call, numbers_without_namesakes, token_from, trade

OFFERS = 200_000


def offer(manager, team, numbers):
    swaps = [{"give": number, "get": number} for number in numbers]
    return call(manager, "POST", "/trades", {"to": team, "swaps": swaps})["id"]


def pages(viewer):
    """Returns each page as a list of ids and statuses."""
    found, query = [], ""
    while True:
        page = call(viewer, "GET", "/trades" + query)
        found.append([(listed["id"], listed["status"]) for listed in page["trades"]])
        if "more" not in page:
            return found
        assert page["more"] is True
        query = "?before=" + page["trades"][-1]["id"]


with Server() as server:
    boss = token_from("/login", "kenesaw")
    ann, bo, cy, _ = (token_from("/join", name) for name in ["ann", "bo", "cy", "di"])
    teams = [call(boss, "POST", "/teams", {"name": name, "manager": name})["id"] for name in ["ann", "bo", "cy"]]
    owls, moles, _ = teams
    spare, *numbers = numbers_without_namesakes(boss, teams)

    with concurrent.futures.ThreadPoolExecutor(8) as pool:
        flood = list(pool.map(lambda _: offer(ann, moles, numbers[:5]), range(OFFERS)))

    trade(boss, ann, bo, moles, [(spare, spare)])
    [[done]] = pages(boss)
    assert done[1] == "done"
    call(boss, "PUT", f"/teams/{owls}/manager", {"manager": "di"})
    newest = (offer(cy, moles, numbers[:1]), "offered")
    expected = [newest, done] + [(id, "void") for id in sorted(flood, reverse=True)]

    for _ in range(2):
        assert pages(bo) == [expected[at:at + 1000] for at in range(0, len(expected), 1000)]
        assert pages(cy) == [[newest, done]]
        server.kill_and_restart()
