#!/usr/bin/env python3
"""Checks that a pile of open offers holds up neither a trade nor a team's change of hands.

Run it by hand in an empty folder, with PROGRAM, PORT and URL set as for the scripts in test/.
"""
import concurrent.futures
import pathlib
import sys

sys.path.append(str(pathlib.Path(__file__).parent.parent / "test"))
from league_client import call, start, token_from, trade

OFFERS = 100_000

server = start()
try:
    boss = token_from("/login", "kenesaw")
    ann, bo, _ = (token_from("/join", name) for name in ["ann", "bo", "cy"])
    ids = [call(boss, "POST", "/teams", {"name": name, "manager": name})["id"] for name in ["ann", "bo"]]

    # Any two numbers will do, unless one of their players has a namesake.
    rosters = [call(boss, "GET", f"/teams/{id}")["roster"] for id in ids]
    players = [player for roster in rosters for player in roster["batters"] + roster["pitchers"]]
    names = [player["name"] for player in players]
    first, second, *_ = set(range(1, 23)) - {p["number"] for p in players if names.count(p["name"]) > 1}

    offer = {"to": ids[1], "swaps": [{"give": first, "get": first}]}
    with concurrent.futures.ThreadPoolExecutor(8) as pool:
        list(pool.map(lambda _: call(ann, "POST", "/trades", offer)["id"], range(OFFERS)))

    trade(boss, ann, bo, ids[1], [(second, second)])
    call(boss, "PUT", f"/teams/{ids[0]}/manager", {"manager": "cy"})
    statuses = [listed["status"] for listed in call(bo, "GET", "/trades")["trades"]]
    assert statuses == ["done"] + ["void"] * OFFERS
finally:
    server.kill()
