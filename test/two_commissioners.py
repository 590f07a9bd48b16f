#!/usr/bin/env python3
"""Opens a league that the program saved when it allowed two commissioners, and more team names.

In two_commissioners.zip, kenesaw and ford are both commissioners. Ann, Bo and Cy manage teams named
IŞIK, Işık and U+1D159. Ann has made a trade with Bo, and then an offer.
"""
import pathlib
import shutil

from league_client import call, refusal, start, token_from


def commissioners(tokens):
    """There's no such season, so a commissioner gets 404, and nothing changes."""
    statuses = {name: refusal(token, "POST", "/seasons/99/end") for name, token in tokens.items()}
    assert set(statuses.values()) <= {403, 404}
    return [name for name, status in statuses.items() if status == 404]


def trades(token):
    return [listed["status"] for listed in call(token, "GET", "/trades")["trades"]]


shutil.unpack_archive(pathlib.Path(__file__).with_name("two_commissioners.zip"))
server = start(commissioner=None)
try:
    tokens = {name: token_from("/login", name) for name in ["kenesaw", "ford", "ann"]}
    assert commissioners(tokens) == ["kenesaw", "ford"]

    both = ["kenesaw", "ford"]
    for name, expected in [("ann", both), ("kenesaw", ["kenesaw"]), ("ford", ["kenesaw"]), (None, ["kenesaw"])]:
        server.kill()
        server.wait()
        server = start(commissioner=name)
        assert commissioners(tokens) == expected, name

    assert refusal(tokens["ford"], "POST", "/seasons", {"rounds": 1}) == 403
    assert call(tokens["kenesaw"], "POST", "/seasons", {"rounds": 1})["season"] == 1
    assert trades(tokens["ann"]) == ["offered", "done"] and trades(tokens["ford"]) == ["done"]

    boss = tokens["kenesaw"]
    teams = call(boss, "GET", "/teams")["teams"]
    assert [team["name"] for team in teams] == ["IŞIK", "Işık", "\U0001d159"]
    for number, team in enumerate(teams):
        heir = f"heir{number}"
        token_from("/join", heir)
        assert refusal(boss, "POST", "/teams", {"name": "İŞİK", "manager": heir}) == 409
        assert call(boss, "PUT", f"/teams/{team['id']}/manager", {"manager": heir}) == team | {"manager": heir}
finally:
    server.kill()
