#!/usr/bin/env python3
"""Opens a league that the program saved when it allowed two commissioners.

In before_stricter_rules.zip, kenesaw and ford are both commissioners. Ann has made a trade with Bo,
and then an offer.
"""
from league_client import Server, call, commissioners, refusal, token_from, unpack_old_league


def trades(token):
    return [listed["status"] for listed in call(token, "GET", "/trades")["trades"]]


unpack_old_league("before_stricter_rules.zip")
with Server(commissioner=None) as server:
    tokens = {name: token_from("/login", name) for name in ["kenesaw", "ford", "ann"]}
    assert commissioners(tokens) == ["kenesaw", "ford"]

    both = ["kenesaw", "ford"]
    for name, expected in [("ann", both), ("kenesaw", ["kenesaw"]), ("ford", ["kenesaw"]), (None, ["kenesaw"])]:
        server.kill_and_restart(commissioner=name)
        assert commissioners(tokens) == expected, name

    assert refusal(tokens["ford"], "POST", "/seasons", {"rounds": 1}) == 403
    assert call(tokens["kenesaw"], "POST", "/seasons", {"rounds": 1})["season"] == 1
    assert trades(tokens["ann"]) == ["offered", "done"] and trades(tokens["ford"]) == ["done"]
