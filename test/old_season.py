#!/usr/bin/env python3
"""Reads roles and trades players in a league that the program saved before it had either.

In before_trades.zip, Ann's Owls and Bo's Moles have played a season of one round.
"""
import hashlib

from league_client import Server, call, shown_starters, token_from, trade, unpack_old_league

# The start of the SHA-256 of each of that program's replies about season 1.
OLD_REPLIES = {
    "totals": "cdd3d01394ff6c530d46b767b885140c",
    "standings": "52bc6c4d84ea0b6fc1856bce1f1be6eb",
    "nights/1": "f940cd854b9a103322d5e5b7958ef5c0",
    "nights/1/games/1": "aef87b671680548f46fb207114237117",
    "nights/1/games/1/play-by-play": "ecf95d452a4b5726f134acf911cf97b0",
}


def check_first_season(boss):
    for path, digest in OLD_REPLIES.items():
        reply = call(boss, "GET", f"/seasons/1/{path}", as_text=True)
        assert hashlib.sha256(reply.encode()).hexdigest().startswith(digest), path


def names(boss, season):
    teams = call(boss, "GET", f"/seasons/{season}/totals")["teams"]
    return [[line["name"] for line in team["batters"] + team["pitchers"]] for team in teams]


unpack_old_league("before_trades.zip")
with Server() as server:
    boss, ann, bo = (token_from("/login", name) for name in ["kenesaw", "ann", "bo"])
    check_first_season(boss)

    owls_id, moles_id = (team["id"] for team in call(boss, "GET", "/teams")["teams"])
    assert shown_starters(ann, owls_id) == {"batting_order": list(range(1, 10)), "pitcher": 15}

    swaps = [(3, 7), (14, 17)]
    trade(boss, ann, bo, moles_id, swaps)
    check_first_season(boss)

    server.kill_and_restart()
    call(boss, "POST", "/seasons", {"rounds": 1})
    owls, moles = names(boss, 1)
    for give, get in swaps:
        owls[give - 1], moles[get - 1] = moles[get - 1], owls[give - 1]
    assert names(boss, 2) == [owls, moles]
    check_first_season(boss)
