#!/usr/bin/env python3
"""Opens a league that the program saved with team names that it now refuses.

In before_stricter_rules.zip, Ann, Bo and Cy manage teams named IŞIK, Işık and U+1D159.
"""
from league_client import Server, call, refusal, token_from, unpack_old_league

unpack_old_league("before_stricter_rules.zip")
with Server() as server:
    boss = token_from("/login", "kenesaw")
    call(boss, "POST", "/seasons", {"rounds": 1})
    server.kill_and_restart()

    teams = call(boss, "GET", "/teams")["teams"]
    assert [team["name"] for team in teams] == ["IŞIK", "Işık", "\U0001d159"]
    for number, team in enumerate(teams):
        heir = f"heir{number}"
        token_from("/join", heir)
        assert refusal(boss, "POST", "/teams", {"name": "İŞİK", "manager": heir}) == 409
        assert call(boss, "PUT", f"/teams/{team['id']}/manager", {"manager": heir}) == team | {"manager": heir}
