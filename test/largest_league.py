#!/usr/bin/env python3
"""Plays the longest season of the largest league on the built server, and kills it halfway.

It runs in an empty folder, with the program's path in PROGRAM, a free port in PORT, and that
port's address in URL.
"""
import json
import urllib.error

from league_client import Server, call, distant_hour, shown_starters, token_from, trade

TEAMS, ROUNDS, NIGHTS = 64, 5, 315


def add_team(boss, number):
    """Adds a team with the longest name and the most instructions."""
    manager = token_from("/join", f"manager{number}")
    team = call(boss, "POST", "/teams", {"name": f"{number:é>40}", "manager": f"manager{number}"})
    standard = call(manager, "GET", f"/teams/{team['id']}/plan")["instructions"]
    when = {name: {"min": 1, "max": 2} for name in ["inning", "lead", "outs", "runners", "fatigue"]}
    rare = {"action": "pinch_run", "bring_in": 13, "when": when | {"facing": "left", "replacing": 1}}
    instructions = [rare] * (100 - len(standard)) + standard
    call(manager, "PUT", f"/teams/{team['id']}/instructions", {"instructions": instructions})
    return manager, team["id"]


def check_league_is_full(boss):
    try:
        add_team(boss, TEAMS)
    except urllib.error.HTTPError as refusal:
        assert json.load(refusal)["error"] == "league_full"
    else:
        raise AssertionError("one team too many was added")


def trade_five(boss, teams, night):
    (manager, _), (other_manager, other_team) = teams[night % TEAMS], teams[(night + 7) % TEAMS]
    try:
        trade(boss, manager, other_manager, other_team, [(1, 2), (5, 13), (9, 9), (14, 15), (22, 18)])
    except urllib.error.HTTPError as refusal:
        # Names are drawn at random, so some trades would bring namesakes together.
        assert json.load(refusal)["error"] == "same_name"


def starters_of(boss, team, night, games):
    [(game, club)] = [(g["game"], c) for g in games for c in ["away", "home"] if g[c]["id"] == team]
    return call(boss, "GET", f"/seasons/1/nights/{night}/games/{game}")["scorebook"][f"{club}_starters"]


def play(boss, teams, first, last):
    for night in range(first, last + 1):
        manager, team = teams[night % TEAMS]
        shown = shown_starters(manager, team)
        games = call(boss, "POST", f"/seasons/1/nights/{night}/play")["games"]
        assert len(games) == TEAMS // 2
        assert starters_of(boss, team, night, games) == shown
        trade_five(boss, teams, night)


def check_books(boss):
    standings = call(boss, "GET", "/seasons/1/standings")["standings"]
    totals = {team["team"]["id"]: team for team in call(boss, "GET", "/seasons/1/totals")["teams"]}
    assert sum(row["wins"] for row in standings) == NIGHTS * TEAMS // 2
    for row in standings:
        team = totals[row["team"]["id"]]
        assert row["wins"] + row["losses"] == sum(p["starts"] for p in team["pitchers"]) == NIGHTS
        assert row["runs_for"] == sum(batter["runs"] for batter in team["batters"])
        assert row["runs_against"] == sum(pitcher["runs"] for pitcher in team["pitchers"])
    assert "Final: " in call(boss, "GET", f"/seasons/1/nights/{NIGHTS}/games/32/play-by-play")


with Server() as server:
    boss = token_from("/login", "kenesaw")
    teams = [add_team(boss, number) for number in range(TEAMS)]
    check_league_is_full(boss)

    assert call(boss, "POST", "/seasons", {"rounds": ROUNDS, "hour": distant_hour()})["nights"] == NIGHTS
    play(boss, teams, 1, NIGHTS // 2)

    before = call(boss, "GET", "/seasons/1/standings")
    games = [f"/seasons/1/nights/{NIGHTS // 2}/games/{n + 1}/play-by-play" for n in range(TEAMS // 2)]
    stories = [call(boss, "GET", game) for game in games]
    server.kill_and_restart()
    assert call(boss, "GET", "/seasons/1/standings") == before

    play(boss, teams, NIGHTS // 2 + 1, NIGHTS)
    check_books(boss)
    assert len(call(boss, "GET", "/trades")["trades"]) > NIGHTS // 2
    assert [call(boss, "GET", game) for game in games] == stories
    server.stop()
