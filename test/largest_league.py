#!/usr/bin/env python3
"""Plays the longest season of the largest league on the built server, and kills it halfway.

It runs in an empty folder, with the program's path in PROGRAM, a free port in PORT, and that
port's address in URL.
"""
import json
import os
import subprocess
import time
import urllib.error
import urllib.request

TEAMS, ROUNDS, NIGHTS = 64, 5, 315
PASSWORD = "a long password"


def start():
    settings = {"COMMISSIONER_NAME": "kenesaw", "COMMISSIONER_PASSWORD": PASSWORD}
    server = subprocess.Popen([os.environ["PROGRAM"]], env=os.environ | settings, stdout=subprocess.PIPE)
    assert server.stdout.readline().startswith(b"ready")
    return server


def call(token, method, path, body=None):
    headers = {"content-type": "application/json"}
    if token:
        headers["authorization"] = f"Bearer {token}"
    data = None if body is None else json.dumps(body).encode()
    request = urllib.request.Request(os.environ["URL"].rstrip("/") + path, data, headers, method=method)
    with urllib.request.urlopen(request, timeout=60) as reply:
        is_json = reply.headers.get_content_type() == "application/json"
        return json.load(reply) if is_json else reply.read().decode()


def token_from(path, name):
    return call(None, "POST", path, {"name": name, "password": PASSWORD})["token"]


def add_team(boss, number):
    """Adds a team with the longest name and the most instructions."""
    manager = token_from("/join", f"manager{number}")
    team = call(boss, "POST", "/teams", {"name": f"{number:é>40}", "manager": f"manager{number}"})
    standard = call(manager, "GET", f"/teams/{team['id']}/plan")["instructions"]
    when = {name: {"min": 1, "max": 2} for name in ["inning", "lead", "outs", "runners", "fatigue"]}
    rare = {"action": "pinch_run", "bring_in": 13, "when": when | {"facing": "left", "replacing": 1}}
    instructions = [rare] * (100 - len(standard)) + standard
    call(manager, "PUT", f"/teams/{team['id']}/instructions", {"instructions": instructions})


def check_league_is_full(boss):
    try:
        add_team(boss, TEAMS)
    except urllib.error.HTTPError as refusal:
        assert json.load(refusal)["error"] == "league_full"
    else:
        raise AssertionError("one team too many was added")


def play(boss, first, last):
    for night in range(first, last + 1):
        assert len(call(boss, "POST", f"/seasons/1/nights/{night}/play")["games"]) == TEAMS // 2


def check_books(boss):
    standings = call(boss, "GET", "/seasons/1/standings")["standings"]
    totals = {team["team"]["id"]: team for team in call(boss, "GET", "/seasons/1/totals")["teams"]}
    assert sum(row["wins"] for row in standings) == NIGHTS * TEAMS // 2
    for row in standings:
        team = totals[row["team"]["id"]]
        assert row["wins"] + row["losses"] == sum(p["starts"] for p in team["pitchers"]) == NIGHTS
        assert row["runs_for"] == sum(batter["runs"] for batter in team["batters"])
        assert row["runs_against"] == sum(pitcher["runs"] for pitcher in team["pitchers"])
    assert "Final: " in call(boss, "GET", f"/seasons/1/nights/{NIGHTS}/games/32/play-by-play")


server = start()
try:
    boss = token_from("/login", "kenesaw")
    for number in range(TEAMS):
        add_team(boss, number)
    check_league_is_full(boss)

    # The first night is half a day away, so that the clock doesn't play it before this script does.
    hour = (time.gmtime().tm_hour + 12) % 24
    assert call(boss, "POST", "/seasons", {"rounds": ROUNDS, "hour": hour})["nights"] == NIGHTS
    play(boss, 1, NIGHTS // 2)

    before = call(boss, "GET", "/seasons/1/standings")
    server.kill()
    server.wait()
    server = start()
    assert call(boss, "GET", "/seasons/1/standings") == before

    play(boss, NIGHTS // 2 + 1, NIGHTS)
    check_books(boss)
    server.terminate()
    assert server.wait(60) == 0
finally:
    server.kill()
