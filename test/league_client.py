"""Starts the built server and calls it, for the scripts in this folder."""
import json
import os
import pathlib
import shutil
import subprocess
import time
import urllib.error
import urllib.request

PASSWORD = "a long password"


class Server:
    """Runs the server for the length of a `with` block. The commissioner is a name, or None."""

    def __init__(self, commissioner="kenesaw"):
        self.start(commissioner)

    def __enter__(self):
        return self

    def __exit__(self, *_):
        self.kill()

    def start(self, commissioner="kenesaw"):
        settings = {"COMMISSIONER_NAME": commissioner, "COMMISSIONER_PASSWORD": PASSWORD} if commissioner else {}
        self.process = subprocess.Popen([os.environ["PROGRAM"]], env=os.environ | settings, stdout=subprocess.PIPE)
        assert self.process.stdout.readline().startswith(b"ready")

    def stop(self):
        self.process.terminate()
        assert self.process.wait(60) == 0

    def kill(self):
        self.process.kill()
        self.process.wait()

    def kill_and_restart(self, commissioner="kenesaw"):
        self.kill()
        self.start(commissioner)


def unpack_old_league(name):
    """Unpacks the data that an earlier version saved, from a zip file in this folder."""
    shutil.unpack_archive(pathlib.Path(__file__).with_name(name))


def readme_commands(heading):
    """Returns the first block of shell commands under this heading in README.md."""
    _, section = (pathlib.Path(__file__).parent.parent / "README.md").read_text().split(f"# {heading}\n")
    return section.split("```sh\n")[1].split("```")[0]


def follow(heading):
    """Runs those commands, and returns whether they worked."""
    return subprocess.run(["sh", "-c", readme_commands(heading)]).returncode == 0


def call(token, method, path, body=None, as_text=False):
    headers = {"content-type": "application/json"}
    if token:
        headers["authorization"] = f"Bearer {token}"
    data = None if body is None else json.dumps(body).encode()
    request = urllib.request.Request(os.environ["URL"].rstrip("/") + path, data, headers, method=method)
    with urllib.request.urlopen(request, timeout=60) as reply:
        is_json = reply.headers.get_content_type() == "application/json"
        return json.load(reply) if is_json and not as_text else reply.read().decode()


def refusal(token, method, path, body=None):
    """Returns the status of a request that has to fail."""
    try:
        call(token, method, path, body)
    except urllib.error.HTTPError as error:
        return error.code
    raise AssertionError(f"{method} {path} wasn't refused")


def token_from(path, name):
    return call(None, "POST", path, {"name": name, "password": PASSWORD})["token"]


def commissioners(tokens):
    """Returns the names whose tokens have a commissioner's powers, by ending a season that isn't there."""
    statuses = {name: refusal(token, "POST", "/seasons/99/end") for name, token in tokens.items()}
    assert set(statuses.values()) <= {403, 404}
    return [name for name, status in statuses.items() if status == 404]


def distant_hour():
    """An hour that's half a day away, so that the clock doesn't play a night before a script does."""
    return (time.gmtime().tm_hour + 12) % 24


def numbers_without_namesakes(boss, teams):
    """Names are drawn at random, so this finds the shirts that these teams can surely swap."""
    rosters = [call(boss, "GET", f"/teams/{team}")["roster"] for team in teams]
    players = [player for roster in rosters for player in roster["batters"] + roster["pitchers"]]
    names = [player["name"] for player in players]
    return sorted(set(range(1, 23)) - {p["number"] for p in players if names.count(p["name"]) > 1})


def trade(boss, manager, other_manager, other_team, swaps):
    """Offers, accepts and approves a trade. Each swap is the number to give and the number to get."""
    offer = {"to": other_team, "swaps": [{"give": give, "get": get} for give, get in swaps]}
    path = "/trades/" + call(manager, "POST", "/trades", offer)["id"]
    call(other_manager, "POST", f"{path}/accept")
    assert call(boss, "POST", f"{path}/approve")["status"] == "done"


def shown_starters(manager, team):
    """Returns who the manager's roster says will start, as a scorebook would list them."""
    roster = call(manager, "GET", f"/teams/{team}")["roster"]
    slots = {batter["slot"]: batter["number"] for batter in roster["batters"] if "slot" in batter}
    [pitcher] = [pitcher["number"] for pitcher in roster["pitchers"] if pitcher.get("starts_next")]
    return {"batting_order": [slots[slot] for slot in range(1, 10)], "pitcher": pitcher}
