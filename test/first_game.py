#!/usr/bin/env python3
"""Runs the example in README.md as it's written, but for the port."""
import json
import os
import subprocess

from league_client import Server, readme_commands

commands = readme_commands("Playing a first game").replace("127.0.0.1:8080", os.environ["URL"].rstrip("/"))
with Server():
    printed = subprocess.run(["sh", "-ec", commands], check=True, stdout=subprocess.PIPE, text=True).stdout

assert '"error"' not in printed and "Final: " in printed, printed
standings = json.loads(printed.splitlines()[-1])["standings"]
assert [(row["wins"], row["losses"]) for row in standings] == [(1, 0), (0, 1)]
