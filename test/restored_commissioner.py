#!/usr/bin/env python3
"""Restores a backup from before the commissioner was replaced, by the commands in README.md."""
from league_client import PASSWORD, Server, commissioners, follow, refusal, token_from

with Server("kenesaw") as server:
    tokens = {"kenesaw": token_from("/login", "kenesaw")}
    server.stop()
    assert follow("Backing up")

    server.start("ford")
    assert commissioners(tokens) == []
    server.stop()

    assert follow("Restoring")
    server.start(commissioner=None)
    assert commissioners(tokens) == ["kenesaw"]
    assert refusal(None, "POST", "/login", {"name": "ford", "password": PASSWORD}) == 401
    server.stop()

    server.start("ford")
    tokens["ford"] = token_from("/login", "ford")
    assert commissioners(tokens) == ["ford"]
