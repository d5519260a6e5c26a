#!/usr/bin/env python3
"""Plays a year-long game of six players on the built server, and then times the largest requests:
that game's board, a move of a year's roster, and a search for a time zone.

Run `stet build` first. This isn't in test/, where scripts run side by side, because test/play.sh
sometimes failed to remove Chromium's profile while this was running.
"""
import contextlib
import datetime
import json
import os
import re
import socket
import subprocess
import tempfile
import time
import urllib.request
import uuid

PLAYERS = 6
FEATS = 300
LOG = "server.log"
PROGRAM = os.path.abspath(os.path.join(os.path.dirname(__file__), "..", "tmp", "main"))

with socket.create_server(("127.0.0.1", 0)) as spare:
    PORT = spare.getsockname()[1]
URL = f"http://127.0.0.1:{PORT}"


class Person:
    def __init__(self, name):
        self.opener = urllib.request.build_opener(urllib.request.ProxyHandler({}))
        self.cookie = ""
        account = {"name": name, "email": f"{name}@example.com", "password": "a-long-password"}
        self.call("account/join", code=None, **account)
        self.call("account/join", code=mailed_code(account["email"]), **account)

    def call(self, path, **arguments):
        headers = {
            "content-type": "application/json",
            "cookie": self.cookie,
            "idempotency-key": str(uuid.uuid4()),
            "origin": URL,
        }
        url = f"{URL}/_calls/{path}"
        request = urllib.request.Request(url, json.dumps(arguments).encode(), headers)
        with self.opener.open(request, timeout=30) as reply:
            self.cookie = reply.headers.get("set-cookie", self.cookie).split(";")[0]
            return json.loads(reply.read() or "null")


def wait_for_log(pattern):
    for _ in range(600):
        with open(LOG) as log:
            if found := re.search(pattern, log.read(), re.DOTALL):
                return found
        time.sleep(0.05)
    raise TimeoutError(f"the server never logged {pattern}")


def mailed_code(email):
    return wait_for_log(re.escape(email) + r".*?(\w{4}-\w{4}-\w{4})\n").group(1)


def start_game():
    """Returns the players, in the order of their turns."""
    people = [Person(f"player{number}") for number in range(PLAYERS)]
    parent = people[0]
    parent.call("families/start", name="The Kellys", zone="Australia/Perth")
    code = parent.call("household/overview")["code"]
    for person in people[1:]:
        person.call("families/ask_to_join", code=code)
    for waiting in parent.call("household/overview")["waiting"]:
        parent.call("household/let_in", id=waiting["id"])
    relatives = parent.call("household/overview")["relatives"]
    parent.call("games/start", players=[relative["id"] for relative in relatives])
    return people


def play(people):
    """Everyone misses the first two feats, and matches the rest."""
    for number in range(1, FEATS + 1):
        began = time.monotonic()
        setter = people[(number - 1) % PLAYERS]
        setter.call("feats/set", game=1, title=f"Feat {number}", details="")
        for person in people:
            if person is not setter:
                feat = {"game": 1, "number": number}
                person.call("answers/report", feat=feat, did_match=number > 2, note="")

    # The rules score the game again to judge each move, so the last ones are the slowest.
    took = (time.monotonic() - began) / PLAYERS
    print(f"each of the last moves took {took * 1000:.1f} ms")
    assert took < 0.2


def read_longest_board(player):
    began = time.monotonic()
    board = player.call("board/latest")
    took = time.monotonic() - began
    print(f"the board of {FEATS} feats took {took * 1000:.0f} ms")
    assert len(board["feats"]) == FEATS
    assert [player["strikes"] for player in board["players"]] == [1, 1, 2, 2, 2, 2]
    assert took < 2, "an open page asks for the board every 2 seconds"


def move_largest_roster(miner):
    """Moves a year of work by a day, and then as much of it as fits by 28 days, each way.

    The last move is from inside the swing, so it leaves no gap.
    """
    today = datetime.date.fromisoformat(miner.call("days/mine")["today"])

    def ahead(days):
        return str(today + datetime.timedelta(days))

    miner.call("days/mark_stretch", first=ahead(0), last=ahead(365), reason="work", roster=None)
    for first, days, direction, count in [
        (0, 1, "later", 366),
        (28, 28, "earlier", 339),
        (0, 28, "later", 339),
        (28, 28, "earlier", 339),
        (1, 28, "later", 338),
    ]:
        began = time.monotonic()
        moved = miner.call("days/move_roster", first=ahead(first), days=days, direction=direction)
        took = time.monotonic() - began
        print(f"moving {moved} work days took {took * 1000:.1f} ms")
        assert moved == count and took < 0.2

    marked = [day["date"] for day in miner.call("days/mine")["marked"]]
    assert marked == [ahead(days) for days in range(367)]


def look_up_longest_zone(person):
    """Searches for a zone whose name nearly fills a request, and asks the time there."""
    name = "x" * 1_900_000
    began = time.monotonic()
    assert person.call("families/time_zones", search=name) == []
    assert person.call("families/time_in", zone=name) is None
    took = time.monotonic() - began
    print(f"looking up the longest zone took {took * 1000:.0f} ms")
    assert took < 1


@contextlib.contextmanager
def running_server():
    with tempfile.TemporaryDirectory() as folder:
        os.chdir(folder)
        with open(LOG, "w") as output:
            settings = {"SMTP": "log", "PORT": str(PORT)}
            server = subprocess.Popen([PROGRAM], env=settings, stdout=output, stderr=output)
        try:
            wait_for_log("listening on")
            yield
        finally:
            server.terminate()
            server.wait()


with running_server():
    players = start_game()
    play(players)
    read_longest_board(players[0])
    move_largest_roster(players[0])
    look_up_longest_zone(players[0])
