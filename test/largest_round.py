#!/usr/bin/env python3
"""Plays the largest round on the built server: 30 players at once, 90 puzzles and every attempt."""
import http.client
import itertools
import json
import os
import re
import subprocess
import time
import uuid
from concurrent.futures import ThreadPoolExecutor
from pathlib import Path

LOG = Path("server.log")
FOLDS = [{"fold": ["left", 1]}] * 6
PUNCHES = [{"punch": [0, y]} for y in range(6)]

# These are as long as a method can be, and they all make the same holes.
METHODS = [FOLDS + list(order) for order in itertools.islice(itertools.permutations(PUNCHES), 10)]


def mailed_code(email):
    for _ in range(600):
        found = re.search(f'to "{re.escape(email)}".*?mail: +(\\S+)', LOG.read_text(), re.S)
        if found:
            return found[1]
        time.sleep(0.05)
    raise TimeoutError(f"no code was mailed to {email}")


class Player:
    def __init__(self, number):
        self.cookie = ""
        self.connection = http.client.HTTPConnection("127.0.0.1", int(os.environ["PORT"]), timeout=60)
        account = dict(name=f"Player {number}", email=f"p{number}@example.com", password="a-password")
        self.call("account/join", **account)
        self.call("account/join", **account, code=mailed_code(account["email"]))

    def call(self, export, status=200, keep_open=False, **arguments):
        headers = {
            "content-type": "application/json",
            "cookie": self.cookie,
            "idempotency-key": uuid.uuid4().hex,
        }
        self.connection.request("POST", f"/_calls/{export}", json.dumps(arguments), headers)
        reply = self.connection.getresponse()
        body = reply.read()
        if not keep_open:
            self.connection.close()
        assert reply.status == status, (export, reply.status, body)
        self.cookie = reply.getheader("set-cookie", self.cookie).split(";")[0]
        return json.loads(body)


def use_every_attempt(player, round_id):
    for puzzle in player.call("puzzles/list", round_id=round_id):
        for steps in METHODS if puzzle["progress"] != "mine" else []:
            player.call("attempts/make", keep_open=True, puzzle_id=puzzle["id"], steps=steps)
    player.connection.close()


def play():
    *players, latecomer = [Player(number) for number in range(31)]
    host = players[0]
    round_id = host.call("rounds/start", settings=dict(title="Everyone", attempt_limit=10))
    code = host.call("rounds/show", id=round_id)["invitation"]
    design = dict(size=8, color="sky", steps=METHODS[0])
    for player in players:
        player.call("players/join", code=code)
        for _ in range(3):
            puzzle_id = player.call("puzzles/post", round_id=round_id, design=design, title="Lace")
    assert latecomer.call("players/join", status=409, code=code)["message"] == "This round is full."

    with ThreadPoolExecutor(len(players)) as pool:
        list(pool.map(lambda player: use_every_attempt(player, round_id), players))
    shown = host.call("rounds/show", id=round_id)
    host.call("rounds/close", seen=shown["lineup"], done_ids=shown["done_ids"])

    started = time.monotonic()
    standings = host.call("results/final_standings", round_id=round_id)
    print(f"The standings took {time.monotonic() - started:.2f} s.")
    assert [(it["place"], it["points"]) for it in standings] == [(1, 90 * 3)] * 30
    assert len(host.call("results/methods", puzzle_id=puzzle_id)) == 1 + 29 * 10


with LOG.open("w") as log:
    settings = {**os.environ, "SMTP": "log"}
    server = subprocess.Popen([os.environ["PROGRAM"]], env=settings, stdout=subprocess.PIPE, stderr=log)
    try:
        assert server.stdout.readline().startswith(b"ready"), LOG.read_text()
        play()
    finally:
        server.terminate()
        server.wait()
