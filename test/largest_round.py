#!/usr/bin/env python3
"""Plays the largest round on the built server: 30 players at once, 90 puzzles and every attempt.

It does so once for each kind of round, as a series.
"""
import itertools
import time
from concurrent.futures import ThreadPoolExecutor

from built_server import joined, running_server

FOLDS = [{"fold": ["left", 1]}] * 6
PUNCHES = [{"punch": [0, y]} for y in range(6)]

# These are as long as a method can be, and they all make the same holes.
METHODS = [FOLDS + list(order) for order in itertools.islice(itertools.permutations(PUNCHES), 10)]


def use_every_attempt(player, round_id):
    for puzzle in player.call("puzzles/list", round_id=round_id):
        for steps in METHODS if puzzle["progress"] != "mine" else []:
            player.call("attempts/make", keep_open=True, puzzle_id=puzzle["id"], steps=steps)
    player.connection.close()


def settings(kind):
    return dict(title="Everyone", attempt_limit=10, kind=kind)


def play(players, latecomer, round_id, kind):
    host = players[0]
    code = host.call("rounds/show", id=round_id)["invitation"]
    design = dict(size=8, color="sky", steps=METHODS[0], allowance=6 if kind == "challenge" else None)
    for player in players:
        player.call("players/join", code=code)
        for _ in range(3):
            puzzle_id = player.call("puzzles/post", round_id=round_id, design=design, title="Lace")
    assert latecomer.call("players/join", status=409, code=code)["message"] == "This round is full."

    with ThreadPoolExecutor(len(players)) as pool:
        list(pool.map(lambda player: use_every_attempt(player, round_id), players))
    shown = host.call("rounds/show", id=round_id)
    host.call("rounds/close", seen=shown["lineup"], done_ids=shown["done_ids"])

    started = time.monotonic()
    standings = host.call("results/final_standings", round_id=round_id)
    print(f"The {kind} standings took {time.monotonic() - started:.2f} s.")
    # Everyone matches, so a Challenge setter gets 1 for setting in place of 2 for their match.
    points = 87 * 3 + 3 * 2 if kind == "challenge" else 90 * 3
    assert [(it["place"], it["points"]) for it in standings] == [(1, points)] * 30
    turnout = dict(tried=29, matched=29, setting_points=1) if kind == "challenge" else None
    assert host.call("results/final_turnout", puzzle_id=puzzle_id) == turnout
    assert len(host.call("results/methods", puzzle_id=puzzle_id)) == 1 + 29 * 10


with running_server():
    *players, latecomer = [joined(f"Player {n}", f"p{n}@example.com") for n in range(31)]
    first_id = players[0].call("rounds/start", settings=settings("classic"))
    play(players, latecomer, first_id, "classic")
    second_id = players[0].call("rounds/start_next", previous_id=first_id, settings=settings("challenge"))
    play(players, latecomer, second_id, "challenge")

    started = time.monotonic()
    score = players[0].call("series/running_score", round_id=second_id)
    print(f"Their running score took {time.monotonic() - started:.2f} s.")
    assert [(it["place"], it["points"]) for it in score["standings"]] == [(1, 90 * 3 + 87 * 3 + 3 * 2)] * 30
