#!/usr/bin/env python3
"""Has 8 people play a series of 20 rounds on the built server, and times its running score.

In each round, everyone sets 3 puzzles and makes 4 attempts at each of the others'.
"""
import itertools
import time
from concurrent.futures import ThreadPoolExecutor

from built_server import joined, let_play_go_first, running_server

FOLDS = [{"fold": ["left", 1]}] * 6
PUNCHES = [{"punch": [0, y]} for y in range(6)]

# These are as long as a method can be, and they all make the same holes.
METHODS = [FOLDS + list(order) for order in itertools.islice(itertools.permutations(PUNCHES), 4)]


def attempt_all(player, round_id):
    for puzzle in player.call("puzzles/list", round_id=round_id):
        for steps in METHODS if puzzle["progress"] != "mine" else []:
            player.call("attempts/make", keep_open=True, puzzle_id=puzzle["id"], steps=steps)
    player.connection.close()


def play(players, round_id):
    host = players[0]
    shown = host.call("rounds/show", id=round_id)
    design = dict(size=8, color="sky", steps=METHODS[0], allowance=6 if shown["kind"] == "challenge" else None)
    for player in players:
        player.call("players/join", code=shown["invitation"])
        for _ in range(3):
            player.call("puzzles/post", round_id=round_id, design=design, title="Lace")
    with ThreadPoolExecutor(len(players)) as pool:
        list(pool.map(lambda player: attempt_all(player, round_id), players))
    host.call("rounds/close", seen=host.call("rounds/show", id=round_id)["lineup"], done_ids=[])


def settings(week):
    return dict(title=f"Week {week}", attempt_limit=4, kind="classic" if week % 2 else "challenge")


let_play_go_first()
with running_server():
    players = [joined(f"Player {n}", f"p{n}@example.com") for n in range(8)]
    round_id = players[0].call("rounds/start", settings=settings(1))
    play(players, round_id)
    for week in range(2, 21):
        round_id = players[0].call("rounds/start_next", previous_id=round_id, settings=settings(week))
        play(players, round_id)

    started = time.monotonic()
    score = players[0].call("series/running_score", round_id=round_id)
    seconds = time.monotonic() - started
    print(f"The running score took {seconds:.2f} s.")
    assert seconds < 1
    assert (score["round_count"], score["since"]) == (20, "Week 1")

    # Everyone matches, so a Challenge setter gets 1 for setting in place of 2 for their match.
    total = 10 * (24 * 3) + 10 * (21 * 3 + 3 * 2)
    assert [(it["place"], it["points"]) for it in score["standings"]] == [(1, total)] * 8
