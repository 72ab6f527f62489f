#!/usr/bin/env python3
"""Plays the largest round on the built server: 30 players at once, 90 puzzles and every attempt.

It does so once for each kind of round, as a series.
"""
import time

from built_server import joined, running_server
from game import close, join_round, play_in_full, played_again, started_by

# Everyone matches, so a Challenge setter gets 1 for setting in place of 2 for their match.
POINTS = dict(classic=90 * 3, challenge=87 * 3 + 3 * 2)


def play(players, latecomer, round_id, kind):
    host = players[0]
    puzzle_id = play_in_full(players, round_id)
    assert join_round(latecomer, host, round_id, status=409)["message"] == "This round is full."
    close(host, round_id)

    started = time.monotonic()
    standings = host.call("results/final_standings", round_id=round_id)
    print(f"The {kind} standings took {time.monotonic() - started:.2f} s.")
    assert [(it["place"], it["points"]) for it in standings] == [(1, POINTS[kind])] * 30
    turnout = dict(tried=29, matched=29, setting_points=1) if kind == "challenge" else None
    assert host.call("results/final_turnout", puzzle_id=puzzle_id) == turnout
    assert len(host.call("results/methods", puzzle_id=puzzle_id)) == 1 + 29 * 10


# This is the one busy script that starts at once. `let_play_go_first` says why the others wait.
with running_server():
    *players, latecomer = [joined(f"Player {n}", f"p{n}@example.com") for n in range(31)]
    first_id = started_by(players[0], "Everyone", attempt_limit=10, kind="classic")
    play(players, latecomer, first_id, "classic")
    second_id = played_again(players[0], first_id, "Everyone", attempt_limit=10, kind="challenge")
    play(players, latecomer, second_id, "challenge")

    started = time.monotonic()
    score = players[0].call("series/running_score", round_id=second_id)
    print(f"Their running score took {time.monotonic() - started:.2f} s.")
    assert [(it["place"], it["points"]) for it in score["standings"]] == [(1, sum(POINTS.values()))] * 30
