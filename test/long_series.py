#!/usr/bin/env python3
"""Has 8 people play a series of 20 rounds on the built server, and times its running score.

In each round, everyone sets 3 puzzles and makes 4 attempts at each of the others'.
"""
import time

from built_server import joined, let_play_go_first, running_server
from game import close, play_in_full, played_again, started_by

let_play_go_first()
with running_server():
    players = [joined(f"Player {n}", f"p{n}@example.com") for n in range(8)]
    host = players[0]
    for week in range(1, 21):
        settings = dict(title=f"Week {week}", attempt_limit=4, kind="classic" if week % 2 else "challenge")
        round_id = started_by(host, **settings) if week == 1 else played_again(host, round_id, **settings)
        play_in_full(players, round_id)
        close(host, round_id)

    started = time.monotonic()
    score = host.call("series/running_score", round_id=round_id)
    seconds = time.monotonic() - started
    print(f"The running score took {seconds:.2f} s.")
    assert seconds < 1
    assert (score["round_count"], score["since"]) == (20, "Week 1")

    # Everyone matches, so a Challenge setter gets 1 for setting in place of 2 for their match.
    total = 10 * (24 * 3) + 10 * (21 * 3 + 3 * 2)
    assert [(it["place"], it["points"]) for it in score["standings"]] == [(1, total)] * 8
