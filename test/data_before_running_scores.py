#!/usr/bin/env python3
"""Reads the running scores of a series that was saved before there were any.

Commit 67048d9's server wrote data_before_running_scores.tar.gz. It has the rounds that the test of four
weeks in src/series_screen.tests plays, and they're all closed.
"""
from built_server import restore, running_server, signed_in


def scores_of(player):
    """Gives each of their rounds' running scores, by its title."""
    scores = {}
    for card in player.call("home/my_rounds"):
        score = player.call("series/running_score", round_id=card["id"])
        scores[card["title"]] = score and (
            score["round_count"],
            score["since"],
            [(it["place"], it["name"], it["points"]) for it in score["standings"]],
        )
    return scores


restore("data_before_running_scores.tar.gz")
with running_server():
    assert scores_of(signed_in("ann@example.com")) == {
        "Week 1": None,
        "Week 2": (2, "Week 1", [(1, "Bo", 5), (2, "Ann", 3), (2, "Cy", 3)]),
        "Week 3": (3, "Week 1", [(1, "Bo", 5), (2, "Ann", 4), (3, "Cy", 3)]),
        "Extra": None,
        "Week 4": (4, "Week 1", [(1, "Bo", 5), (2, "Ann", 4), (3, "Cy", 3)]),
    }
