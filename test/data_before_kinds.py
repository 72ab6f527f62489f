#!/usr/bin/env python3
"""Plays on from data that was saved before rounds had kinds, and then restarts the server.

Commit 011eb71's server wrote data_before_kinds.tar.gz. Ann hosts the rounds "Closed" and "Open".
In each she has posted CORNERS_IN_3, and Bo has handed in FLAT_CORNERS. Cy has joined the open one.
"""
from built_server import restore, running_server, signed_in
from game import (
    CORNERS_IN_3, FLAT_CORNERS, MISS, close, final_points, hand_in, join_round, played_again, posted_by, started_by,
)


def rounds_of(player):
    """Gives each round's kind and its puzzles' allowances, by its title."""
    return {
        card["title"]: (card["kind"], [it.get("allowance") for it in card["newest_puzzles"]])
        for card in player.call("home/my_rounds")
    }


def play():
    ann, bo, cy = [signed_in(f"{name}@example.com") for name in ("ann", "bo", "cy")]
    open_id, closed_id = [card["id"] for card in bo.call("home/my_rounds")]
    assert rounds_of(bo) == {"Open": ("classic", [None]), "Closed": ("classic", [None])}
    assert final_points(bo, closed_id) == [("Ann", 3), ("Bo", 2)]

    [puzzle] = cy.call("puzzles/list", round_id=open_id)
    hand_in(cy, puzzle["id"], FLAT_CORNERS)
    assert cy.call("puzzles/list", round_id=open_id)[0]["progress"] == {"solved": 4}
    posted_by(bo, open_id, MISS)

    # These are the very calls that a page from then makes, with no kind and no allowance.
    new_id = started_by(ann, "New")
    join_round(bo, ann, new_id)
    hand_in(bo, posted_by(ann, new_id, CORNERS_IN_3), FLAT_CORNERS)
    close(ann, new_id)
    assert final_points(bo, new_id) == [("Ann", 3), ("Bo", 2)]

    next_id = played_again(ann, closed_id, "Next", kind="challenge")
    assert [it["name"] for it in bo.call("rounds/show", id=next_id)["players"]] == ["Ann", "Bo"]
    posted_by(bo, next_id, CORNERS_IN_3, status=400)
    posted_by(bo, next_id, CORNERS_IN_3, allowance=2)
    return closed_id


restore("data_before_kinds.tar.gz")
with running_server():
    closed_id = play()
with running_server():
    bo = signed_in("bo@example.com")
    assert final_points(bo, closed_id) == [("Ann", 3), ("Bo", 2)]
    assert rounds_of(bo) == {
        "Next": ("challenge", [2]),
        "New": ("classic", [None]),
        "Open": ("classic", [None, None]),
        "Closed": ("classic", [None]),
    }
