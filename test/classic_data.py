#!/usr/bin/env python3
"""Plays on from data that was saved before rounds had kinds, and then restarts the server.

Commit 011eb71's server wrote classic_data.tar.gz. Ann hosts the rounds "Closed" and "Open". In each
she has posted A, and Bo has handed in C. Cy has joined the open one.
"""
from built_server import restore, running_server, signed_in

A = [{"fold": ["left", 2]}, {"fold": ["top", 2]}, {"punch": [1, 1]}]
C = [{"punch": corner} for corner in ([0, 0], [3, 0], [0, 3], [3, 3])]
M = [{"punch": [0, 0]}]


def post(setter, round_id, steps, status=200, **more):
    design = dict(size=4, color="sky", steps=steps, **more)
    return setter.call("puzzles/post", status=status, round_id=round_id, design=design, title="New")


def points(player, round_id):
    standings = player.call("results/final_standings", round_id=round_id)
    return [(it["name"], it["points"]) for it in standings]


def rounds_of(player):
    """Gives each round's kind and its puzzles' allowances, by its title."""
    return {
        card["title"]: (card["kind"], [it.get("allowance") for it in card["newest_puzzles"]])
        for card in player.call("home/my_rounds")
    }


def play():
    ann, bo, cy = [signed_in(f"{name}@example.com") for name in ("ann", "bo", "cy")]
    open_id, closed_id = [card["id"] for card in bo.call("home/my_rounds")]
    assert rounds_of(bo) == {"Open": ("classic", [None]), "Closed": ("classic", [None])}
    assert points(bo, closed_id) == [("Ann", 3), ("Bo", 2)]

    [puzzle] = cy.call("puzzles/list", round_id=open_id)
    cy.call("attempts/make", puzzle_id=puzzle["id"], steps=C)
    assert cy.call("puzzles/list", round_id=open_id)[0]["progress"] == {"solved": 4}
    post(bo, open_id, M)

    # These are the very calls that the last release took.
    new_id = ann.call("rounds/start", settings=dict(title="New", attempt_limit=3))
    bo.call("players/join", code=ann.call("rounds/show", id=new_id)["invitation"])
    bo.call("attempts/make", puzzle_id=post(ann, new_id, A), steps=C)
    ann.call("rounds/close", seen=ann.call("rounds/show", id=new_id)["lineup"], done_ids=[])
    assert points(bo, new_id) == [("Ann", 3), ("Bo", 2)]

    settings = dict(title="Next", attempt_limit=3, kind="challenge")
    next_id = ann.call("rounds/start_next", previous_id=closed_id, settings=settings)
    assert [it["name"] for it in bo.call("rounds/show", id=next_id)["players"]] == ["Ann", "Bo"]
    post(bo, next_id, A, status=400)
    post(bo, next_id, A, allowance=2)
    return closed_id


restore("classic_data.tar.gz")
with running_server():
    closed_id = play()
with running_server():
    bo = signed_in("bo@example.com")
    assert points(bo, closed_id) == [("Ann", 3), ("Bo", 2)]
    assert rounds_of(bo) == {
        "Next": ("challenge", [2]),
        "New": ("classic", [None]),
        "Open": ("classic", [None, None]),
        "Closed": ("classic", [None]),
    }
