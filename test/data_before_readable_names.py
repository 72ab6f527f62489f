#!/usr/bin/env python3
"""Plays on from data that was saved before names had to be readable, leavers were listed or rounds were dated.

Commit eb0624a's server wrote data_before_readable_names.tar.gz. Ann hosts a round named U+3164, and has
posted a puzzle named "a", a line break, "b". bo@example.com, who is named U+3164, has joined. Cy has joined
and left.
"""
from built_server import restore, running_server, signed_in
from game import close, final_points, hand_in, played_again, started_by

BLANK = "\u3164"


def names_in(shown):
    return [(it["name"], it["has_left"]) for it in shown["players"]]


def play():
    ann, bo = signed_in("ann@example.com"), signed_in("bo@example.com")
    [card] = bo.call("home/my_rounds")
    [puzzle] = bo.call("puzzles/list", round_id=card["id"])
    assert (card["title"], puzzle["title"]) == (BLANK, "a\nb")
    hand_in(bo, puzzle["id"], [{"punch": [0, 0]}])

    shown = ann.call("rounds/show", id=card["id"])
    assert names_in(shown) == [("Ann", False), (BLANK, False)]
    assert ann.call("players/invitation", code=shown["invitation"])["title"] == BLANK
    close(ann, card["id"])
    assert final_points(bo, card["id"]) == [("Ann", 3), (BLANK, 3)]

    next_id = played_again(ann, card["id"], "Rematch")
    assert names_in(bo.call("rounds/show", id=next_id)) == names_in(shown)

    # The old round isn't one of her 20.
    for _ in range(19):
        started_by(ann, "Rematch")
    started_by(ann, "Rematch", status=403)


restore("data_before_readable_names.tar.gz")
with running_server():
    play()
