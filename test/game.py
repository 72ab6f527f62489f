"""The game's moves, as calls to the built server. Each sends only the optional fields that it's given."""
import itertools
from concurrent.futures import ThreadPoolExecutor

# Methods for a sheet of 4 by 4, named as in src/scenes/samples.tests.
CORNERS_IN_3 = [{"fold": ["left", 2]}, {"fold": ["top", 2]}, {"punch": [1, 1]}]
FLAT_CORNERS = [{"punch": corner} for corner in ([0, 0], [3, 0], [0, 3], [3, 3])]
MISS = [{"punch": [0, 0]}]

# Methods for a sheet of 8 by 8. They're as long as a method can be, and they all make the same holes.
LONGEST_METHODS = [
    [{"fold": ["left", 1]}] * 6 + [{"punch": [0, y]} for y in rows]
    for rows in itertools.islice(itertools.permutations(range(6)), 10)
]


def started_by(host, title, attempt_limit=3, status=200, **settings):
    return host.call("rounds/start", status=status, settings=dict(title=title, attempt_limit=attempt_limit, **settings))


def played_again(host, closed_id, title, attempt_limit=3, **settings):
    settings = dict(title=title, attempt_limit=attempt_limit, **settings)
    return host.call("rounds/start_next", previous_id=closed_id, settings=settings)


def code_of(host, round_id):
    return host.call("rounds/show", id=round_id)["invitation"]


def join_round(player, host, round_id, status=200):
    return player.call("players/join", status=status, code=code_of(host, round_id))


def posted_by(setter, round_id, steps, title="Lace", size=4, status=200, **design):
    design = dict(size=size, color="sky", steps=steps, **design)
    return setter.call("puzzles/post", status=status, round_id=round_id, design=design, title=title)


def hand_in(player, puzzle_id, steps, keep_open=False):
    player.call("attempts/make", keep_open=keep_open, puzzle_id=puzzle_id, steps=steps)


def close(host, round_id):
    shown = host.call("rounds/show", id=round_id)
    host.call("rounds/close", seen=shown["lineup"], done_ids=shown["done_ids"])


def final_points(player, round_id):
    return [(it["name"], it["points"]) for it in player.call("results/final_standings", round_id=round_id)]


def play_in_full(players, round_id):
    """Everyone joins the first player's round and sets 3 puzzles. Then, all at once, they match each of the
    others' with every attempt that they have. Returns the last puzzle's id, and leaves the round open."""
    shown = players[0].call("rounds/show", id=round_id)
    allowance = 6 if shown["kind"] == "challenge" else None
    for player in players:
        join_round(player, players[0], round_id)
        for _ in range(3):
            puzzle_id = posted_by(player, round_id, LONGEST_METHODS[0], size=8, allowance=allowance)

    def use_every_attempt(player):
        for puzzle in player.call("puzzles/list", round_id=round_id):
            for steps in LONGEST_METHODS[:shown["attempt_limit"]] if puzzle["progress"] != "mine" else []:
                hand_in(player, puzzle["id"], steps, keep_open=True)
        player.connection.close()

    with ThreadPoolExecutor(len(players)) as pool:
        list(pool.map(use_every_attempt, players))
    return puzzle_id
