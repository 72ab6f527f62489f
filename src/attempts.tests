import tasks
import test_tabs { css }
import server/scenarios { TestClient, kill, start, wait }
import ./main { play }
import ./players
import ./puzzles
import ./scenes/accounts { joined }
import ./scenes/moves { Party, hand_in, join_round, new_party, posted_by, started_by }
import ./scenes/samples { corners_in_3, corners_in_4, miss, one_punch, presses_for_corners_in_3 }
import ./scenes/tabs { folded_picture, open_picture, take_steps }

with scenarios

fn attempts_made(player: TestClient, puzzle_id: Str) -> Int {
  player.send(Server.puzzles.desk(puzzle_id)).own_methods.size
}

test "an attempt's missing and extra holes are marked, and the next can build on it"
    with test_tabs {
  play(() => {
    Party { ann, bo, round_id, .. } = new_party()
    tab = bo.open_tab("/puzzles/{posted_by(ann, round_id)}")
    expect open_picture(tab, ".preview") == "o..o/..../..../o..o"
      and tab.is_visible("4 holes, and no others")
    take_steps(tab, ["Fold 1 row from the top", "Punch column 4, row 1", "Unfold it"])
    expect tab.texts(css("dialog h2")) == ["3 missing, 1 extra"]
    expect open_picture(tab, "dialog") == "?..o/...x/..../?..?"

    take_steps(tab, ["Back to the puzzle", "Clear"])
    expect tab.is_visible("You have 2 attempts left.") and tab.is_visible("Attempt 1 · 2 steps")
    expect open_picture(tab, ".attempt") == "?..o/...x/..../?..?"
    take_steps(tab, ["Attempt 1", "Start from these steps"])
    expect folded_picture(tab) == "222o/1111/1111"
    tab.click("Friday folds")
    expect tab.texts(css(".tile .badge")) == ["2 attempts left"]
  })
}

test "starting from an earlier attempt can be undone" with test_tabs {
  play(() => {
    Party { ann, bo, round_id, .. } = new_party()
    id = posted_by(ann, round_id)
    hand_in(bo, id, miss)
    tab = bo.open_tab("/puzzles/{id}")
    take_steps(tab, ["Fold 1 row from the top", "Punch column 4, row 1"])
    take_steps(tab, ["Attempt 1", "Start from these steps", "Undo"])
    expect folded_picture(tab) == "222o/1111/1111"
    tab.click("Redo")
    expect folded_picture(tab) == "o111/1111/1111/1111"
  })
}

test "a player is asked before leaving steps that they haven't handed in" with test_tabs {
  play(() => {
    Party { ann, bo, round_id, .. } = new_party()
    tab = bo.open_tab("/puzzles/{posted_by(ann, round_id)}")

    // A test's tab answers no.
    take_steps(tab, ["Punch column 1, row 1", "Friday folds"])
    expect tab.texts(css(".steps li")) == ["Punch column 1, row 1"]
    take_steps(tab, ["Unfold it", "Back to the puzzle", "Friday folds"])
    expect tab.address() == "/rounds/{round_id}"
  })
}

test "a method that isn't the setter's counts, and a player's shortest is the one shown"
    with test_tabs {
  play(() => {
    Party { ann, bo, round_id, .. } = new_party()
    id = posted_by(ann, round_id)
    hand_in(bo, id, corners_in_4)
    hand_in(bo, id, miss)
    tab = bo.open_tab("/puzzles/{id}")
    take_steps(tab, [
      "Fold 2 rows from the top",
      "Fold 2 columns from the right",
      "Punch column 1, row 2",
      "Unfold it",
    ])
    expect tab.texts(css("dialog h2")) == ["Exact match"]
    tab.click("Back to the puzzle")
    expect tab.is_visible("You've solved this in 3 steps.")
    tab.click("Friday folds")
    expect tab.texts(css(".tile .badge")) == ["Solved in 3 steps"]
  })
}

test "a player who matches is asked for a shorter method only if they have an attempt left"
    with test_tabs {
  (attempt_limit, words) =
    each((2, "That took 3 steps. Could it be done in fewer?"), (1, "That took 3 steps."))
  play(() => {
    (ann, bo) = (joined("Ann"), joined("Bo"))
    round_id = started_by(ann, attempt_limit: attempt_limit)
    join_round(bo, ann, round_id)
    tab = bo.open_tab("/puzzles/{posted_by(ann, round_id, steps: corners_in_3)}")
    take_steps(tab, presses_for_corners_in_3)
    tab.click("Unfold it")
    expect tab.texts(css("dialog hgroup > *")) == ["Exact match", words]
  })
}

test "attempts run out, and neither a restart nor joining again brings them back" with test_tabs {
  play(() => {
    Party { ann, bo, round_id, .. } = new_party()
    id = posted_by(ann, round_id)
    for x in 0..3 { hand_in(bo, id, one_punch(x)) }
    bo.send(Server.players.leave(round_id))
    kill()
    start([])
    join_round(bo, ann, round_id)
    expect hand_in(bo, id, corners_in_3) fails e
      and e.message == "You've used all your attempts at this puzzle."

    tab = bo.open_tab("/puzzles/{id}")
    expect tab.is_visible("You've used all your attempts") and not tab.is_visible("Unfold it")
    tab.click("Friday folds")
    expect tab.texts(css(".tile .badge")) == ["Not solved"]
  })
}

test "of eight attempts that are sent at once, three are taken" {
  play(() => {
    Party { ann, bo, round_id, .. } = new_party()
    id = posted_by(ann, round_id)
    replies = simulate(only: [], () => {
      tasks.map_index(8, i => bo.post_call(Server.attempts.make(id, one_punch(i % 4, y: i / 4))))
    })

    expect replies.count(reply => reply.status() == 200) == 3 and attempts_made(bo, id) == 3
  })
}

test "an attempt is counted once, whatever the network does" with test_tabs {
  play(() => {
    Party { ann, bo, round_id, .. } = new_party()
    id = posted_by(ann, round_id)
    tab = bo.open_tab("/puzzles/{id}")
    tab.click("Punch column 1, row 1")
    tab.set_network(each(:lost_request(1), :lost_reply(1), :repeat(5s)))
    tab.click("Unfold it")
    wait(45s)
    expect attempts_made(bo, id) == 1 and tab.texts(css("dialog h2")) == ["3 missing, 0 extra"]
  })
}

test "an attempt is saved once, even if the server crashes or its disk fails" {
  set_time_limit(2m)
  play(() => {
    Party { ann, bo, round_id, .. } = new_party()
    id = posted_by(ann, round_id)
    same_call = bo.with_header("idempotency-key", "first-attempt")
    _ = simulate(() => same_call.post_call(Server.attempts.make(id, corners_in_3)))
    hand_in(same_call, id, corners_in_3)
    expect attempts_made(bo, id) == 1
  })
}

test "illegal or repeated steps cost no attempt" {
  play(() => {
    Party { ann, bo, round_id, .. } = new_party()
    id = posted_by(ann, round_id)
    hand_in(bo, id, miss)
    expect hand_in(bo, id, miss) fails e and e.message.contains("already tried")
    expect hand_in(bo, id, one_punch(4)) fails e
      and e.message == "A punch has to land on the folded sheet."
    expect attempts_made(bo, id) == 1
  })
}

test "neither its setter nor a stranger can attempt a puzzle" {
  play(() => {
    Party { ann, round_id, .. } = new_party()
    (id, stranger) = (posted_by(ann, round_id), joined("mal"))
    expect hand_in(ann, id, corners_in_3) fails e
      and e.message == "You can't attempt your own puzzle."
    expect hand_in(stranger, id, corners_in_3) fails e and e.kind is :not_found
    expect stranger.send(Server.puzzles.desk(id)) fails e and e.kind is :not_found
  })
}
