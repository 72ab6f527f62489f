import test_tabs { css }
import server/scenarios
import ./main { play }
import ./players
import ./results
import ./scenes/moves { Party, close, hand_in, new_party, posted_by }
import ./scenes/samples { corners_in_3, corners_in_4, one_punch }
import ./scenes/tabs { table_rows }

with scenarios, test_tabs

test "the standings add up every puzzle, and keep a player who has left" {
  play(() => {
    Party { ann, bo, cy, round_id } = new_party()
    (anns, bos) = (posted_by(ann, round_id), posted_by(bo, round_id, steps: one_punch(2)))
    hand_in(cy, anns, corners_in_4)
    hand_in(cy, anns, corners_in_3)
    hand_in(cy, bos, one_punch(2))
    hand_in(bo, anns, corners_in_4)
    hand_in(ann, bos, one_punch(1))
    bo.send(Server.players.leave(round_id))
    expect ann.send(Server.results.final_standings(round_id)).is_empty()

    close(ann, round_id)
    tab = ann.open_tab("/rounds/{round_id}")
    expect tab.is_visible("cy wins the round")
    expect table_rows(tab) == [
      "1 cy 2 matched · 2 shortest 6",
      "2 bo 2 matched · 1 shortest 5",
      "3 ann 1 matched · 0 shortest 2",
    ]
  })
}

test "equal totals share the win, and someone who did nothing is listed last" {
  play(() => {
    Party { ann, bo, cy, round_id } = new_party()
    hand_in(cy, posted_by(bo, round_id), corners_in_4)
    close(ann, round_id)
    tab = ann.open_tab("/rounds/{round_id}")
    expect tab.is_visible("bo and cy share the win") and tab.texts(css(".place")) == ["1", "1", "3"]
  })
}

test "a round that had no puzzles has no winner" {
  play(() => {
    Party { ann, round_id, .. } = new_party()
    close(ann, round_id)
    tab = ann.open_tab("/rounds/{round_id}")
    expect tab.is_visible("This round closed before anyone set a puzzle.")
      and tab.count(css(".place")) == 0
  })
}

test "two players with one name and one total are both listed" {
  (nothing, matched) = (Award {}, Award { is_match: true })
  listed = placed([
    Standing("1", "Sam", [matched, nothing]),
    Standing("2", "Zoe", [nothing, Award { ..matched, is_shortest: true }]),
    Standing("3", "Sam", [nothing, matched]),
  ])
  expect listed.map(it => it.player_id) == ["2", "1", "3"]
    and listed.map(it => it.place) == [1, 2, 2]
}

expect placed([]).is_empty()

test "several rounds add up by account, and equal totals go by name" {
  (matched, shortest) = (Award { is_match: true }, Award { is_match: true, is_shortest: true })
  first = [Standing("1", "Zoe", [shortest]), Standing("2", "Sam", [matched])]
  second = [
    Standing("3", "Sam", [shortest, matched]),
    Standing("1", "Zoe", [Award { for_setting: 2 }]),
    Standing("4", "Al", [Award {}]),
  ]
  expect combined(first[..] + second).map(it => "{it.place}. {it.name} #{it.player_id} {it.points}")
    == ["1. Sam #3 5", "1. Zoe #1 5", "3. Sam #2 2", "4. Al #4 0"]
}

expect combined([]).is_empty()
