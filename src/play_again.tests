// Starting the round that follows a closed one, and whom that carries over.
import test_tabs { css }
import server/scenarios
import ../share/round_kind { RoundKind }
import ./home
import ./main { play }
import ./players
import ./rounds { Settings }
import ./scenes/moves { Party, close, hand_in, join_round, new_party, played_again, posted_by }
import ./scenes/samples { corners_in_3 }
import ./scenes/tabs { kind_button }

with scenarios

test "the host plays again with the same players and no puzzles" with test_tabs {
  play(() => {
    Party { ann, bo, round_id, .. } = new_party()
    _ = posted_by(ann, round_id)
    bo.send(Server.players.set_done(round_id, true))
    close(ann, round_id)
    hosts = ann.open_tab("/rounds/{round_id}")
    hosts.click("Play again")
    hosts.type("Round's name", "Rematch")
    hosts.click("Start the round")

    tab = bo.open_tab("/rounds/{round_id}")
    tab.click("Go to the next round")
    expect tab.texts(css("h1")) == ["Rematch"] and tab.address() == hosts.address()
    expect tab.texts(css(".players .name")) == ["ann", "bo", "cy"]
    expect tab.is_visible("Nobody has set one yet.") and not tab.is_visible("Done")
  })
}

test "playing again starts on the closed round's kind, and can change it for the next round alone"
    with test_tabs {
  play(() => {
    (first, next) =
      (each(RoundKind.classic, RoundKind.challenge), each(RoundKind.classic, RoundKind.challenge))
    Party { ann, bo, round_id, .. } = new_party(kind: first)
    close(ann, round_id)
    tab = ann.open_tab("/rounds/{round_id}")
    tab.click("Play again")
    expect tab.is_checked(kind_button(first))
    if next != first { tab.click(kind_button(next)) }
    tab.type("Round's name", "Rematch")
    tab.click("Start the round")
    expect tab.texts(css(".kind")) == ["{next.label} round"]
    expect bo.send(Server.home.my_rounds()).map(it => it.kind) == [next, first]
  })
}

test "only the host starts a next round, after closing, and just once" {
  play(() => {
    Party { ann, bo, round_id, .. } = new_party()
    again = Server.rounds.start_next(round_id, Settings { title: "Rematch", attempt_limit: 2 })
    expect ann.send(again) fails e and e.message == "Close this round first."
    close(ann, round_id)
    expect not bo.send(Server.rounds.show(round_id)).may_start_next
    expect bo.send(again) fails e and e.message == "Only the host can do that."
    bo.send(Server.players.leave(ann.send(again)))
    expect ann.send(again) fails e and e.message == "The next round has already been started."
    expect bo.send(Server.rounds.show(round_id)).next_id is none
  })
}

test "a host can't pile up rounds on someone who joined just one" {
  play(() => {
    Party { ann, bo, round_id, .. } = new_party()
    var latest = round_id
    for _ in 0..5 {
      close(ann, latest)
      latest = played_again(ann, latest)
    }

    expect bo.send(Server.home.my_rounds()).size == 2
    expect ann.send(Server.home.my_rounds()).size == 6
  })
}

test "opening a round's link again doesn't keep one's seat in the next, nor does a done that's undone" {
  play(() => {
    Party { ann, bo, cy, round_id: first } = new_party()
    close(ann, first)
    second = played_again(ann, first)
    join_round(cy, ann, second)
    for is_done in [true, false] { bo.send(Server.players.set_done(second, is_done)) }
    close(ann, second)
    third = played_again(ann, second)
    expect ann.send(Server.rounds.show(third)).players.map(it => it.name) == ["ann"]
  })
}

type Deed = attempt | post | say_done | join_again

test "doing anything in a round keeps one's seat in the next, and sitting it out doesn't" {
  play(() => {
    Party { ann, bo, round_id: first, .. } = new_party()
    close(ann, first)
    second = played_again(ann, first)
    match each(Deed.attempt, Deed.post, Deed.say_done, Deed.join_again) {
      :attempt => hand_in(bo, posted_by(ann, second), corners_in_3)
      :post => _ = posted_by(bo, second)
      :say_done => bo.send(Server.players.set_done(second, true))
      :join_again => {
        bo.send(Server.players.leave(second))
        join_round(bo, ann, second)
      }
    }

    close(ann, second)
    third = played_again(ann, second)
    expect ann.send(Server.rounds.show(third)).players.map(it => it.name) == ["ann", "bo"]
  })
}
