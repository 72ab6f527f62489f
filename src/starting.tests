// Starting a round.
import tasks
import test_tabs { css }
import server/scenarios { checkpoint, kill, move_clock, start, stored_rows }
import ../share/round_kind { RoundKind }
import ./main { play }
import ./rounds { Settings }
import ./scenes/accounts { joined }
import ./scenes/moves { close, join_round, started_by }
import ./scenes/tabs { kind_button }

with scenarios

test "a host starts a round, once its settings make sense" with test_tabs {
  play(() => {
    tab = joined("ann").open_tab("/")
    expect tab.is_visible("No round is open")
    tab.click("Host a round")
    tab.type("Round's name", "Friday folds")
    tab.type("Attempts at each puzzle", "11")
    tab.click("Start the round")
    expect tab.is_visible("Allow from 1 to 10 attempts.")
    tab.type("Attempts at each puzzle", "5")
    tab.click("Start the round")
    expect tab.texts(css("h1")) == ["Friday folds"]
    expect tab.is_visible("Hosted by ann · 5 attempts at each puzzle")
    expect tab.texts(css(".players .name")) == ["ann"]
  })
}

test "the form explains both kinds, and starts on Challenge each time" with test_tabs {
  play(() => {
    tab = joined("ann").open_tab("/")
    tab.click("Host a round")
    expect tab.texts(css("dialog label:has([name=kind]) small")).size == 2
    tab.click(kind_button(:classic))
    tab.click("Cancel")

    tab.click("Host a round")
    expect tab.is_checked(kind_button(:challenge))
    kind = each(RoundKind.classic, RoundKind.challenge)
    if kind is :classic { tab.click(kind_button(kind)) }
    tab.type("Round's name", "Friday folds")
    tab.click("Start the round")
    expect tab.texts(css(".kind")) == ["{kind.label} round"]
  })
}

// ## The limit of 20 in 24 hours

const too_many = "You've started 20 rounds in the last 24 hours. Try again later."
const settings = Settings { title: "Rematch", attempt_limit: 2 }

fn server_time() -> Moment { Moment.epoch() + Duration.from_ms(checkpoint().at) }

fn skip_to(moment: Moment) { move_clock(moment - server_time()) }

test "a round counts against its host for 24 hours, even if it closes or the server restarts" {
  play(() => {
    (ann, bo) = (joined("ann"), joined("bo"))
    first = started_by(ann)
    nine = server_time()
    skip_to(nine + 1h)
    for _ in 0..19 { _ = started_by(ann) }
    ten = server_time()
    close(ann, first)
    kill()
    start([])

    skip_to(nine + 24h - 1s)
    (again, saved) = (Server.rounds.start_next(first, settings), stored_rows("rounds"))
    expect started_by(ann) fails e and e.message == too_many
    expect ann.send(again) fails e and e.message == too_many
    expect stored_rows("rounds") == saved
    join_round(ann, bo, started_by(bo))

    skip_to(nine + 24h)
    _ = ann.send(again)
    expect started_by(ann) fails e and e.message == too_many
    skip_to(ten + 24h - 1s)
    expect started_by(ann) fails e and e.message == too_many
    skip_to(ten + 24h)
    _ = started_by(ann)
  })
}

test "of 40 requests at once, 20 start a round" {
  set_time_limit(2m)
  play(() => {
    ann = joined("ann")
    replies = simulate(only: [], () => {
      tasks.map_index(40, _ => ann.post_call(Server.rounds.start(settings)))
    })

    expect replies.count(it => it.status() == 200) == 20 and stored_rows("rounds").size == 20
    expect replies.count(it => it.status() == 403 and it.text_at("message") == too_many) == 20
  })
}

test "a host who has started too many rounds is told so in the form" with test_tabs {
  play(() => {
    ann = joined("ann")
    for _ in 0..20 { _ = started_by(ann) }
    tab = ann.open_tab("/")
    tab.click("Host a round")
    tab.type("Round's name", "One more")
    tab.click("Start the round")
    expect tab.texts(css("dialog .form-error")) == [too_many]
  })
}
