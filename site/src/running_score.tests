// A scene's server always manages to add up a score, so these tests fake one that doesn't.
import test_server { TestRequest, TestResponse }
import test_tabs { css, open_tab, wait }

const round = `{"id": "r", "title": "Week 2", "host": "Ann", "attempt_limit": 3, "kind": "classic", "is_open": true, "lineup": {"round_id": "r", "player_ids": [], "leaver_ids": [], "puzzle_count": 0}, "players": [], "done_ids": [], "puzzles_left": 0, "may_host": false, "may_leave": false, "may_start_next": false}`

fn reply(status: Int, body: Str) -> TestResponse {
  TestResponse { status, body, headers: [("content-type", "application/json")] }
}

type Struggling { status: Int, delay: Duration, score_requests: Int = 0 }

Struggling is Server {
  fn handle(edit self, request: TestRequest) -> TestResponse? {
    match request.path {
      "/_calls/series/running_score" => {
        @score_requests += 1
        reply(@status, "").after(@delay)
      }
      "/_calls/account/name_if_signed_in" => reply(200, `"Bo"`)
      "/_calls/rounds/show" => reply(200, round)
      "/_calls/puzzles/list" | "/_calls/results/final_standings" => reply(200, "[]")
      else => none
    }
  }
}

test "a server that answers other calls isn't asked for ever for a score that's too much for it"
    with test_tabs, Server = Struggling { status: each(429, 500, 504), delay: each(0s, 10s, 40s) } {
  tab = open_tab("/rounds/r")
  expect tab.texts(css("h1")) == ["Week 2"]
  wait(2m)
  asked = Server.score_requests
  wait(2m)
  expect asked > 0 and Server.score_requests == asked
  expect tab.has_text(css("[role=alert]"), "try again")
}
