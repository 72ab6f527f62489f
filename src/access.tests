import server/access_test { Customer }
import server/scenarios { TestClient, anonymous }
import server/two_worlds
import ./account
import ./attempts
import ./main { play }
import ./people
import ./players
import ./puzzles { Design }
import ./results
import ./series
import ./scenes/accounts { invited, joined, signed_in }
import ./scenes/moves {
  Party, close, hand_in, join_round, new_party, played_again, player_id, posted_by, started_by,
}
import ./scenes/samples {
  corners_in_3, corners_in_4, miss, two_punch_corners_in_3, two_punch_corners_in_4,
}

// This fails if a user can see or change what's another's, or use what's only for staff. It finds
// each export by itself, so only what's meant to be shared is listed here.
test "each route keeps users apart" with scenarios {
  set_time_limit(5m)
  access_test.run(play, set_up_users, [
    :shared("/_calls/account/join"),
    :shared("/_calls/reset/*"),
    // An invitation works for whoever has it.
    :shared_input("/_calls/players/invitation", "code"),
    :shared_input("/_calls/players/join", "code"),
  ])
}

// Each of the next eight plays a scene twice, changing only a secret, and fails if any route then
// sends an outsider something different.
test "only staff can tell what a member's email address is" with scenarios {
  set_time_limit(5m)
  two_worlds.run(play, worlds => {
    (admin, (bo, _)) = (signed_in("admin"), invited("bo"))
    _ = worlds.secretly_either(
      owner: admin,
      outsiders: [bo, anonymous()],
      () => admin.post_call(Server.people.invite("Ann", "ann@example.com", :member)),
      () => admin.post_call(Server.people.invite("Ann", "amy@example.com", :member)),
    )
    _ = posted_by(bo, started_by(bo))
  })
}

test "nobody else can tell how a puzzle was made, or in how many steps" with scenarios {
  set_time_limit(5m)
  two_worlds.run(
    play,
    worlds => {
      _ = invited("di")  // so that choosing a password is tried too
      Party { ann, bo, cy, round_id } = new_party()
      _ = worlds.secretly_either(
        owner: bo,
        outsiders: [ann, cy, signed_in("admin")],
        () => bo.post_call(
          Server.puzzles.post(
            round_id,
            Design { size: 4, color: :sky, steps: corners_in_3 },
            "Corners",
          )
        ),
        () => bo.post_call(
          Server.puzzles.post(
            round_id,
            Design { size: 4, color: :sky, steps: corners_in_4 },
            "Corners",
          )
        ),
      )

      // In one world these are the setter's very steps, and that mustn't show.
      hand_in(cy, cy.send(Server.puzzles.list(round_id))[0].id, corners_in_3)
      _ = posted_by(ann, round_id, steps: corners_in_3)
    },
    except: [closing_route],
  )
}

test "nobody else can tell that an attempt was made, even the host who set the puzzle"
    with scenarios {
  set_time_limit(5m)
  two_worlds.run(
    play,
    worlds => {
      _ = invited("di")  // so that choosing a password is tried too
      Party { ann, bo, cy, round_id: earlier_id } = new_party()
      _ = posted_by(ann, earlier_id)
      close(ann, earlier_id)
      round_id = played_again(ann, earlier_id)
      attempting = Server.attempts.make(posted_by(ann, round_id), corners_in_3)
      _ = worlds.secretly(
        owner: bo,
        outsiders: [ann, cy, signed_in("admin")],
        () => bo.post_call(attempting),
      )
      cy.send(attempting)
      _ = posted_by(cy, round_id)
    },
    except: [closing_route],
  )
}

test "nobody can tell whether someone who has left made an attempt" with scenarios {
  set_time_limit(5m)
  two_worlds.run(
    play,
    worlds => {
      _ = invited("di")  // so that choosing a password is tried too
      Party { ann, bo, cy, round_id } = new_party()
      puzzle_id = posted_by(ann, round_id)
      attempting = Server.attempts.make(puzzle_id, corners_in_3)
      _ = worlds.secretly(owner: bo, outsiders: [ann, cy], () => bo.post_call(attempting))
      _ = bo.send(Server.puzzles.desk(puzzle_id))  // This is his last chance to read it.
      bo.send(Server.players.leave(round_id))
      cy.send(attempting)
      _ = posted_by(cy, round_id)
    },
    except: [closing_route],
  )
}

test "an allowance doesn't tell which of the methods that fit it was the setter's" with scenarios {
  set_time_limit(5m)
  (first, second) = (
    Design { size: 4, color: :sky, steps: corners_in_3, allowance: 2 },
    each(two_punch_corners_in_3, two_punch_corners_in_4),
  )
  two_worlds.run(play, worlds => {
    _ = invited("di")  // so that choosing a password is tried too
    Party { ann, bo, cy, round_id } = new_party(kind: :challenge)
    _ = worlds.secretly_either(
      owner: ann,
      outsiders: [bo, cy],
      () => ann.post_call(Server.puzzles.post(round_id, first, "Corners")),
      () => ann.post_call(
        Server.puzzles.post(round_id, Design { ..first, steps: second }, "Corners")
      ),
    )
    hand_in(bo, bo.send(Server.puzzles.list(round_id))[0].id, two_punch_corners_in_3)
    _ = posted_by(bo, round_id, steps: corners_in_3, allowance: 1)
  })
}

test "a Challenge setter can't tell that anyone has tried, even by removing them" with scenarios {
  set_time_limit(5m)
  two_worlds.run(
    play,
    worlds => {
      _ = invited("di")  // so that choosing a password is tried too
      Party { ann, bo, cy, round_id } = new_party(kind: :challenge)
      id = posted_by(ann, round_id, steps: corners_in_3, allowance: 2)
      _ = worlds.secretly(owner: bo, outsiders: [ann], () => {
        hand_in(cy, id, miss)
        bo.post_call(Server.attempts.make(id, two_punch_corners_in_3))
      })

      ann.send(Server.players.remove(round_id, player_id(cy, round_id)))
      hand_in(ann, posted_by(bo, round_id, steps: corners_in_3, allowance: 1), corners_in_3)
    },
    except: [closing_route],
  )
}

test "a running score tells a newcomer, or someone who was removed, nothing of an earlier round"
    with scenarios {
  set_time_limit(5m)
  two_worlds.run(play, worlds => {
    _ = invited("di")  // so that choosing a password is tried too
    Party { ann, bo, cy, round_id: first } = new_party()
    (ed, attempting) = (joined("ed"), Server.attempts.make(posted_by(ann, first), corners_in_3))
    ann.send(Server.players.remove(first, player_id(cy, first)))
    _ = worlds.secretly(owner: bo, outsiders: [cy, ed], () => bo.post_call(attempting))
    close(ann, first)
    second = played_again(ann, first, "Second")
    for guest in [copy cy, copy ed] { join_round(guest, ann, second) }
    close(ann, second)
    third = played_again(ann, second, "Third")
    hand_in(cy, posted_by(ed, third), corners_in_3)
    _ = posted_by(cy, third)
  })
}

// The worlds end up with different links. Outsiders try every code that the secret's owner is sent,
// so the host can't be that owner. Cy is, and tells the worlds apart by an attempt of their own.
test "no export tells anyone but the host what the invitation link is" with scenarios {
  set_time_limit(5m)
  two_worlds.run(play, worlds => {
    _ = invited("di")  // so that choosing a password is tried too
    Party { ann, bo, cy, round_id } = new_party()
    attempting = Server.attempts.make(posted_by(ann, round_id), corners_in_3)
    replacing = Server.players.replace_link(round_id)
    ann.send(replacing)
    _ = worlds.secretly(owner: cy, outsiders: [bo, signed_in("admin"), anonymous()], () => {
      ann.send(replacing)
      cy.post_call(attempting)
    })

    bo.send(attempting)
    _ = posted_by(bo, round_id)
  })
}

// Closing is meant to reveal everything.
const closing_route = "POST /_calls/rounds/close"

// List what a lower role may use after `except`, so that a route that's added later is refused too.
const only_for_admins = """
  /_calls/people/* except /_calls/people/list /_calls/people/invite /_calls/people/withdraw
  /_calls/people/set_disabled
  """

// This is called for each of two users, on one server. If the test can't make an export work, it
// prints a line to add here, and a release waits for that.
fn set_up_users(name: Str) -> Customer {
  (user, signed_out, admin) = (joined(name), joined("old-{name}"), signed_in("admin"))
  expect signed_out.post("/_calls/sign_out", "").status() == 204
  ((clerk, _), (leaver, leaver_id)) =
    (invited("clerk-{name}", :staff), invited("left-{name}", :staff))
  newcomer = joined("friend-{name}")
  friend = newcomer.with_login(
    newcomer.post_call(Server.account.change_password("a-password", "a-password"))
  )
  play_two_rounds(user, friend, leaver, name)
  Customer {
    people: [user, friend],
    staff: [copy admin, copy clerk],  // They may see every user's data.
    staff_only: ["/_calls/people/*"],
    refused: [(signed_out, "/_calls/account/my_name"), (clerk, only_for_admins)],
    leavers: [(leaver, admin.new_call(Server.people.set_disabled(leaver_id, true)))],
  }
}

// This sends each of the game's mutations, and leaves a Challenge round closed and a Classic one
// open.
fn play_two_rounds(host: TestClient, friend: TestClient, other: TestClient, name: Str) {
  first = started_by(host, "{name}'s first", kind: :challenge)
  for guest in [copy friend, copy other] {
    join_round(guest, host, first)
    guest.send(Server.players.set_done(first, true))
  }

  revealed = posted_by(host, first, title: "{name}'s old", allowance: 3)
  hand_in(friend, revealed, corners_in_3)
  close(host, first)

  // These show nothing for the open round's puzzle, so the test needs an example that does.
  _ = host.send(Server.results.methods(revealed))
  _ = host.send(Server.results.final_turnout(revealed))

  next = played_again(host, first, "{name}'s next", attempt_limit: 10)
  _ = host.send(Server.series.running_score(next))  // The first round has none.
  friend.send(Server.players.leave(next))
  join_round(friend, host, next)
  host.send(Server.players.remove(next, player_id(friend, next)))
  join_round(friend, host, next)
  hand_in(friend, posted_by(host, next, title: "{name}'s new"), miss)
}
