# Notes

## Rules that always hold
**The paper**
- A fold follows a grid line inside the folded sheet, and turns over every layer on one side of it.
- A punch pierces every layer beneath it, and no others.
- A puzzle's holes are the ones that its setter's method makes, so every puzzle can be solved.
- Any legal method that makes exactly the same holes counts, however it differs from the setter's.

**Challenge puzzles**
- Each has an allowance, which is the most punches that a method for it may use, and never changes. A Classic puzzle has none.
- An allowance is at least the punches in the setter's method, at most 6, and less than the number of holes. So every Challenge puzzle can be solved within its allowance, and never without a fold.
- An attempt with more punches than the allowance is illegal, even if it makes the right holes, and is never saved.

**A round**
- A round is Classic or Challenge from when it starts, and that never changes.
- No account starts more than 20 rounds in any 24 hours, counting "Play again", even by sending many requests at once.
- Only the host closes a round, even if their account is disabled. Once it's closed, nothing in it changes.
- A round never closes over a puzzle or a person that its host's screen hadn't shown, or over a player whom it showed as done and who has gone back to playing.
- A player joins by the current invitation, or is carried over from the host's own closed round. The host adds nobody else, and never leaves.
- Nobody gets into a round and out again without its host being shown their name. Someone who leaves keeps their seat, and only the host can free it.
- Someone who was carried over isn't carried over again, and needs the next link, unless they handed something in, had "done" on at the closing, or left and came back by its link.
- A call that these rules allow is accepted.
- Only its players set puzzles and make attempts, each in their own name.
- Nobody attempts their own puzzle, or gets more attempts than the round allows, even by leaving and coming back.
- A puzzle or an attempt is never changed or taken back.
- A matching method is never ranked below a longer one, and equally long ones share a place.
- The standings list everyone who took part just once, and somebody comes first.

**The running score**
- Each total is exactly the sum of that person's points in the standings of the rounds that the table covers.
- It changes no round's own points, standings or winner, and a later round never changes an earlier round's table.

**Names**
- A new name for a round, a puzzle or a person can be read, as README.md defines that. Names that are already saved still open and show as before.
- No name changes the order or the direction of anything around it, on any screen or in any question. A Hebrew or Arabic name reads right to left in itself.
- No name makes a screen or a question wider than a phone, at 390. It wraps.

**Who sees what**
- A visitor sees the sign-in form and the practice puzzles.
- Anyone with an account can host a round, or join one by its invitation link. Without the link, they can't tell that it exists.
- A player sees the round's players, its puzzles' holes and allowances, and their own methods.
- The list of players never tells who has made an attempt.
- Until the round closes, nobody learns anything else of another's methods or attempts, not even that an attempt was made or how long the setter's method is. Nor is a setter told how many have tried or matched their puzzle. Then every player sees them all, each under its author's name.
- Someone who was removed sees no results, even though their methods are in them.
- A running score takes nothing from a round that its viewer isn't a player of, and doesn't tell them of a round that they were never in.
- Only the host is ever sent the invitation link, and only the host can remove players. The host sees no secret early.
- Staff and admins look after accounts. In a round, they're like anyone else.

## Other rules
- A sheet is 4, 6 or 8 squares wide. A method has up to 6 folds, and from 1 to 6 punches.
- A fold may follow a punch. Each fold and each punch is one step.
- A flap may be wider than what it lands on. There are no diagonal folds, and no unfolding partway.
- A punch has to cut something, so it's refused where a hole already goes through every layer.
- Wherever the folded sheet is drawn, its columns and rows are numbered as the steps count them. Those numbers are on the mat, and the counts of layers are on the paper.
- In a contrast theme, the sheets, their mats and the six paper colors keep their own colors, so that holes, rings and numbers show as they do in any other.
- A pattern that's turned or mirrored is a different pattern.
- Every player in a round, the host too, may set puzzles and try the others'.
- Hosts don't approve newcomers. So a second account gets a second set of attempts, and can take a friend's name.
- A round stops counting toward its host's 20 exactly 24 hours after it began, by the server's clock. Closing it or restarting the server makes no difference, and rounds from before there was a limit don't count. Joining has no such limit.
- One round too many is refused with "You've started 20 rounds in the last 24 hours. Try again later." That saves nothing, and doesn't use up a closed round's "Play again".
- The form for a new round starts on Challenge, or for "Play again" on the closed round's kind. A round from before there were kinds is Classic, and so is one that's started by a call that names no kind.
- A round's screen and its card name its kind. A Challenge puzzle's tile and screen show its allowance, as "Up to 2 punches" or "1 punch".
- The setting screen offers just the allowances that fit the steps, and chooses none, even if only one fits. A choice that stops fitting is cleared, and Undo doesn't bring it back.
- A method that makes only as many holes as it has punches can't be posted in a Challenge round. The screen and the server both say "Fold so that a punch makes more than one hole."
- A missing or unfit allowance is refused with the reason, and so is any allowance in a Classic round. That uses none of the setter's puzzles.
- A solver's workbench takes no more punches than the allowance. The server refuses more with "This puzzle allows only 2 punches." (or "1 punch"), whatever else is wrong with the steps.
- The host chooses from 1 to 10 attempts for each puzzle when the round starts, and can't change that.
- A player sets up to 3 puzzles in a round, and a round has 30 seats.
- The limit on attempts is on what's handed in. Nothing stops a player from working a puzzle out with real paper, or on the screen for setting one.
- An illegal method, or one that the player has already tried, is refused and costs no attempt.
- After a match, a player may use their other attempts to look for a shorter method.
- Players tell the host that they're done by a switch of their own.
- A player can leave an open round, but its host can't. The puzzles and attempts of someone who has left or been removed stay, and are revealed with the rest.
- Someone who leaves stays in the list of players, marked "Left", whether or not they handed anything in. They can come back by the current link, even if the round is full.
- Otherwise they're outside the round. They see nothing of it, aren't counted on its card or named as still playing, aren't carried over, and are in the standings only if they handed something in.
- Those who left before the list began to keep them aren't on it. They have no seat, so they come back as newcomers.
- Removing a player, or someone who has left, takes them off the list, frees their seat and replaces the invitation link, so that they can't come back by it. The host can also replace an open round's link at any time.
- Closing is refused once if a puzzle has been posted, the players have changed, a newcomer has come and gone, or a player has gone back to playing, since the host looked. They've looked at whatever their screen showed when they pressed "Close the round", so a change while its question is open counts. Someone finishing doesn't.
- A round whose host is gone or disabled stays open, and its methods stay secret.
- Attempts that miss are revealed and listed after the matches, but get no place.
- Each puzzle gives 2 points to every solver who has a matching method, and 1 to whoever has a shortest one, the setter too. Equal totals share a place.
- In a Classic round, a setter also gets 2 for matching their own puzzle. In a Challenge round they get points for setting instead: 0 if nobody else matched it, 1 if somebody did and so did everyone who tried, and 2 if somebody did and somebody else tried and never did.
- Anyone with a saved attempt has tried, even if they later left or were removed. Someone who missed and then matched has matched.
- In a Challenge round's standings, "matched" counts only other people's puzzles, and each line gives the points for setting. Each of its revealed puzzles says how many tried it, how many matched it, and what its setter got for setting.
- The host of a closed round can start one next round, which begins with the host, and those of its players who joined it by its link, handed in a puzzle or an attempt, or had "done" on when it closed. Opening the link of a round that one is already in isn't joining it, though leaving and coming back by it is.
- Rounds that follow one another by "Play again" are a series, including those that were saved before there were running scores.
- A round's "Running score" covers the series' closed rounds that the viewer is a player of, as far as that one. Classic and Challenge points count alike, and a round with no puzzles counts as a round. So joining doesn't show the whole series, and two players may see different totals. An open round's points go in when it closes, with no reload.
- It's shown from the viewer's second round of the series on, since a table in their first would tell them that there were earlier ones.
- It skips a round that the viewer left or was removed from. But if they sat a round out, so weren't carried over, and have no seat in the next, it starts afresh when they come back. Otherwise it would tell them that a round was played without them.
- Its line says how many rounds it covers, and names the oldest, as in "After 3 rounds, since Week 1".
- Each account in those rounds' standings has one line, with its place, name and total, even if it has since dropped out. Places and order are as in a round's standings.
- After an outage of any length, it appears by itself within a minute of the connection returning, and no complaint is left on the screen. While the connection holds, it's only asked for when the screen opens and when the round closes.
- If the server refuses it as busy or leaves it unanswered twice running, while it answers other calls, the screen shows the error and stops asking.
- It comes right below a closed round's standings, and below an open round's puzzles.
- Steps that haven't been handed in, and attempts at the practice puzzles, last only while their screen is open, and aren't kept on the device. The browser asks before a link, Back or a reload would lose such steps.
