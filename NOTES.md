# Notes

These are the game's rules, by subject. **What's in bold must always hold.** The rest is what else a player would notice, and neither SPEC.md nor README.md says. No question about the spec is open.

## The paper
- **A fold follows a grid line inside the folded sheet, and turns over every layer on one side of it.** A flap may be wider than what it lands on. There are no diagonal folds, and no unfolding partway.
- **A punch pierces every layer beneath it, and no others.** It's refused where a hole already goes through every layer.
- A sheet is 4, 6 or 8 squares wide. A method has up to 6 folds and from 1 to 6 punches, in any order, and each is one step.
- Wherever the folded sheet is drawn, the mat numbers its columns and rows as the steps count them, and the counts of layers are on the paper. In a contrast theme, the sheets, their mats and the six paper colors keep their own colors.

## Starting a round
- **Anyone with an account can host a round, but no account starts more than 20 in any 24 hours, counting "Play again", even by sending many requests at once.** A round counts for exactly 24 hours from its start, through a closing or a restart. One too many is refused with "You've started 20 rounds in the last 24 hours. Try again later.", which saves nothing and doesn't use up a "Play again".
- **A round is Classic or Challenge from when it starts, and that never changes.** Its screen and its card name its kind. The form starts on Challenge, or for "Play again" on the closed round's kind.
- The host chooses from 1 to 10 attempts for each puzzle when the round starts, and can't change that.

## Joining and leaving
- **A player joins by the current invitation link, or is carried over by "Play again". The host adds nobody else, and never leaves.** A round has 30 seats. Hosts don't approve newcomers, who may even take a friend's name.
- **Nobody gets into a round and out again without its host being shown their name. Someone who leaves keeps their seat.** They stay in the list of players, marked "Left", and can come back by the current link, even if the round is full. Until then they see nothing of it, and aren't counted on its card, named as still playing or carried over.
- **Only the host can remove someone or free a seat.** Removing a player, or someone who has left, takes them off the list and replaces the link, so that they can't come back by it. The host can also replace an open round's link at any time.

## Puzzles and attempts
- **Only a round's players set puzzles and make attempts, each in their own name.** Each of them, the host too, may set up to 3 puzzles.
- **A puzzle's holes are the ones that its setter's method makes, so every puzzle can be solved. Any legal method that makes exactly the same holes counts.** A pattern that's turned or mirrored is a different pattern.
- **Nobody attempts their own puzzle, or gets more attempts than the round allows, even by leaving and coming back.** An illegal method, or one that the player has already tried, is refused and costs no attempt. After a match, they may use the rest to look for a shorter method. Nothing stops them from working it out with real paper, or on the screen for setting a puzzle.
- **A puzzle or an attempt is never changed or taken back.** Those of someone who has left or been removed are revealed with the rest.
- Steps that haven't been handed in, and attempts at the practice puzzles, last only while their screen is open, and aren't kept on the device. The browser asks before a link, Back or a reload would lose such steps, but not before choosing another practice puzzle does.

## Allowances
- **Each Challenge puzzle has an allowance, which is the most punches that a method for it may use, and never changes. A Classic puzzle has none.** A puzzle's tile and screen show it, as "Up to 2 punches" or "1 punch".
- **An allowance is at least the punches in the setter's method, at most 6, and less than the number of holes. So the puzzle can be solved within it, and never without a fold.** One that's missing or unfit, or given in a Classic round, is refused with the reason and uses up no puzzle. For a method with no more holes than punches, the screen and the server both say "Fold so that a punch makes more than one hole."
- The setting screen offers just the allowances that fit the steps, and chooses none, even if only one fits. A choice that stops fitting is cleared, and Undo doesn't bring it back.
- **An attempt with more punches than the allowance is illegal, even if it makes the right holes, and is never saved.** The workbench takes no more. The server says "This puzzle allows only 2 punches." (or "1 punch"), whatever else is wrong with the steps.

## Closing
- **Only the host closes a round, even if their account is disabled. Once it's closed, nothing in it changes.** So a round whose host is gone stays open, and its methods stay secret.
- **A round never closes over a puzzle or a person that its host's screen hadn't shown, or over a player whom it showed as done and who has gone back to playing.** Players say that they're done by a switch of their own. What counts is what the screen showed at the press of "Close the round". Any change to the puzzles or the players after that refuses the closing once, even if a newcomer has come and gone. Someone finishing doesn't.

## Results
- **A matching method is never ranked below a longer one, and equally long ones share a place.** Attempts that miss are listed after the matches, and get no place.
- **The standings list everyone who took part just once, and somebody comes first.** Someone who left or was removed took part only if they handed something in. Equal totals share a place, and go by name, with capitals first.
- Anyone with a saved attempt has tried a puzzle, even if they later left or were removed. Someone who missed and then matched has matched.
- In a Challenge round's standings, "matched" counts only other people's puzzles, and each line gives the points for setting. Each revealed puzzle says how many tried it, how many matched it, and what its setter got for setting.

## Play again
- The host of a closed round can start one next round. **It carries over only the host and the players who chose to play in the closed one, and anyone else needs its link.** A player chose to if they joined by its link, handed in a puzzle or an attempt, or had "done" on when it closed. Opening the link of a round that one is already in isn't joining it, though leaving and coming back by it is.

## The running score
- It covers the series' closed rounds that the viewer is a player of, as far as the round on the screen, and skips any that they left or were removed from. Classic and Challenge points count alike, and a round with no puzzles counts as a round.
- **Each total is exactly the sum of that person's points in the standings of the rounds that it covers. It changes no round's own results, and a later round never changes an earlier round's table.** Each account in those standings has one line, with its place, name and total, even if it has since dropped out. Places and order are as in a round's standings.
- **It takes nothing from a round that its viewer isn't a player of, and doesn't tell them of a round that they were never in.** So it's only shown from their second round of the series on. And if they sat a round out, and have no seat in the next, it starts afresh when they come back.
- It comes right below a closed round's standings, and below an open round's puzzles. It says what it covers, as in "After 3 rounds, since Week 1", and takes in an open round's points when that closes, with no reload.
- While the connection holds, it's only asked for when the screen opens and when the round closes. After an outage of any length, it appears by itself within a minute, and leaves no complaint on the screen. If the server refuses it as busy or leaves it unanswered twice running, while it answers other calls, the screen shows the error and stops asking.

## Names
- **A new name for a round, a puzzle or a person can be read. It has at least one character that isn't white space, U+2800 or one of Unicode's default-ignorable code points, and no control character (U+0000 to U+001F, U+007F to U+009F).** Any other is refused beside its field, with the reason. Nothing is done about names that look alike.
- **No name changes the order or the direction of anything around it, on any screen or in any question. A Hebrew or Arabic name reads right to left in itself.** A name is saved and sent as it was typed, and the page puts Unicode's invisible isolate marks around it where that's needed.
- **No name makes a screen or a question wider than a phone, at 390. It wraps.**

## Who sees and does what
- **A visitor sees the sign-in form and the practice puzzles. Without a round's link, nobody outside it can tell that it exists, and only its host is ever sent that link.**
- **A player sees the round's players, its puzzles' holes and allowances, and their own methods. Until it closes, nobody learns anything else of another's methods or attempts, not even the host. That includes whether an attempt was made, how long the setter's method is, and how many have tried or matched a puzzle. The list of players never tells who has made an attempt.**
- **Once it has closed, every player sees every method, under its author's name. Someone who was removed sees no results, even though their methods are in them.**
- **Staff and admins look after accounts. In a round, they're like anyone else.**
- **A call that these rules allow is accepted.**

## Old data and old pages
- **A name that's already saved opens and is shown, even if it would be refused today.**
- A round that was saved with no kind is Classic, and so is one that's started by a call that names none.
- A round that was saved with no starting time doesn't count toward its host's 20.
- Those who left before leavers were saved aren't in the list of players. They have no seat, so they come back as newcomers.
- Rounds that followed one another by "Play again" before there were running scores are a series too.
