# Reviews

## 2027-01-08, at 1355aa0
I found three small bugs, all in the page. I found no wrong score, no leaked method and no lost save.

### Bugs, worst first
1. **After a short outage, the running score stays missing.**
   - Input: Ann closes Week 1 and plays again. Bo opens Week 2, which shows "After 1 round", and opens one of its puzzles. He goes offline, presses Back, and is online again 5 s later. Stopping the server for 10 s in place of going offline does the same. So does losing just his requests for the score, for 5 s from when Ann closes Week 2.
   - Right answer: the table is there once he's back online. NOTES.md says that it's shown from his second round on, and that a round's points "go in when it closes, with no reload". The rest of the screen catches up by itself.
   - What it did: five minutes later there was still no table, though the screen had taken in a new puzzle, or the closed round's standings. It still said "The server can't be reached. Please try again.", with only Dismiss to press. A reload brought the table back.
2. **A name can scramble the app's own words, on everyone's screen.**
   - Input: a host named "שרה" starts a round with 3 attempts. Or a player named "Bo" followed by U+202E, which the rule for names allows, joins a round with Cy, and the host presses "Close the round".
   - Right answer: the words beside a name read as they do for any other, with "3 attempts at each puzzle" in one piece, and a warning that the host can read.
   - What it did: the first is drawn with the number before the name, as "Hosted by 3 · NAME attempts at each puzzle". The second is drawn as "Still playing: Boslaever dna stpmetta lla sdne gnisolC .yC ,", and so on through "It can't be undone". If such a player wins, "wins the round" is backwards too.
3. **A long name makes a revealed Challenge puzzle wider than a phone.**
   - Input: a setter's name is 100 W's. Close their Challenge round, and open their puzzle 390 wide.
   - Right answer: the name wraps, as it does everywhere else on that screen.
   - What it did: it ran out of the box that says "2 tried · 1 matched", and the page was 1,351 wide.

### For the owner to decide
- **Two players can be shown different leaders** (the open question in NOTES.md). Cy gets 3 in Week 1 and leaves Week 2, where Ann gets 6, and he joins Week 3. Once that closes with no puzzles, Ann sees "After 3 rounds, since Week 1", with Ann 6 and Cy 3. Cy sees "After 2 rounds, since Week 1", with Cy 3 and Ann 0. Nothing on the screen says that a table covers only one's own rounds, and the ticket asks for the whole series.
- **A long series of the largest rounds is slow** (README.md names this). One running score took 1.8 s after 20 such rounds, 6 s after 70, and 8 s after 114, so I never reached the error that README.md expects at 70. But every open screen asks at once when a round closes, and the last of 30 requests then waited 10 s after just 20 rounds. Someone outside the series wasn't slowed. To save more than 20 rounds in a day I used a copy with that limit raised, and then timed the committed build on its data.
- **Choosing another practice puzzle loses the steps and attempts in hand, without asking.** Punch a square in "Button", and press "Ticket" and then "Button". They're gone, and Undo is off. NOTES.md promises a question only for a link, Back or a reload.
- **A second account earns points** (README.md names this). Bo joined again as "Bo" and copied his own Challenge method. That gave the first Bo 2 in place of 1, and the second 3. The last ticket accepts this.
- **A disabled host's round can't be closed** (NOTES.md names this). Its methods stay secret, and its series can't go on, unless the host is enabled again.

### What I tried
- On the built server, two runs of 8 random series of 20 rounds, of both kinds, with joining, leaving, removal and sitting out. I compared them with a model of my own, which folds piles of paper. Every post and attempt was accepted or refused as it said, and the standings and 1,245 replies about running scores agreed.
- A stranger, a visitor and an admin asking for a round. Sixteen attempts, posts, "Play again"s and repeats of one call at once. Extreme numbers, 40,000 steps and odd names. Inviting someone who has an account, and joining with an invited address.
- A restart, a kill during 400 attempts (none that was accepted was lost), a second server on the same data and a journal cut short (both refuse to start).
- In the page: a double click, a lost reply, Back, a reload and a restart with steps in hand, Ctrl+Z in a name, a hidden tab, being removed while looking, 500 random steps, and pictures 390 wide. Nothing reached a setter's browser when someone attempted their puzzle. I didn't look for leaks by timing.
- Two slips in a copy, which passed every proof: listing every player as done, and starting a new series when "Play again" carries over only the host. README.md now says that both jobs are only tested.

## 2027-01-08, a second review, at 1e10343
I looked where the review above didn't, and found two small bugs, both in how the page is drawn. I found no wrong score, no leaked method and no lost save. The program hasn't changed since that review, so its bugs still stand.

### Bugs, worst first
1. **In a high-contrast theme, the folded sheet shows no punched holes.**
   - Input: turn on forced colors, as a Windows contrast theme does. I used Chromium's emulation, light and dark. Open Practice, and punch column 1, row 1 and column 3, row 3.
   - Right answer: both holes are drawn, since SPEC.md has players choose their punches "while a diagram shows the folded sheet". The puzzle's own holes are drawn in that theme, and so is the dotted ring for a hole in only some layers.
   - What it did: the steps were listed, but both squares stayed empty, with only another tint to their thin borders. It's the same when solving or setting a puzzle in a round. On the setting screen, the five paper colors that aren't chosen are also five blank circles.
2. **A long name makes a closed round's invitation wider than a phone.** This is like bug 3 above, on another screen.
   - Input: a host's name is 100 W's. They close their round, and someone outside it has its link open, 390 wide.
   - Right answer: the name wraps, as it does at the top of the same card.
   - What it did: in "Ask NAME for the next one's link", it ran off both sides of the screen, and the page was 1,201 wide.

### For the owner to decide
- **A host who watches their round is refused when they close it.** Ann starts a round and stays on its screen, which shows Bo joining, posting and saying that he's done. A minute later she presses "Close the round", reads "Nobody else is still playing", and confirms. She gets "That wasn't saved, because this has changed since you opened it", and a second try works. NOTES.md refuses a change "since the host looked", but she had been shown all of it, and this is an ordinary way to host.
- **Timing can hint that an attempt was made** (README.md leaves timing out of the proofs, and NOTES.md says that nobody learns this). A setter who was once in a round of the largest size repeats the request to /_calls/live that its closed screen makes. The reply usually took 1 ms, but took over 70 ms after each of 34 attempts at their puzzles in an open round. Sign-ins and refused attempts look the same, so it only helps on a quiet server, and tells nothing of who tried or how. With an old round of 8 players, I found no dependable difference.
- **Open results make every save costly.** With 30 screens open on a closed round of the largest size, each save in an unrelated round cost the server about 5 s of processor time. Two saves a second kept nearly four cores busy, and the log had dozens of "503 the read ran out of time". On 8 cores I saw no player get an error or a delay. I didn't try a smaller machine.
- **Two kinds of player may be surprised that "Play again" drops them.** Bo and Cy are carried into Week 2. Bo says that he's done, and switches that off again. Cy joins by Week 2's link, which changes nothing since he's already in. Neither is in Week 3, though NOTES.md carries over those who "joined the closed one by its link" or "said that they were done".
- **Equal totals put capitals first.** The standings have Zed before amy, while the list of players beside them has amy before Zed.

### What I tried
All of it was on the built server, with real Chromium for the page.
- Accounts: a mistyped address, a wrong code, a reload before the code, joining with a taken address, and a reset link used twice or in someone else's browser. A session that ends with steps in hand, another person signing in over it, signing out with two tabs open, and being demoted or disabled while looking. Staff withdrawing, inviting again and enabling each kind of account.
- Mail through a relay on this machine, with a refused and a stalled address among good ones, and an outage across a restart. Every good mail arrived.
- Replies that were held for 1.5 s on joining, leaving, posting, a last attempt, closing and "Play again", and Back after most of those. A round closing under a setter, and under an open attempt.
- Markup in every kind of name, malformed addresses, dark mode, Undo and Redo by keyboard, and a double click on an arrow. No arrow or square was covered, over 12 random runs of folds on an 8 × 8 sheet at each of five widths from 320 to 1,024.
- A revealed puzzle with 291 methods, and a first screen with 502 rounds, which opened in about a second. I didn't try backups, a proxy, or any other browser.
