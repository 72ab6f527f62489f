# Reviews

## 2027-01-08, at 1355aa0
I found three small bugs, all in the page. I found no wrong score, no leaked method and no lost save.

### Bugs, worst first
1. **After a short outage, the running score stays missing.**
   - Input: Ann closes Week 1 and plays again. Bo opens Week 2, which shows "After 1 round", and opens one of its puzzles. He goes offline, presses Back, and is online again 5 s later. Stopping the server for 10 s in place of going offline does the same. So does losing just his requests for the score, for 5 s from when Ann closes Week 2.
   - Right answer: the table is there once he's back online. NOTES.md says that it's shown from his second round on, and that a round's points "go in when it closes, with no reload". The rest of the screen catches up by itself.
   - What it did: five minutes later there was still no table, though the screen had taken in a new puzzle, or the closed round's standings. It still said "The server can't be reached. Please try again.", with only Dismiss to press. A reload brought the table back.
2. **A name can scramble the app's own words, on everyone's screen.**
   - Input: a host named "שרה" starts a round with 3 attempts. Or a player named "Bo" followed by U+202E, which the rule for names allows, joins a round with Cy, and the host presses "Close the round".
   - Right answer: the words beside a name read as they do for any other, with "3 attempts at each puzzle" in one piece, and a warning that the host can read.
   - What it did: the first is drawn with the number before the name, as "Hosted by 3 · NAME attempts at each puzzle". The second is drawn as "Still playing: Boslaever dna stpmetta lla sdne gnisolC .yC ,", and so on through "It can't be undone". If such a player wins, "wins the round" is backwards too.
3. **A long name makes a revealed Challenge puzzle wider than a phone.**
   - Input: a setter's name is 100 W's. Close their Challenge round, and open their puzzle 390 wide.
   - Right answer: the name wraps, as it does everywhere else on that screen.
   - What it did: it ran out of the box that says "2 tried · 1 matched", and the page was 1,351 wide.

### For the owner to decide
- **Two players can be shown different leaders** (the open question in NOTES.md). Cy gets 3 in Week 1 and leaves Week 2, where Ann gets 6, and he joins Week 3. Once that closes with no puzzles, Ann sees "After 3 rounds, since Week 1", with Ann 6 and Cy 3. Cy sees "After 2 rounds, since Week 1", with Cy 3 and Ann 0. Nothing on the screen says that a table covers only one's own rounds, and the ticket asks for the whole series.
- **A long series of the largest rounds is slow** (README.md names this). One running score took 1.8 s after 20 such rounds, 6 s after 70, and 8 s after 114, so I never reached the error that README.md expects at 70. But every open screen asks at once when a round closes, and the last of 30 requests then waited 10 s after just 20 rounds. Someone outside the series wasn't slowed. To save more than 20 rounds in a day I used a copy with that limit raised, and then timed the committed build on its data.
- **Choosing another practice puzzle loses the steps and attempts in hand, without asking.** Punch a square in "Button", and press "Ticket" and then "Button". They're gone, and Undo is off. NOTES.md promises a question only for a link, Back or a reload.
- **A second account earns points** (README.md names this). Bo joined again as "Bo" and copied his own Challenge method. That gave the first Bo 2 in place of 1, and the second 3. The last ticket accepts this.
- **A disabled host's round can't be closed** (NOTES.md names this). Its methods stay secret, and its series can't go on, unless the host is enabled again.

### What I tried
- On the built server, two runs of 8 random series of 20 rounds, of both kinds, with joining, leaving, removal and sitting out. I compared them with a model of my own, which folds piles of paper. Every post and attempt was accepted or refused as it said, and the standings and 1,245 replies about running scores agreed.
- A stranger, a visitor and an admin asking for a round. Sixteen attempts, posts, "Play again"s and repeats of one call at once. Extreme numbers, 40,000 steps and odd names. Inviting someone who has an account, and joining with an invited address.
- A restart, a kill during 400 attempts (none that was accepted was lost), a second server on the same data and a journal cut short (both refuse to start).
- In the page: a double click, a lost reply, Back, a reload and a restart with steps in hand, Ctrl+Z in a name, a hidden tab, being removed while looking, 500 random steps, and pictures 390 wide. Nothing reached a setter's browser when someone attempted their puzzle. I didn't look for leaks by timing.
- Two slips in a copy, which passed every proof: listing every player as done, and starting a new series when "Play again" carries over only the host. README.md now says that both jobs are only tested.
