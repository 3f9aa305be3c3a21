# Reviews

## 2027-01-08, at 1db212e

No bug found.

### What was tried
- 30,000 games through the built program, checked at each move against a separate model of NOTES.md:
  Bramble's answers and replies, the hare's doubts and remarks, bluffs, `story` and its summary, the
  endings and the record. They had limits from 1 to 2^63 - 1, mistyped lines and early quits, and
  included 4,619 wins, 9,069 accepted excuses and 811 failed ones. Nothing differed.
- The model took its words and sides from the game's tables, so all 60 answers and 75 excuses were also
  read against their questions, sides, hints and retorts.
- The largest and smallest seeds, bad options, capitals, tabs, CRLF, a last line with no newline, a
  300 MB line, `story` 100,000 times, and `bluff` twice running.
- A terminal with an arrow key and Ctrl-D, input that can't be read, a full output device, and the game
  piped into itself.

### For the owner to decide
Both of these follow NOTES.md, but can cost a player the race.

1. **A player who trusts the summary can lose by it**, since it leaves out Bramble's unheard answers
   (the open question in NOTES.md). With `--seed -15136`, type `3`, `1`, `2`, `1 2`, `1`, `1`, `story`.
   He has now checked both of her inventions, and the summary says nothing of swimming. Type `2`
   ("I can't swim"). He quotes her holiday "swimming lengths", which he had only hinted at, and that
   third doubt loses the race.

   A new invention was doubted over a side that the summary lacked only 5 times in the 30,000 games.
   A misleading `You've let nothing slip.` is easier to meet: with `--seed 7`, type `3`, `3`, `3`, `1 3`,
   `story`, when she has said that she can't read and has never married. README.md warns of this, but
   the game doesn't. Should the summary say that it covers only what the player has heard?

2. **He can end the race just before hearing an excuse that was sure to work.** With `--seed 3567`, type
   `3`, `2`, `bluff`, `1`, `3`, `3 4`. Bramble has been sent the excuse for his one doubt, but he checks
   the inventions first, gains two more doubts, and the race is lost. Had he heard her out, only two
   would have stood. `help` gives this order and a test pins it, so it looks deliberate. Is it wanted?

## 2027-01-08, at edfec7e

No bug found. The review above checked the game against NOTES.md, so this one looked at what a player
can work out from the page, at older builds, and at a session that's disturbed.

### What was tried
- 25,000 races, with limits of 1, 2, 3 and 5, by a player who sees only the page, never bluffs, and keeps
  every answer of Bramble's that the printed rules allow. The page never misled it, and laps 3 and 9
  never needed a guess. Sending only what she wouldn't say anyway, it won 9,979 of 10,000 at the usual
  limit. At `--limit 1` it won 1,047 of 3,000.
- 20,000 games, half with bluffing allowed, against the build from before the summary (5722887), and the
  10,000 without against the one from before bluffing (ca00b0c). All that they printed was the same, but
  for the summary, the bluffing rules and reminder, and the commas in a list. No line passed 79 columns.
- A pipe, a terminal and a socket, each also non-blocking, fed a byte at a time, and suspended, resumed
  and sent a resize signal at every prompt. Also a slow reader of the output, five idle minutes, Ctrl-D in
  mid-line, a byte-order mark and an empty environment.

### For the owner to decide
The two questions above are still open.

1. **Lap 7 can be a guess even when Bramble didn't dodge.** With `--seed 1666`, type `1`, `3`, `1`, `2`,
   `3`, `1`, `3`, `1`, `3`, `3`, `3`, `1`, `1`, `2`, `3`, `2 3`, `3`. Her eleven spines were her habit for
   a weary hare, but she'd have dodged to them for a smug one. So "I wasn't smug" leaves both `1` and `3`
   open for her home, and `3` costs a doubt. What settles it is that "I wasn't" never names the mood that
   he has just left, and nothing tells the player so.

   NOTES.md puts a guess on lap 7 at about 1 race in 25. By the printed rules it was 1 in 16 (624 of
   10,000), and 1 in 32 for a player who knows that unwritten rule. It was 1 in 7 (408 of 3,000) for one
   who likes to let things slip, and sends them. Should `help` give the rule, or the note be widened?

2. **"I drop every doubt about reading" can leave one that looks just like it.** With `--seed 7239`, type
   `2`, `2`, `bluff`, `3`, `2`, `4 2`, `story`. The summary says `You can't read (your book), and you can
   read (your job and your book). That's been explained.` Yet his doubt over those two answers about the
   book still stands, and counts towards losing. That follows NOTES.md, since it's about the question, and
   the count that he gives is true. But `help` says only "every doubt on that subject". Should it tell
   the player that a question and a matter need separate excuses?

3. **Ctrl-C loses the record and the seed.** Run with no `--seed`, answer twice and press Ctrl-C. The seed
   is printed only on the last line, so that race can't be played again. `quit` and Ctrl-D give both.
   Should the opening show the seed too?

## 2027-01-09, the owner's answers

All five questions above are settled.
- The summary goes on leaving out answers that the player hasn't been told, and `story` now says so.
- He goes on checking the inventions before the excuse, even when that ends the race first.
- The rules now say which mood he never denies, and that a doubt about a question needs its own excuse.
- The seed and the limit are shown under the title.
