# Reviews

## 2027-01-08, at 1db212e

No bug found.

### What was tried
- 30,000 games through the built program, checked at each move against a separate model of NOTES.md:
  Bramble's answers and replies, the hare's doubts and remarks, bluffs, `story` and its summary, the
  endings and the record. They had limits from 1 to 2^63 - 1, mistyped lines and early quits, and
  included 4,619 wins, 9,069 accepted excuses and 811 failed ones. Nothing differed.
- The model took its words and sides from the game's tables, so all 60 answers and 75 excuses were also
  read against their questions, sides, hints and retorts.
- The largest and smallest seeds, bad options, capitals, tabs, CRLF, a last line with no newline, a
  300 MB line, `story` 100,000 times, and `bluff` twice running.
- A terminal with an arrow key and Ctrl-D, input that can't be read, a full output device, and the game
  piped into itself.

### For the owner to decide
Both of these follow NOTES.md, but can cost a player the race.

1. **A player who trusts the summary can lose by it**, since it leaves out Bramble's unheard answers
   (the open question in NOTES.md). With `--seed -15136`, type `3`, `1`, `2`, `1 2`, `1`, `1`, `story`.
   He has now checked both of her inventions, and the summary says nothing of swimming. Type `2`
   ("I can't swim"). He quotes her holiday "swimming lengths", which he had only hinted at, and that
   third doubt loses the race.

   A new invention was doubted over a side that the summary lacked only 5 times in the 30,000 games.
   A misleading `You've let nothing slip.` is easier to meet: with `--seed 7`, type `3`, `3`, `3`, `1 3`,
   `story`, when she has said that she can't read and has never married. README.md warns of this, but
   the game doesn't. Should the summary say that it covers only what the player has heard?

2. **He can end the race just before hearing an excuse that was sure to work.** With `--seed 3567`, type
   `3`, `2`, `bluff`, `1`, `3`, `3 4`. Bramble has been sent the excuse for his one doubt, but he checks
   the inventions first, gains two more doubts, and the race is lost. Had he heard her out, only two
   would have stood. `help` gives this order and a test pins it, so it looks deliberate. Is it wanted?
