# Notes

## Open questions about the spec
None.

## Rules that must always hold
1. My twin knows only what she has heard herself or been sent. Her excuse never depends on mine, unless
   I sent it.
2. The hare grows suspicious only over two answers that really conflict, and he can quote both.
3. He drops a doubt only when we have both really given the same excuse for its question or matter,
   and the count that I'm shown is always true.
4. No message through the burrow carries more facts than the limit that I was told.
5. What I'm told is true in every race. My twin keeps to her habits, the hare's remarks about her are
   true, and so is what the rules say of his remarks and my excuses.
6. My story has every answer that has been shown to me as said by either of us, just once. Nothing in
   it, not even its last line, gives away or depends on an answer of hers that I haven't been sent or
   had quoted to me. Its summary never gives us a side that neither of us has taken, and never calls a
   matter explained when it isn't.
7. At the end I see both conversations side by side, with nothing that was asked or answered left out.
8. A line that I mistype costs me nothing.
9. The seed and limit that I'm shown at the start give the same race again.

## Other rules that a player would notice

### The race
- A lap is one length of the field. Odd laps end with the player, and even laps with the twin.
- The twin has one of three habits, which the seed chooses.
- On laps 1 and 3 he yawns at one answer, and never checks it. What it lets slip still counts, in his
  doubts and in the summary.
- On lap 5 he makes no remark about one of the twin's inventions, so it's a guess unless the burrow
  had room for her to send it. Lap 7 can have another guess, when she'd have given the answer that
  he hints at in either of two moods, since his next remark builds on that mood. So a careful player
  needn't always win.

### Doubts
- Both ends count as one hedgehog, so the player can also contradict themselves.
- An answer raises at most one doubt, and the third standing doubt ends the race at once.
- When he objects at the twin's end, she learns the answer that he quotes, and the player hears him.
- A doubt that he has dropped doesn't count towards losing, or in a lap's heading or his last words.

### The burrow
- Only the three inventions of the current lap can be sent, and its excuse, which is number 4 and
  takes room like any other fact. Unused room isn't saved for later.
- Three or more sent facts read "your coach, your spines and your friend".
- A blank line, a repeated number or a `0` is refused, and isn't taken as a choice. Numbers may have
  commas between them, or nothing, so `13` sends the first and the third.

### Bluffing
- `bluff`, at any of his questions, takes on the latest standing doubt, from either end, and shows its
  two answers. Excuses are chosen as answers are. Whether the player chooses one or backs out, he then
  returns to the waiting question. Any other line but `quit` brings the excuses again.
- `bluff` is refused at no cost once a bluff has failed, on lap 9, at the burrow, after one bluff on
  the same lap, and when no doubt stands. If several of those apply, the first is the reason given.
  Whenever it's allowed, one line with the question says so.
- Each question and matter has three excuses, which must fit any pair of answers that conflict over it.
- On the lap after a bluff, he checks the player's inventions before the excuse, even when that ends
  the race before he hears it. He asks the twin to explain the same doubt in the mood that he left in,
  and then asks his new questions. He quotes both of the doubt's answers, so she has heard them.
- If the excuses agree, he drops every doubt about that question or matter, even one raised since the
  bluff, and the player hears him say so and how many are left at that moment. The twin still avoids
  opposite sides of an explained matter. Explaining a question doesn't explain a matter, or the other
  way round.
- If the excuses differ, the bluff has failed. The doubt stands, and he has another over the excuses.

### The story
- `story` lists the player's answers, then the facts that Bramble sent, and then, as `quoted`, her
  answers that the hare has quoted in a doubt at either end, in the order that he first quoted them.
  An answer is listed only in the first of those groups that it belongs to. One that the player has
  contradicted stays, since the hare remembers both. A hint or a remark about his mood is no quotation.
  Excuses are listed in the same way, each with what it's for, and the player's is `sent` or
  `not sent`. A dropped doubt's answers stay listed.
- It then has `What you've let slip:` and a line for each matter that a listed answer takes a side on,
  in the order swimming, reading, marriage, siblings, going abroad. If there's none, it says
  `You've let nothing slip.`
- A line of that summary gives each side in the hare's words, and then in brackets what its answers
  were about, each once, listed as sent facts are. Sides and answers go in the order that they were
  first given at either end, which needn't be the order in which the player learnt of them. When he
  agrees with the player's answer to a check, that tells the player hers, so it has her place in the order.
- An explained matter's line ends with `That's been explained.` An excuse for a question doesn't earn
  that, and nor does one that's still to be checked, or that failed.
- A matter's first line is indented by two spaces, and any further line by four. Each takes as many whole
  words as fit in 79 columns.
- From lap 3 on, `story` ends with `Bramble may have let something slip in an answer that isn't listed
  here.`, unindented and straight under the summary, whatever she has said or sent. Lap 1 has no such line.

### Stopping
- `quit` has no short form, since `q` is the key below `1`. The end of the input is the same as `quit`.
- Once the race is won or lost, any line brings the two conversations, even `story`, `help` or `bluff`.
- In that record, the two excuses face each other in a row after that lap's inventions, whenever in the
  lap the player bluffed. A dropped doubt is still shown where he raised it.
- The line under the title, `To run this race again: --seed N --limit N`, is also the last line. `help`
  doesn't repeat it. Ctrl-C just stops the game, with no record.
- Winning, losing and quitting all exit with 0. If the input can't be read, the game stops with an
  error and exit code 1, and shows no record.
