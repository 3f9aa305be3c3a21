# Notes

## Open questions about the spec
None.

## Rules that must always hold
1. My twin knows only what she has heard herself or been sent.
2. The hare grows suspicious only over two answers that really conflict, and he can quote both.
3. No message through the burrow carries more facts than the limit that I was told.
4. My twin keeps to the habits that I was told, and the hare's remarks about her are true.
5. At the end I see both conversations side by side, with nothing that was asked or answered left out.
6. A line that I mistype costs me nothing.
7. Every answer that has been shown to me as said by either of us is in my story, just once.
8. My story never gives away an answer of hers that I haven't been sent or had quoted to me.

## Other rules that a player would notice
- A lap is one length of the field. Odd laps end with the player, and even laps with the twin.
- Three doubts lose the race, and lasting nine laps wins it.
- A conflict is two different answers to one question, or two answers that take opposite sides of one
  matter, such as whether the hedgehog can swim. Both ends count as one hedgehog, so the player can
  also contradict themselves.
- An answer raises at most one doubt, and he quotes the latest answer that it conflicts with.
- When he objects at the twin's end, she learns the answer that he quotes, and the player hears him.
- On laps 1 and 3 he yawns at one answer, and never checks it. What it lets slip still counts.
- A careful player needn't always win, and `--limit 1` is meant to be hard.
- On lap 5 he makes no remark about one of the twin's inventions, so it's a guess unless the burrow
  had room for her to send it. Lap 7 has another guess in about 1 race in 25, when a dodge of hers
  hides the mood that his next remark builds on.
- The twin's reply shares the limit with the player's message, so it has only the room that's left.
- Only the three inventions of the current lap can be sent. Unused room isn't saved for later.
- At the burrow, a blank line, a repeated number or a `0` is refused, and isn't taken as a choice.
  Numbers may have commas between them, or nothing, so `13` sends the first and the third.
- `quit` has no short form, since `q` is the key below `1`.
- `story` lists the player's answers, then the facts that Bramble sent, and then, as `quoted`, her
  answers that the hare has quoted in a doubt at either end, in the order that he first quoted them.
  An answer is listed only in the first of those groups that it belongs to. One that the player has
  contradicted stays, since the hare remembers both. A hint or a remark about his mood is no quotation.
- Once the race is won or lost, any line brings the two conversations, even `story` or `help`.
- The twin has one of three habits, which the seed chooses.
- The end of the input is the same as `quit`. Winning, losing and quitting all exit with 0.
  If the input can't be read, the game stops with an error and exit code 1, and shows no record.
