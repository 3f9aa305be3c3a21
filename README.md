# Both of Us Are Hedgehog

A comedy for the terminal. You and your twin Bramble pose as one hedgehog at opposite ends of a
field, and the hare who runs between you likes to chat. Whatever he asks at one end, he may ask again
at the other. Keep your story straight for nine laps and he drops. Give him three doubts and you're
found out. Either way, you then see both conversations side by side.

    HARE: Who was your first coach?
      1 grand   A cheetah, in my years abroad. I soon had to let him go.
      2 cosy    My big sister. She ran ahead with a biscuit.
      3 gloomy  A lawnmower.

You invent three answers each time he stops, and the burrow carries only two facts. Bramble invents
the rest in a style that depends on his mood, and you work out what she said from his remarks. The
game explains all of this when it starts.

## Running it

    stet build
    tmp/main                       # a new race
    tmp/main --seed 7              # the race above
    tmp/main --seed 7 --limit 1    # the same race, with a narrower burrow, which is much harder

Answer with a number or a style, as in `2` or `cosy`. At the burrow, type the facts to send, as in
`1 3`, or `none`. `story` lists your answers so far, and those of Bramble's that she has sent or the
hare has quoted. `help` repeats the rules, and `quit` ends the race.

## What's proved

These hold on every lap of every race.

- Bramble knows just her own answers, answers that the hare quoted to her, and facts that were sent
  to her. Each answer that she gives follows from her habit, the question, his mood, and what had
  reached her by then. The questions, the moods and her habit are fixed before the race.
- She repeats a known answer to the question. Otherwise she follows her habit, or if that would
  conflict with what she knows, takes the next style on the menu that wouldn't. The reason that's
  kept with her answer is the true one.
- Each of the hare's doubts holds two answers that were really given and that conflict: two answers
  to one question, or opposite sides of one matter. He doubts every new answer that conflicts with an
  earlier one, over the latest such answer, and never doubts an answer that he has heard before.
- No message through the burrow, either way, has more facts than the limit, and nor do a message and
  its reply together. The limit is the one from the command line, and never changes. Her reply has
  only what she invented on that lap.
- A line that's read as an answer, or as facts that fit the burrow, is played as just that. Any other
  line leaves the race as it was. No line but `quit` cuts a race short, and only `none` sends an
  empty message.
- No answer or message is changed or lost from the race's history.
- The answers that are picked for `story` are those that the player gave, those that she sent and
  those in the hare's doubts. None of them is left out, and no other is picked.

The proofs stop short of the printed words. The code that prints her reply is proved to be given just
what the burrow carried, along with the doubts that he shouts up the field. Choosing those doubts, and
what it prints, are only tested. The proofs also take two tables as given: the side that each answer
takes, and the style that each habit gives for each mood.

## What's only tested

Most of these are tested on 80 sample games. Between them they have limits of 1, 2, 3 and 5, a doubt
on each lap from 2 to 9, and every ending.

- That the printed reply is the one that she sent, and that no other answer of hers is given away.
- That the limit, the habit, the lap, the number of doubts and the ending are printed truly.
- That the hare prints both quotations and the true reason, for every pair of answers that conflict.
- That his remarks and the mood that he leaves in are true, and that each hint leads to one answer.
  Questions, hints and the sides that answers take are checked by key words, so new wording needs a
  reader too.
- That he asks all that was dealt, in order, and that the race ends at three doubts or nine laps.
- That the burrow offers the lap's three inventions.
- That `story` prints each answer that a page has shown as said, just once, and no other, with the
  right labels and in the right order.
- That the two columns at the end have every question, remark, answer, reason and reaction, in order.
  That includes a question that was still waiting when the player quit.
- That typed lines are read as they were meant, and that the program passes on each line, even a
  blank one, and prints each page whole.
- That the game is fair with the usual limit of 2. Over 200 races, a simulated player who sees only
  the printed page and follows its advice wins at least 195, and one who guesses wins at most 5.

Indexes and lookups, such as finding the answer that a hint is about, are checked at run time. So is
the rule that an answer or a message comes only on its turn.
