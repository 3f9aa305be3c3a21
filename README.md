# Both of Us Are Hedgehog

A comedy for the terminal. You and your twin Bramble pose as one hedgehog at opposite ends of a
field, and the hare who runs between you likes to chat. Whatever he asks at one end, he may ask again
at the other. Keep your story straight for nine laps and he drops. Give him three doubts and you're
found out. Either way, you then see both conversations side by side.

    HARE: Who was your first coach?
      1 grand   A cheetah, in my years abroad. I soon had to let him go.
      2 cosy    My big sister. She ran ahead with a biscuit.
      3 gloomy  A lawnmower.

You invent three answers each time he stops, and the burrow carries only two facts. Bramble invents
the rest in a style that depends on his mood, and you work out what she said from his remarks. The
game explains all of this when it starts.

## Running it

    stet build
    tmp/main                       # a new race
    tmp/main --seed 7              # the race above
    tmp/main --seed 7 --limit 1    # the same race, with a narrower burrow

Answer with a number or a style, as in `2` or `cosy`. At the burrow, type the facts to send, as in
`1 3`, or `none`. `story` lists your story so far, `help` repeats the rules, and `quit` ends the race.

## What's proved

- Bramble knows only her own answers, answers that the hare quoted to her, and facts that were sent
  to her.
- Given what she knows, she repeats a known answer to the question, or else follows her habit unless
  it would conflict with what she knows. She never invents something that she knows to conflict.
- Each of the hare's doubts holds two answers that were really given and that conflict: two answers
  to one question, or opposite sides of one matter. He doubts every new answer that conflicts with an
  earlier one, and never an answer that he has heard before.
- No message through the burrow, either way, has more facts than the limit, and nor do a message and
  its reply together. A message within the limit is never refused, and a refused one changes nothing.

## What's only tested

- That an answer takes a side only where its words do, and that the hare prints both quotations.
- That the limit which is printed is the one that's kept.
- That the race asks Bramble with the right question and mood, and that the hare's remarks are true.
- That the two columns at the end have every question, remark, answer and reaction, in order.
- That typed lines are read as they were meant, and that a mistyped one costs nothing.
- That the game is fair. Over 200 races, a simulated player who sees only the printed page and follows
  its advice wins at least 195, and one who guesses wins at most 5.

Indexes and lookups, such as finding the answer that a hint is about, are checked at run time.
