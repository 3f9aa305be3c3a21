# Both of Us Are Hedgehog

A comedy for the terminal. You and your twin Bramble pose as one hedgehog at opposite ends of a
field, and the hare who runs between you likes to chat. Whatever he asks at one end, he may ask again
at the other. Keep your story straight for nine laps and he drops. Let three doubts stand and you're
found out. Either way, you then see both conversations side by side.

    HARE: Who was your first coach?
      1 grand   A cheetah, in my years abroad. I soon had to let him go.
      2 cosy    My big sister. She ran ahead with a biscuit.
      3 gloomy  A lawnmower.

You invent three answers each time he stops, and the burrow carries only two facts. Bramble invents
the rest in a style that depends on his mood, and you work out what she said from his remarks. The
game explains all of this when it starts.

You can also bluff your way out of a doubt ("She married me. I never married her back."). He asks
Bramble about it on the next lap, and drops it if she gives the same excuse. If she doesn't, he has
another.

## Running it

    stet build
    tmp/main                       # a new race
    tmp/main --seed 7              # the race above
    tmp/main --seed 7 --limit 1    # the same race, with a narrower burrow, which is much harder

The line under the title gives the seed and the limit, so you can run a race again even after Ctrl-C.

Answer with a number or a style, as in `2` or `cosy`. At the burrow, type the facts to send, as in
`1 3`, or `none`. While a doubt stands, `bluff` offers three excuses for the latest one, and `none`
backs out. `story` lists your answers so far, and those of Bramble's that she has sent or the hare has
quoted. It ends with a summary of what those answers let slip, such as whether you have a wife or can
swim, and says which of those matters have been explained. An answer of hers that you haven't been told
isn't in the summary either, and from lap 3 on a last line warns you of that. `help` repeats the rules,
and `quit` ends the race.

## What's proved

These hold on every lap of every race. An excuse counts as an answer. A *matter* is one of the five
things that an answer can take a side on: swimming, reading, marriage, siblings and going abroad.

- The hare's small talk, his mood for each of those questions, and Bramble's habit are fixed before
  the race.
- Each remark about his mood that's dealt for a later lap is true of a question that he asks on the lap
  before, just after a change of mood. A mood that he denies is never the one that he had changed from.
  That he makes those remarks, in the right words, is only tested.
- Bramble knows just her own answers, answers that the hare quoted to her, and facts that were sent
  to her. Each answer that she gives follows from her habit, the question, his mood, and what she knew
  by then.
- If she knows an answer to the question, she repeats it. Otherwise she follows her habit, or if that
  would conflict with what she knows, takes the next style on the menu that wouldn't. The game truly
  records which of the three she did.
- If you sent her an excuse for the doubt, she gives it. Otherwise she gives the one that her habit
  picks for his mood, whatever else she has heard.
- Each of the hare's doubts is over two answers that were really given and that conflict. If they're
  different answers to one question, the doubt is about that question. Otherwise they take opposite
  sides of a matter, and it's about that matter. An excuse conflicts only with a different excuse for
  the same thing.
- He doubts an answer just when it's new to him and conflicts with an earlier one about something that
  hasn't been explained. He sets it against the latest such answer.
- He drops a doubt only if you and Bramble have really given the same excuse for its question or matter.
- No message through the burrow, either way, has more facts than the limit, and nor do a message and
  its reply together. The limit is the one from the command line, and never changes. Her reply has
  only what she invented on that lap, and never an excuse. That she uses all the room that's left,
  latest invention first, is only tested.
- A line that's read as an answer, an excuse, or facts that fit the burrow is played as just that. Any
  other line leaves the race as it was, even `bluff` or backing out of one. Only `quit` stops the game
  before the race is won or lost, and only `none` sends an empty message.
- No answer or message is changed or lost from the race's history.
- `story` picks all the answers that you gave, that she sent or that are in his doubts, and no others.
- Its summary picks all the sides that those answers take, and no others. It marks a matter as
  explained just when he has accepted an excuse for it, which you must both have given. That `story`
  always has the summary is only tested.
- Whenever an answer that was given is missing from `story`, its last line warns that Bramble may have
  let something slip.

The proofs leave out three things that several of those rules depend on:

- **The words.** How a typed line is read, and everything that's printed, are only tested. The code
  that prints her reply is proved to get just the facts that the burrow carried. It also gets what he
  shouts up the field, and choosing those shouts is only tested.
- **The score.** Counting the doubts that stand, finding the latest of them for a bluff, and deciding
  when the race is won or lost are only tested.
- **Two tables.** The side that each answer takes, and the style that each habit gives for each mood,
  are taken as given.

## What's only tested

Most of these are tested on 160 sample games, in half of which the player may bluff. Between them they
have limits of 1, 2, 3 and 5, a doubt on each lap from 2 to 9, a bluff on each lap that allows one, and
every ending.

- That the printed reply is the one that she sent, and that no other answer of hers is given away.
- That the limit, the habit, the lap, the number of doubts and the ending are printed truly.
- That the hare prints both quotations and the true reason, for every pair of answers that conflict.
- That his remarks and the mood that he leaves in are true, and that each hint leads to one answer.
  Questions, hints and the sides that answers take are checked by key words, so new wording needs a
  reader too.
- That the printed rules and his remarks leave open just the moods that he could really have been in.
- That he asks all that was dealt, in order, and that the race ends at three standing doubts or nine
  laps.
- That `bluff` is allowed, with its reminder, just when the rules say, and shows the right doubt.
- That he does check an excuse, in its place and in the mood that he left in, and that he then drops
  the doubts or has another. That each excuse fits its answers, and is funny, needs a reader.
- That an accepted excuse clears just the doubts that the printed rules say, for every pair of answers
  that conflict.
- That a race with no bluff goes as it did before there was bluffing, by a digest of 80 such games.
- That the burrow offers the lap's three inventions, and then its excuse.
- That `story` prints each answer that a page has shown as said, just once, and no other, with the
  right labels and in the right order.
- That `story` doesn't change by a word when an answer of hers that you haven't been told is changed,
  and that its warning is there on every lap but the first.
- That the summary prints those sides and marks in the right words and order, with the right subjects,
  and how it indents and wraps each line that it could have.
- That he meets each answer and excuse with the retort that's written beside it, for all 135. That the
  retort suits it needs a reader.
- That the two columns at the end have every question, remark, answer, reason and reaction, in order.
  That includes a question that was still waiting when the player quit, and the excuses' row.
- That typed lines are read as they were meant, and that the program passes on each line, even a
  blank one, and prints each page whole.
- That the seed and limit under the title give the same race again, even if the first was interrupted.
- That the game is fair with the usual limit of 2. Over 200 races, a simulated player who sees only
  the printed page and follows its advice wins at least 195, and one who guesses wins at most 5.
  Neither of them bluffs.

Indexes and lookups, such as finding the answer that a hint is about, are checked at run time. So is
the rule that an answer or a message comes only on its turn.
