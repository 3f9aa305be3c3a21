# Both of Us Are Hedgehog

This is a comedy game for one player at a terminal, about keeping a lie straight. You and your twin
Bramble pose as one hedgehog at opposite ends of a field, and the hare who runs between you likes to
chat. Whatever he asks at one end, he may ask again at the other, and he doubts you when two answers
can't both be true. Last nine laps and he drops. Let three doubts stand and you're found out. Either
way, you then see both conversations side by side.

You invent three answers at each stop but the last, and the burrow between you carries only two facts.
Bramble invents the rest in a style that depends on his mood, and you work out what she said from his
remarks. You can also bluff your way out of a doubt ("She married me. I never married her back."), if
she gives the same excuse on the next lap. The game explains all of this when it starts.

## Building and playing

You need the Stet toolchain. Run these commands in this folder.

    stet build
    tmp/main                       # a new race
    tmp/main --seed 7              # the race in the example below
    tmp/main --seed 7 --limit 1    # the same race with a narrower burrow, which is much harder

The line under the title gives the seed and the limit, so you can run a race again even after Ctrl-C.

- To answer a question, type a number or a style, such as `2` or `cosy`.
- At the burrow, type the numbers of the facts to send, such as `1 3`, or type `none`.
- While a doubt stands, `bluff` offers three excuses for the latest one, and `none` backs out.
- `story` lists your answers so far, and those of Bramble's that she has sent or the hare has quoted.
  It then sums up what those answers let slip, such as whether you have a wife or can swim.
- `help` repeats the rules, and `quit` ends the race.

## An example

Run `tmp/main --seed 7`. After the title, the rules and the hare's arrival, it prints this:

    HARE: Who was your first coach?
      1 grand   A cheetah, in my years abroad. I soon had to let him go.
      2 cosy    My big sister. She ran ahead with a biscuit.
      3 gloomy  A lawnmower.
    Invent something. (1, 2 or 3)

Type `2` and press Enter.

    YOU:  My big sister. She ran ahead with a biscuit.
    HARE: Eleven years of altitude training, I've had.

    HARE: Exactly how many spines have you got?
      1 grand   Ten thousand. I'm an only child, so I inherited the lot.
      2 cosy    Five thousand and two. My wife counts them to get to sleep.
      3 gloomy  Eleven. The rest are painted on.
    Invent something. (1, 2 or 3)

Type `1`, which is a mistake.

    YOU:  Ten thousand. I'm an only child, so I inherited the lot.
    HARE: Hold on. On lap 1, about your coach, you said "My big sister. She ran
          ahead with a biscuit." On lap 1, about your spines, you said "Ten
          thousand. I'm an only child, so I inherited the lot." So you have
          siblings, and you're an only child?
    That's a doubt.
    He yawns. He won't be asking that one again.

He goes on to his next question, where you can play on, try `bluff`, or `quit`.

## What's proved and what's only tested

What's proved holds on every lap of every race, and `stet prove` checks it. What's only tested is
checked by `stet test --scripts`, mostly on 160 sample games. Between them, those have limits of 1, 2, 3
and 5, a doubt on each lap from 2 to 9, a bluff on each lap that allows one, and every ending.

The proofs are about what the game decides. How it reads a line and words a page is only tested. They
also take two tables as given: the side that each answer takes, and the style that each habit gives for
each mood. Below, an excuse counts as an answer, and a *matter* is one of the five things that an answer
can take a side on: swimming, reading, marriage, siblings and going abroad.

### Bramble doesn't cheat

**Proved.** She knows just her own answers, those that the hare quoted to her, and the facts that you
sent. Her habit, his small talk and his mood for each of those questions are fixed before the race. If
she knows an answer to a question, she repeats it. Otherwise she follows her habit, or if that would
conflict with what she knows, she takes the next style on the menu that wouldn't. The game truly records
which of the three she did. If you sent her an excuse for a doubt, she gives it, and otherwise she gives
the one that her habit picks, whatever else she has heard.

**Only tested.** The habit that's printed is the one that she has.

### The hare doubts you fairly

**Proved.** Each doubt is over two answers that were really given and that conflict. If they're different
answers to one question, the doubt is about that question. Otherwise they take opposite sides of a
matter, and it's about that matter. An excuse conflicts only with a different excuse for the same thing.
He doubts an answer just when it's new to him and conflicts with an earlier one about something that
hasn't been explained, and he sets it against the latest such answer.

**Only tested.** He prints both quotations and the true reason, for every pair of answers that conflict.
He asks all that was dealt, in order, and the race ends at three standing doubts or after nine laps. The
lap, the count of doubts and the ending are printed truly.

### A bluff needs both of you

**Proved.** He drops a doubt only if you and Bramble have really given the same excuse for its question
or matter.

**Only tested.** `bluff` is allowed, with its reminder, just when the rules say, and it takes on the
latest standing doubt. He does check the excuse, in its place and in the mood that he left in, and then
drops the doubts or has another. An accepted excuse clears just the doubts that the printed rules say.
Eighty races with no bluff go just as they did before the game had bluffing.

### The burrow keeps to its limit

**Proved.** No message, either way, has more facts than the limit, and nor do a message and its reply
together. The limit is the one from the command line, and it never changes. Her reply has only what she
invented on that lap, and never an excuse. Apart from what the hare shouts up the field, the code that
prints her reply gets just the facts that the burrow carried.

**Only tested.** The burrow offers the lap's three inventions and then its excuse, and states the true
limit. She uses all the room that you leave, latest invention first. Her reply and his shouts are
printed truly, and no other answer of hers is given away.

### You can trust the clues

**Proved.** Each remark about his mood that's dealt for a later lap is true of a question that he asks on
the lap before, just after a change of mood. A mood that he denies is never the one that he had changed
from.

**Only tested.** He makes those remarks in the right words, the mood that he leaves in is true, and each
hint leads to one answer. The printed rules and his remarks leave open just the moods that he could
really have been in. Over 200 races with the usual limit and no bluffing, a simulated player who sees only
the page and follows its advice wins at least 195, and one who guesses wins at most 5.

### A mistyped line costs nothing

**Proved.** A line that's read as an answer, an excuse, or facts that fit the burrow is played as just
that. Any other line leaves the race as it was, even `bluff` or backing out of one. `quit` is the only
line that stops the game before the race is won or lost, and only `none` sends an empty message.

**Only tested.** Lines are read as they were meant. The program passes on each line, even a blank one,
and prints each page whole.

### Your story has all that you know, and no more

**Proved.** `story` picks all the answers that you gave, that she sent or that are in his doubts, and no
others. Its summary picks all the sides that those answers take, and no others. It marks a matter as
explained just when he has accepted an excuse for it, which you must both have given. Whenever an answer
that was given is missing, the last line warns that Bramble may have let something slip.

**Only tested.** The story prints each answer that a page has shown as said, just once, with the right
label and in the right order. It doesn't change by a word when an answer that you haven't been told is
changed, and its warning is there on every lap but the first. It always has the summary, with the right
words, subjects, order and indents.

### The record is complete

**Proved.** No answer or message is changed or lost from the race's history.

**Only tested.** The two columns at the end have every question, remark, answer, reason and reaction, in
order. That includes the excuses, and a question that was still waiting when you quit. The seed and the
limit under the title give the same race again, even if the first was interrupted.

### What neither covers

Questions, hints and the sides that answers take are tested by key words, so new wording needs a reader
too. He's tested to meet all 135 answers and excuses with the retorts that are written beside them, but
only a reader can say that a retort or an excuse fits, or is funny.

Indexes and lookups, such as finding the answer that a hint is about, are checked at run time. So is
the rule that an answer comes only on its turn.
