// The printed rules, set beside what a player has to work out from them.
import ./game { Game }
import ./hare { Hare, Remembered }
import ./itinerary { Remark }
import ./playthrough { all_answers, all_issues, flowing }
import ./scripted { play }
import ./talk { Answer, Issue, conflict }
import ./twin { Mood }

const denial_rule =
  "When he tells you a mood that he wasn't in, it's never the one that he had just changed from."

test "HIS MOODS ends with the rule that settles which mood he was in" {
  var game = Game.new(1666, 2)
  expect flowing(game.opening().lines).contains("{denial_rule} BRAMBLE She gives")
  _ = play(edit game, "1, 3, 1, 2, 3, 1, 3, 1, 3, 3, 3, 1, 1, 2, 3, 2 3, 3")
  help = play(edit game, "help")
  expect help.contains("{denial_rule} BRAMBLE She gives")
  expect help.contains("I wasn't smug when I asked about your home.")

  var other = copy game
  expect not play(edit game, "1").contains("That's a doubt.")
  expect play(edit other, "3").contains("That's a doubt.")
}

// What the player is told of his moods on one of the twin's laps.
data Clues { parting: Mood, first: Remark?, second: Remark? }

// Whether a reader of these rules would think that he could change from one mood to the other, and
// later make this remark. The reader knows a rule only if it's printed.
fn seems_possible(rules: Str, from: Mood, to: Mood, remark: Remark?) -> Bool {
  if from == to and rules.contains("his mood changes before each new question") { return false }
  match remark {
    some(:was(mood)) => mood == to
    some(:was_not(mood)) => mood != to and not (mood == from and rules.contains(denial_rule))
    some(:hint) | none => true
  }
}

// His moods for the twin's two new questions, for each set of clues that he gives in many races.
fn moods_behind_clues() -> Map<Clues, Set<(Mood, Mood)>> {
  var moods = Map<Clues, Set<(Mood, Mood)>>()
  for seed in 0..500 {
    race = Game.new(seed, 2).race
    for lap in [1, 3, 5, 7] {
      [.., first, second] = race.laps[lap].questions else panic("she has two new questions")
      [one, two, ..] = race.laps[lap + 1].questions else panic("he checks them both")
      clues = Clues { parting: race.parting_mood(lap), first: one.remark, second: two.remark }
      moods.get_or_insert(clues, Set()).add((first.mood, second.mood))
    }
  }

  moods
}

// A rule that's false would rule out too much, and one that's missing would rule out too little.
test "by the printed rules, his remarks leave open just the moods that he could have been in" {
  var game = Game.new(7, 2)
  rules = each(flowing(game.opening().lines), play(edit game, "help"))
  pairs = Mood.all.flat_map(first => Mood.all.map(second => (first, second)))
  for clues, moods in moods_behind_clues() {
    left_open = pairs.filter(
      ((first, second)) => seems_possible(rules, clues.parting, first, clues.first)
        and seems_possible(rules, first, second, clues.second)
    )
    expect Set.of(left_open) == moods
  }
}

const question_rule =
  "A doubt over two answers to one question is about that question alone, so an "
    + "excuse for reading won't clear a doubt about your book."

test "BLUFFING ends with the rule that says why a doubt about the book outlasts one about reading" {
  var game = Game.new(7239, 2)
  expect flowing(game.opening().lines).contains("{question_rule} At any time")
  expect play(edit game, "2, 2, bluff, 3, 2, 4 2")
    .contains("I drop every doubt about reading, and I beg your pardon. That leaves 1 doubt.")
  expect play(edit game, "help").contains("{question_rule} At any time")
  expect play(edit game, "bluff").contains("His doubt is about your book")
}

// Whether a reader of these rules would take a doubt over two answers to be on an excuse's subject.
fn seems_to_clear(rules: Str, subject: Issue, a: Answer, b: Answer) -> Bool {
  if not rules.contains("he drops every doubt on that subject") { return false }
  match subject {
    :question(chat) => a.topic == :chat(chat) and b.topic == :chat(chat)
    :matter(matter) => {
      sides = [a.stance(), b.stance()]
      sides.has(:yes(matter))
        and sides.has(:no(matter))
        and not (a.topic == b.topic and rules.contains(question_rule))
    }
  }
}

// Whether he drops his doubt over two answers, once both ends have given one excuse for the
// subject.
fn does_clear(subject: Issue, a: Answer, b: Answer) -> Bool {
  excuse = Answer { topic: :excuse(subject), style: :cosy }
  var hare = Hare.new()
  for at, answer in [a, b, excuse, excuse] {
    _ = hare.listen(Remembered {
      lap: at + 1,
      end: if at % 2 == 0 { :top } else { :bottom },
      answer,
    })
  }

  expect hare.standing().size == 1 and hare.relent(subject) is not none
  hare.standing().is_empty()
}

test "an excuse clears just the doubts that the printed rules say, for any excuse and any doubt" {
  var game = Game.new(7, 2)
  rules = each(flowing(game.opening().lines), play(edit game, "help"))
  answers = all_answers().filter(answer => not answer.is_excuse())
  for a in answers {
    for b in answers.filter(other => conflict(a, other)) {
      expect (a, b, all_issues().filter(subject => does_clear(subject, a, b)))
        == (a, b, all_issues().filter(subject => seems_to_clear(rules, subject, a, b)))
    }
  }
}
