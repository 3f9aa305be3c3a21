// The small talk that the hare will make on each lap, and in what mood. It's all dealt before the
// race, so nothing that the player says can reach the twin through these questions.
import random { Rng }
import ./hare { Doubt }
import ./talk { SmallTalk, Topic }
import ./twin { Mood }

const topics_for_player = 3

// What he lets slip about an invention of the twin's, just before he checks it with the player.
pub type Remark = hint | was(Mood) | was_not(Mood)

// Small talk is dealt before the race. A question about a doubt comes of a bluff, and its answer is
// an excuse.
pub type About = chat(SmallTalk) | doubt(Doubt)

pub data Question {
  about: About,
  mood: Mood,
  // He asked it at the other end a lap ago.
  is_check: Bool = false,
  // He yawns at the answer, and won't check it.
  is_dull: Bool = false,
  remark: Remark? = none,
}

pub fn Question.topic(self) -> Topic {
  match @about {
    :chat(chat) => :chat(chat)
    :doubt(doubt) => :excuse(doubt.issue)
  }
}

// The laps go to the player and the twin in turn, starting with the player.
pub data Lap { questions: List<Question> }

type Clue = hint | mood | other_mood | silence

// A round is a lap to the player and a lap to the twin, who invents one answer for each clue. Later
// rounds leave more to be worked out.
table Round | has_dull_topic: Bool | first_clue: Clue | second_clue: Clue {
  opening   | true                 | :hint            | :mood
  second    | true                 | :mood            | :silence
  third     | false                | :hint            | :other_mood
  closing   | false                | :other_mood      | :other_mood
}

// Whether a remark is true of a question that he asked a lap ago, having just changed his mood. A
// mood that he denies is neither the one that he was in, nor the one that he had changed from.
spec fn has_true_remark(check: Question, asked: [Question]) -> Bool {
  check.remark is none or any at in 1..asked.size {
    from = asked[at - 1].mood
    to = asked[at].mood
    asked[at].about == check.about and from != to and match check.remark {
      some(:was(mood)) => mood == to
      some(:was_not(mood)) => mood != to and mood != from
      else => true
    }
  }
}

spec fn has_true_remarks(laps: [Lap]) -> Bool {
  every at in 1..laps.size {
    laps[at].questions.all(check => has_true_remark(check, laps[at - 1].questions))
  }
}

pub fn deal(edit rng: Rng) -> List<Lap> {
  claim every lap in result { lap.questions.all(question => question.about is :chat(_)) }
  claim has_true_remarks(result)

  var deck = copy SmallTalk.all[..]
  rng.shuffle(edit deck)

  var laps = List<Lap>(), checks_for_player = List<Question>()
  for round in Round.all {
    invariant if laps.last() is some(hers) {
      checks_for_player.all(check => has_true_remark(check, hers.questions))
    }

    var mood = Mood.all[rng.below(Mood.all.size)]
    dull_at: Int? = if round.has_dull_topic { rng.below(topics_for_player) } else { none }
    var for_player = replace(edit checks_for_player, []), for_twin = List<Question>()
    for at in 0..topics_for_player {
      invariant for_twin.all(check => check.mood == mood and check.remark is none)
      invariant for_twin.size == if dull_at is some(dull) and 0 <= dull < at { at - 1 } else { at }
      invariant if laps.last() is some(hers) {
        for_player.all(check => has_true_remark(check, hers.questions))
      }

      question = Question { about: draw(edit deck), mood, is_dull: dull_at == at }
      for_player.push(question)
      if not question.is_dull { for_twin.push(Question { ..question, is_check: true }) }
    }

    for clue in [round.first_clue, round.second_clue] {
      invariant for_twin.last()?.mood == mood and for_twin.all(asked => asked.remark is none)

      (next, avoided) = swing(mood, edit rng)
      mood = next
      question = Question { about: draw(edit deck), mood }
      for_twin.push(question)
      checks_for_player.push(Question {
        ..question,
        is_check: true,
        remark: remark(clue, mood, avoided),
      })
    }

    laps.push(Lap { questions: for_player })
    laps.push(Lap { questions: for_twin })
  }

  laps.push(Lap { questions: checks_for_player })
  laps
}

fn draw(edit deck: List<SmallTalk>) -> About {
  :chat(deck.pop() else panic("the rounds need more topics"))
}

// Returns the two other moods: the one that he changes to, and the one that he doesn't.
fn swing(from: Mood, edit rng: Rng) -> (Mood, Mood) {
  claim result.0 != from and result.1 != from and result.0 != result.1

  others = Mood.all.filter(mood => mood != from)
  chosen = rng.below(2)
  (others[chosen], others[1 - chosen])
}

table remark(clue: Clue, mood: Mood, avoided: Mood) -> Remark? {
  :hint       | _ | _ => :hint
  :mood       | _ | _ => :was(mood)
  :other_mood | _ | _ => :was_not(avoided)
  :silence    | _ | _ => none
}
