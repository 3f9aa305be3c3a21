import ./excuses
import ./itinerary { About }
import ./playthrough { all_answers, in_words, sample, sample_count, standing_after }
import ./repertoire
import ./talk { Answer, Issue, Style, Topic, conflict, dispute }

fn doubt_over(earlier: Answer, later: Answer) -> Doubt {
  Doubt {
    earlier: Remembered { lap: 1, end: :top, answer: earlier },
    later: Remembered { lap: 4, end: :bottom, answer: later },
    issue: dispute(earlier, later) else panic("they don't conflict"),
  }
}

test "he says why answers on two topics conflict" {
  doubt = doubt_over(
    Answer { topic: :chat(:best_day), style: :grand },
    Answer { topic: :chat(:midnight), style: :gloomy },
  )
  expect accusation(doubt)
    == "Hold on. On lap 1, about your best day, you said "
      + "\"The day I swam the millpond, towing a swan.\" On lap 4, about last night, you said "
      + "\"At the bottom of the pond. I can't swim, so I walked.\" "
      + "So you can swim, and you can't swim?"
}

fn side_taken(answer: Answer) -> Str { in_words(answer.stance() else panic("it takes no side")) }

test "he quotes both answers in full and gives the true reason, for every pair that conflicts" {
  answers = all_answers()
  for earlier in answers {
    for later in answers.filter(other => conflict(earlier, other)) {
      why: Text = if earlier.topic == later.topic {
        "Well, which is it?"
      } else {
        "So {side_taken(earlier)}, and {side_taken(later)}?"
      }

      link = if earlier.topic is :excuse(_) { "as" } else { "about" }
      expect accusation(doubt_over(earlier, later))
        == "Hold on. On lap 1, {link} {earlier.topic.subject()}, you said \"{earlier.line()}\" "
          + "On lap 4, {link} {later.topic.subject()}, you said \"{later.line()}\" {why}"
    }
  }
}

test "he quotes both answers when he asks for an excuse" {
  doubt = doubt_over(
    Answer { topic: :chat(:coach), style: :gloomy },
    Answer { topic: :chat(:coach), style: :cosy },
  )
  expect asking(Question { about: :doubt(doubt), mood: :smug, is_check: true })
    == "Something has been bothering me. On lap 1, about your coach, you said \"A lawnmower.\" "
      + "On lap 4, about your coach, you said \"My big sister. She ran ahead with a biscuit.\" "
      + "Well, which is it? What is your excuse?"
}

test "he says what he has dropped, and how many doubts are left" {
  (issue, subject) = each(
    (Issue.question(:book), "your book"),
    (Issue.matter(:swimming), "swimming"),
    (Issue.matter(:reading), "reading"),
    (Issue.matter(:marriage), "marriage"),
    (Issue.matter(:family), "siblings"),
    (Issue.matter(:travel), "going abroad"),
  )
  (doubts_left, left) = each((0, "no doubts"), (1, "1 doubt"))
  expect apology(Retraction { issue, doubts_left })
    .ends_with("I drop every doubt about {subject}, and I beg your pardon. That leaves {left}.")
}

test "his first remarks are about what the twin really said, and the mood that he was in" (
  seed: Int,
) {
  var race = Race.new(seed, 3)
  while race.turn() is :question(_) { _ = race.answer(:cosy) }
  _ = race.send(race.inventions(1))

  [.., hinted, moody] = race.exchanges else panic("she has answered")
  [first, second, ..] = race.laps[2].questions else panic("he checks two answers")
  :chat(chat) = hinted.said.answer.topic else panic("nobody has bluffed")
  expect remark(race, first)?.ends_with(repertoire.entry(chat, hinted.said.answer.style).hint)
    == true
  expect remark(race, second)?.contains("so {moody.question.mood.name} when") == true
}

// The retort that's written beside the answer's words. This doesn't call Answer.retort, so that a
// slip in it shows.
fn retort_written_for(answer: Answer) -> Str {
  (line, retort) = match answer.topic {
    :chat(chat) => {
      entry = repertoire.entry(chat, answer.style)
      (entry.line, entry.retort)
    }
    :excuse(issue) => {
      excuse = excuses.entry(issue, answer.style)
      (excuse.line, excuse.retort)
    }
  }

  expect line == answer.line()
  retort
}

// What a question with this topic could be about.
fn about(topic: Topic) -> About {
  match topic {
    :chat(chat) => :chat(chat)
    :excuse(issue) => {
      answers = all_answers().filter(answer => not answer.is_excuse())
      for a in answers {
        if answers.first_where(b => dispute(a, b) == issue) is some(b) {
          return :doubt(doubt_over(a, b))
        }
      }

      panic("he can have a doubt about anything that has an excuse")
    }
  }
}

fn first_reaction_to(answer: Answer) -> Text {
  reaction(Race.new(7, 2), Exchange {
    question: Question { about: about(answer.topic), mood: :smug },
    said: Remembered { lap: 1, end: :top, answer },
    reason: none,
    doubt: none,
  })
}

test "he meets every answer and every excuse with its own retort" {
  for answer in all_answers() {
    expect first_reaction_to(answer) == retort_written_for(answer)
  }
}

test "it's the yacht that blocked the lane, and not the fortnight in a cattle grid" {
  expect Style.all.map(style => first_reaction_to(Answer { topic: :chat(:holiday), style }))
    == ["That must be what blocked the lane.", "And the horse?", "Was it meant to be a fortnight?"]
}

test "he objects only over a doubt, and agrees only when both ends gave the same answer" {
  race = sample(each(0..sample_count)).race
  for at, exchange in race.exchanges {
    words = reaction(race, exchange)
    if exchange.doubt is some(doubt) {
      expect words == accusation(doubt)
      for said in [doubt.earlier, exchange.said] {
        link = if said.answer.topic is :excuse(_) { "as" } else { "about" }
        expect words.contains("On lap {said.lap}, {link} {said.answer.topic.subject()}, you said")
      }
    } else if race.exchanges[..at].any(past => past.said.answer == exchange.said.answer) {
      if exchange.said.answer.topic is :excuse(issue) {
        doubts_left = standing_after(race.exchanges[..=at]).size
        expect words == apology(Retraction { issue, doubts_left })
      } else {
        expect agreements.has(words)
      }
    } else {
      expect words == retort_written_for(exchange.said.answer)
    }
  }
}
