import ./talk { Style, Topic, conflict }

fn doubt_over(earlier: Answer, later: Answer) -> Doubt {
  Doubt {
    earlier: Remembered { lap: 1, end: :top, answer: earlier },
    later: Remembered { lap: 4, end: :bottom, answer: later },
  }
}

test "he says why answers on two topics conflict" {
  doubt = doubt_over(
    Answer { topic: :best_day, style: :grand },
    Answer { topic: :midnight, style: :gloomy },
  )
  expect accusation(doubt)
    == "Hold on. On lap 1, about your best day, you said "
      + "\"The day I swam the millpond, towing a swan.\" On lap 4, about last night, you said "
      + "\"At the bottom of the pond. I can't swim, so I walked.\" "
      + "So you can swim, and you can't swim?"
}

test "he quotes both answers in full, for every pair that conflicts" {
  answers = Topic.all.flat_map(topic => Style.all.map(style => Answer { topic, style }))
  for earlier in answers {
    for later in answers.filter(other => conflict(earlier, other)) {
      words = accusation(doubt_over(earlier, later))
      expect words.contains("\"{earlier.line()}\"") and words.contains("\"{later.line()}\"")
    }
  }
}

test "his first remarks are about what the twin really said, and the mood that he was in" (
  seed: Int,
) {
  var race = Race.new(seed, 3)
  while race.turn() is :question(_) { _ = race.answer(:cosy) }
  _ = race.send(race.inventions(1))

  [.., hinted, moody] = race.exchanges else panic("she has answered")
  [first, second, ..] = race.laps[2].questions else panic("he checks two answers")
  expect remark(race, first)?.ends_with(repertoire.entry(hinted.said.answer).hint) == true
  expect remark(race, second)?.contains("so {moody.question.mood.name} when") == true
}
