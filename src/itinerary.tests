fn dealt(seed: Int) -> List<Lap> {
  var rng = random.new(seed)
  deal(edit rng)
}

test "nine laps are dealt" (seed: Int) { expect dealt(seed).size == 9 }

test "every topic is new exactly once" (seed: Int) {
  questions = dealt(seed).flat_map(lap => lap.questions)
  for chat in SmallTalk.all {
    expect questions.count(question => question.topic() == :chat(chat) and not question.is_check)
      == 1
  }
}

test "he checks all that was new a lap ago, unless he yawned at it" (seed: Int) {
  laps = dealt(seed)
  for at in 1..laps.size {
    pending =
      laps[at - 1].questions.filter(question => not question.is_check and not question.is_dull)
    checks = laps[at].questions.filter(question => question.is_check)
    expect checks.map(question => question.topic()) == pending.map(question => question.topic())
  }
}

test "at the twin's end, his mood changes before each new question and at no other time" (
  seed: Int,
) {
  laps = dealt(seed)
  for number in [2, 4, 6, 8] {
    lap = laps[number - 1]
    for at in 1..lap.questions.size {
      expect lap.questions[at].is_check == (lap.questions[at].mood == lap.questions[at - 1].mood)
    }
  }
}

test "a remark about his mood is true, and leaves only one that he could have been in" (seed: Int) {
  laps = dealt(seed)
  for at in 1..laps.size {
    earlier = laps[at - 1].questions
    for check in laps[at].questions {
      remark = check.remark else continue
      asked =
        earlier.find_where(question => question.topic() == check.topic()) else panic("not asked")
      match remark {
        :hint => {}
        :was(mood) => expect mood == earlier[asked].mood
        :was_not(mood) => expect mood != earlier[asked].mood and mood != earlier[asked - 1].mood
      }
    }
  }
}

test "he yawns once on laps 1 and 3, and keeps back just one remark, on lap 5" (seed: Int) {
  laps = dealt(seed)
  expect laps.map(lap => lap.questions.count(question => question.is_dull))
    == [1, 0, 1, 0, 0, 0, 0, 0, 0]
  expect laps.map(lap => lap.questions.count(question => not question.is_check))
    == [3, 2, 3, 2, 3, 2, 3, 2, 0]
  expect laps.map(lap => lap.questions.count(question => question.remark is not none))
    == [0, 0, 2, 0, 1, 0, 2, 0, 2]
}
