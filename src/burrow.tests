const facts: List<Answer> = [
  Answer { topic: :chat(:age), style: :grand },
  Answer { topic: :chat(:job), style: :cosy },
  Answer { topic: :chat(:home), style: :gloomy },
]

test "a message over the limit is refused, and one at the limit goes through" {
  var burrow = Burrow.new(2)
  expect burrow.send(facts) fails TooManyFacts {}
  expect burrow.messages.is_empty()

  burrow.send(facts[..2])
  expect burrow.messages == [Message { direction: :to_twin, facts: facts[..2] }]
}

test "her reply gets the room that's left" {
  var burrow = Burrow.new(2)
  sent = each(0..=2)
  burrow.send(facts[..sent])
  expect burrow.reply(facts) == facts[..2 - sent]
  expect burrow.reply(facts).is_empty()
}

test "room that isn't used isn't saved for later" {
  var burrow = Burrow.new(2)
  burrow.send([])
  burrow.send(facts[..1])
  expect burrow.reply(facts).size == 1
}
