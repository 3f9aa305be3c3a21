import ./talk { SmallTalk }

fn twin_who_knows(facts: [Answer]) -> Twin {
  var twin = Twin.new(:obliging)
  for fact in facts { twin.learn(fact) }
  twin
}

fn answer(chat: SmallTalk, style: Style) -> Answer { Answer { topic: :chat(chat), style } }

test "with nothing to go on, she follows her habit" {
  expect Twin.new(:obliging).reply(:chat(:age), :smug)
    == Reply { answer: answer(:age, :grand), reason: :habit }
  expect Twin.new(:contrary).reply(:chat(:age), :smug).answer.style == :gloomy
  expect Twin.new(:contrary).reply(:chat(:age), :weary).answer.style == :grand
}

test "she gives an answer that she knows, whatever his mood" {
  twin = twin_who_knows([answer(:job, :grand), answer(:age, :cosy)])
  expect twin.reply(:chat(:age), each(Mood.all))
    == Reply { answer: answer(:age, :cosy), reason: :knew }
}

test "she moves on to the next style when her habit would conflict" {
  // She knows that the hedgehog swims, and its cosy fear is that it can't.
  twin = twin_who_knows([answer(:best_day, :grand)])
  expect twin.reply(:chat(:fear), :weary)
    == Reply { answer: answer(:fear, :gloomy), reason: :dodged }
}

test "she can move on twice" {
  // The hedgehog has siblings and no wife, which rules out the grand and the cosy count of spines.
  twin = twin_who_knows([answer(:coach, :cosy), answer(:best_day, :gloomy)])
  expect twin.reply(:chat(:spines), :smug)
    == Reply { answer: answer(:spines, :gloomy), reason: :dodged }
}

test "she gives an excuse that she knows, and otherwise follows her habit and never dodges" {
  topic: Topic = :excuse(:matter(:marriage))
  twin = twin_who_knows([answer(:spines, :cosy), answer(:midnight, :grand)])
  expect twin.reply(topic, :cross)
    == Reply { answer: Answer { topic, style: :gloomy }, reason: :habit }

  sent = Answer { topic, style: :cosy }
  expect twin_who_knows([sent]).reply(topic, :cross) == Reply { answer: sent, reason: :knew }
}
