fn twin_who_knows(facts: [Answer]) -> Twin {
  var twin = Twin.new(:obliging)
  for fact in facts { twin.learn(fact) }
  twin
}

fn answer(topic: Topic, style: Style) -> Answer { Answer { topic, style } }

test "with nothing to go on, she follows her habit" {
  expect Twin.new(:obliging).reply(:age, :smug)
    == Reply { answer: answer(:age, :grand), reason: :habit }
  expect Twin.new(:contrary).reply(:age, :smug).answer.style == :gloomy
  expect Twin.new(:contrary).reply(:age, :weary).answer.style == :grand
}

test "she gives an answer that she knows, whatever his mood" {
  twin = twin_who_knows([answer(:job, :grand), answer(:age, :cosy)])
  expect twin.reply(:age, each(Mood.all)) == Reply { answer: answer(:age, :cosy), reason: :knew }
}

test "she moves on to the next style when her habit would conflict" {
  // She knows that the hedgehog swims, and its cosy fear is that it can't.
  twin = twin_who_knows([answer(:best_day, :grand)])
  expect twin.reply(:fear, :weary) == Reply { answer: answer(:fear, :gloomy), reason: :dodged }
}

test "she can move on twice" {
  // The hedgehog has siblings and no wife, which rules out the grand and the cosy count of spines.
  twin = twin_who_knows([answer(:coach, :cosy), answer(:best_day, :gloomy)])
  expect twin.reply(:spines, :smug) == Reply { answer: answer(:spines, :gloomy), reason: :dodged }
}
