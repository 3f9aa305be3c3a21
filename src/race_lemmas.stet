// Lemmas about a race. Nothing here runs.
part of race

// Her excuse is one that had been sent to her, or else it's her habit's. So nothing else that the
// player said can sway it, however it reached her.
pub proof fn her_excuse_is_sent_or_her_own(race: Race, at: Size) {
  require at < race.exchanges.size
  require race.exchanges[at].said.end == :bottom and race.exchanges[at].said.answer.is_excuse()

  spec hers = race.exchanges[at]
  spec sent = race.burrow.messages[..hers.said.lap - 1].flat_map(message => sent_to_twin(message))
  claim if sent.any(fact => fact.topic == hers.question.topic()) {
    sent.has(hers.said.answer)
  } else {
    hers.said.answer.style == race.twin.habit.style_for(hers.question.mood)
  }

  prove every past in race.exchanges[..at] {
    heard_by_twin(past).all(fact => fact.topic != hers.question.topic())
  }

  known = reached_twin(race.exchanges[..at], race.burrow.messages[..hers.said.lap - 1])
  prove every fact: Answer {
    if fact.topic == hers.question.topic() { known.has(fact) == sent.has(fact) }
  }

  if hers.reason is some(reason) {
    reply = Reply { answer: hers.said.answer, reason }
    twin.excuse_is_known_or_usual(
      reply,
      known,
      race.twin.habit,
      hers.question.topic(),
      hers.question.mood,
    )
  }
}

proof fn one_more_exchange(exchanges: [Exchange], exchange: Exchange, messages: [Message]) {
  claim every fact: Answer {
    reached_twin(exchanges + [exchange], messages).has(fact)
      == (reached_twin(exchanges, messages).has(fact) or heard_by_twin(exchange).has(fact))
  }
}
