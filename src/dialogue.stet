// The hare's words, which are the same during the race and in the record at the end.
import ./hare { Doubt, Remembered, Retraction }
import ./itinerary { Question }
import ./race { Exchange, Race }

const check_openings: List<Text> = [
  "Remind me.", "Humour me.", "Once more, please.", "Just checking.",
]

// What he says when the two ends agree.
const agreements: List<Text> = [
  "Word for word. Drat.",
  "Yes, that's what you said. I had hoped I'd dreamt it.",
  "It's no better the second time.",
  "Same answer. Same nose. Same awful little smile.",
  "Correct. Why do I feel that I'm the one who has failed?",
  "You even pause in the same place.",
  "So you said. And you aren't even damp.",
  "Nobody would make that up twice.",
  "Quite so. I must be running in a circle.",
  "I ran a whole field to hear that again.",
]

pub fn asking(question: Question) -> Text {
  words = question.topic().question()
  match question.about {
    :doubt(doubt) => "Something has been bothering me. {grounds(doubt)} {words}"
    :chat(chat) if question.is_check => "{check_openings[Int(chat) % check_openings.size]} {words}"
    :chat(_) => words
  }
}

// What he lets slip about the twin's answer to this question, before he asks it again.
pub fn remark(race: Race, question: Question) -> Text? {
  subject = question.topic().subject()
  match try question.remark {
    :hint => {
      hers = race.exchange_about(question.topic(), :bottom) else panic("she answered a lap ago")
      "I keep thinking about {subject}. {hers.said.answer.hint()}"
    }
    :was(mood) => "Forgive me for being so {mood.name} when I asked about {subject}."
    :was_not(mood) => "Say what you like, I wasn't {mood.name} when I asked about {subject}."
  }
}

pub fn reaction(race: Race, exchange: Exchange) -> Text {
  if exchange.doubt is some(doubt) { return accusation(doubt) }
  if exchange.retraction is some(retraction) { return apology(retraction) }
  if not exchange.question.is_check { return exchange.said.answer.retort() }

  // He takes his ways of agreeing in turn, so that he doesn't repeat himself too soon.
  agreed = race.exchanges.filter(
    past => past.question.is_check and past.doubt is none and past.retraction is none
  )
  agreements[(agreed.find(exchange) else panic("it's one of the race's")) % agreements.size]
}

pub fn apology(retraction: Retraction) -> Text {
  count = retraction.doubts_left
  left: Text = if count == 0 { "no doubts" } else { count.with_noun("doubt", "doubts") }
  "The same excuse twice, so it must be true. I drop every doubt about {retraction.issue.subject()}, "
    + "and I beg your pardon. That leaves {left}."
}

pub fn accusation(doubt: Doubt) -> Text { "Hold on. {grounds(doubt)}" }

// Quotes both answers in full, and says why they conflict.
fn grounds(doubt: Doubt) -> Text {
  "{quotation(doubt.earlier)} {quotation(doubt.later)} {objection(doubt)}"
}

pub fn quotation(said: Remembered) -> Text {
  link = if said.answer.is_excuse() { "as" } else { "about" }
  "On lap {said.lap}, {link} {said.answer.topic.subject()}, you said \"{said.answer.line()}\""
}

// Two answers to one question, or two excuses, are simply different. Otherwise he names both sides.
fn objection(doubt: Doubt) -> Text {
  match (doubt.issue, doubt.earlier.answer.stance(), doubt.later.answer.stance()) {
    (:matter(_), some(first), some(second)) => "So {first.words()}, and {second.words()}?"
    else => "Well, which is it?"
  }
}
