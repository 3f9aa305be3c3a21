// The hare's words, which are the same during the race and in the record at the end.
import ./hare { Doubt, Remembered, Retraction }
import ./itinerary { Question }
import ./race { Exchange, Race }
import ./talk { Answer }

const check_openings: List<Text> = [
  "Remind me.", "Humour me.", "Once more, please.", "Just checking.",
]

// What he says when the two ends agree.
const agreements: List<Text> = [
  "Word for word. Drat.",
  "Yes, that's what you said. I had hoped I'd dreamt it.",
  "It's no better the second time.",
  "Same answer. Same nose. Same awful little smile.",
  "Correct. Why do I feel that I'm the one who has failed?",
  "You even pause in the same place.",
  "So you said. And you aren't even damp.",
  "Nobody would make that up twice.",
  "Quite so. I must be running in a circle.",
  "I ran a whole field to hear that again.",
]

pub fn asking(question: Question) -> Text {
  if question.explains is some(doubt) {
    return "Something has been bothering me. {grounds(doubt)} {question.topic.question()}"
  }

  if not question.is_check { return question.topic.question() }
  :chat(chat) = question.topic else panic("an excuse has a doubt to explain")
  "{check_openings[Int(chat) % check_openings.size]} {question.topic.question()}"
}

// What he lets slip about the twin's answer to this question, before he asks it again.
pub fn remark(race: Race, question: Question) -> Text? {
  subject = question.topic.subject()
  match try question.remark {
    :hint => {
      hers = race.exchange_about(question.topic, :bottom) else panic("she answered a lap ago")
      "I keep thinking about {subject}. {hers.said.answer.hint()}"
    }
    :was(mood) => "Forgive me for being so {mood.name} when I asked about {subject}."
    :was_not(mood) => "Say what you like, I wasn't {mood.name} when I asked about {subject}."
  }
}

pub fn reaction(race: Race, exchange: Exchange) -> Text {
  if exchange.doubt is some(doubt) { return accusation(doubt) }
  if exchange.retraction is some(retraction) { return apology(retraction) }
  if not exchange.question.is_check { return exchange.said.answer.retort() }

  // He takes his ways of agreeing in turn, so that he doesn't repeat himself too soon.
  agreed = race.exchanges.filter(
    past => past.question.is_check and past.doubt is none and past.retraction is none
  )
  agreements[(agreed.find(exchange) else panic("it's one of the race's")) % agreements.size]
}

pub fn apology(retraction: Retraction) -> Text {
  count = retraction.doubts_left
  left: Text = if count == 0 { "no doubts" } else { count.with_noun("doubt", "doubts") }
  "The same excuse twice, so it must be true. I drop every doubt about {retraction.issue.subject()}, "
    + "and I beg your pardon. That leaves {left}."
}

pub fn accusation(doubt: Doubt) -> Text { "Hold on. {grounds(doubt)}" }

// Quotes both answers in full, and says why they conflict.
fn grounds(doubt: Doubt) -> Text {
  why = objection(doubt.earlier.answer, doubt.later.answer)
  "{quotation(doubt.earlier)} {quotation(doubt.later)} {why}"
}

pub fn quotation(said: Remembered) -> Text {
  link = if said.answer.is_excuse() { "as" } else { "about" }
  "On lap {said.lap}, {link} {said.answer.topic.subject()}, you said \"{said.answer.line()}\""
}

fn objection(earlier: Answer, later: Answer) -> Text {
  if earlier.topic == later.topic { return "Well, which is it?" }
  match earlier.stance() else panic("answers on two topics conflict only by their stances") {
    :yes(matter) => "So {matter.yes}, and {matter.no}?"
    :no(matter) => "So {matter.no}, and {matter.yes}?"
  }
}
