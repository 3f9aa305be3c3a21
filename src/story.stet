// What `story` tells the player: every answer that has reached them, and nothing of any other.
import ./page { Page }
import ./race { Race }
import ./summary
import ./talk { Answer }

spec fn reached_player(race: Race, fact: Answer) -> Bool {
  player_gave(race, fact) or twin_sent(race, fact) or hare_quoted(race, fact)
}

spec fn player_gave(race: Race, fact: Answer) -> Bool {
  race.exchanges.any(exchange => exchange.said.end == :top and exchange.said.answer == fact)
}

spec fn twin_sent(race: Race, fact: Answer) -> Bool {
  race.burrow.messages.any(message => message.direction == :from_twin and message.facts.has(fact))
}

spec fn hare_quoted(race: Race, fact: Answer) -> Bool {
  race.hare.doubts.any(doubt => doubt.earlier.answer == fact or doubt.later.answer == fact)
}

// The player's own answers, then her replies, then what the hare has quoted, each just once.
fn known_to_player(race: Race) -> List<Answer> {
  // The proof of `show` needs this.
  claim every fact: Answer { result.has(fact) == reached_player(race, fact) }

  own = race.exchanges
    .filter(exchange => exchange.said.end == :top)
    .map(exchange => exchange.said.answer)
  replies = race.burrow.carried(:from_twin)
  quoted = race.hare.doubts.flat_map(doubt => [doubt.earlier.answer, doubt.later.answer])

  prove every fact: Answer { own.has(fact) == player_gave(race, fact) }
  prove every fact: Answer { replies.has(fact) == twin_sent(race, fact) }
  prove every fact: Answer { quoted.has(fact) == hare_quoted(race, fact) }
  Set.of(own + replies + quoted).keys()
}

// How the player came by a known answer. If it came in several ways, the first of these is given.
fn label(race: Race, fact: Answer) -> Str {
  if race.exchange_about(fact.topic, :top) is some(own) and own.said.answer == fact {
    if own.question.is_check { return "checked" }
    return if race.burrow.has_carried(:to_twin, fact) { "sent" } else { "not sent" }
  }

  if race.burrow.has_carried(:from_twin, fact) { "from her" } else { "quoted" }
}

pub fn show(edit page: Page, race: Race) {
  // It gives nothing away, and it leaves nothing out.
  claim before show_item(_, _, fact) { reached_player(race, fact) }
  claim every fact: Answer {
    if reached_player(race, fact) { show_item(fact: fact) called }
  }

  // The summary is of just those answers.
  claim before summary.show(_, slips) {
    last summary.sum_up(summed_up, listed) returned found
      and slips == found
      and identical(summed_up, race)
      and every fact: Answer { listed.has(fact) == reached_player(race, fact) }
  }

  // It never passes for the whole truth while an answer is missing from it.
  claim if race.exchanges.any(exchange => not reached_player(race, exchange.said.answer)) {
    page.lines.last() == "Bramble may have let something slip in an answer that isn't listed here."
  }

  known = known_to_player(race)
  page.paragraph("Your story so far:")
  for fact in known { show_item(edit page, label(race, fact), fact) }
  summary.show(edit page, summary.sum_up(race, known))

  // This goes by the lap alone, or it would tell the player something of what she said.
  if race.lap > 1 {
    page.add_verbatim("Bramble may have let something slip in an answer that isn't listed here.")
  }
}

fn show_item(edit page: Page, source: Str, fact: Answer) {
  heading: Text = match fact.topic {
    :chat(chat) => "About {chat.subject}"
    :excuse(issue) => "Excuse for {issue.subject()}"
  }

  page.labeled("  {source.pad_end(10)}", "{heading}: {fact.line()}")
}
