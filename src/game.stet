// Turns each line that the player types into a move in the race, and the lines to print.
import ./burrow { Limit, Message, TooManyFacts }
import ./page { Page }
import ./race { Race }
import ./screen
import ./side_by_side
import ./story
import ./talk { Answer }
import ./typing

pub type Game {
  seed: Int,
  pub readonly race: Race,
  // The excuses are on offer. The race knows nothing of a bluff until one is chosen.
  pub readonly is_choosing_excuse: Bool = false,
  pub readonly is_over: Bool = false,
}
  claim if @is_choosing_excuse { @race.bluff_refusal() is none }
  claim every method {
    @seed == old @seed and @race.burrow.limit == old @race.burrow.limit
  }

  // The race is never swapped for one with another history.
  claim every method {
    (old @race.exchanges).is_prefix_of(@race.exchanges)
      and (old @race.burrow.messages).is_prefix_of(@race.burrow.messages)
  }

pub fn Game.new(seed: Int, limit: Limit) -> Game {
  claim result.seed == seed and result.race.burrow.limit == limit

  Game { seed, race: Race.new(seed, limit) }
}

pub fn Game.how_to_repeat(self) -> Text {
  "To run this race again: --seed {@seed} --limit {@race.burrow.limit}"
}

pub fn Game.opening(self) -> Page {
  var page = Page.new()
  page.add("BOTH OF US ARE HEDGEHOG")
  page.add(@how_to_repeat())
  screen.rules(edit page, @race)
  screen.arrival(edit page, @race)
  @prompt(edit page)
  page
}

pub fn Game.respond(edit self, typed: Str) -> Page {
  // Only this lap's inventions and excuse can be sent.
  claim before Race.send(race, facts) { facts.all(fact => race.sendable().has(fact)) }

  // Apart from what he shouts, the page is given just what went through the burrow, so it has no
  // more facts than the limit.
  claim screen.twins_lap.calls.size <= 1
  claim before screen.twins_lap(_, sent, reply, _) {
    last Race.send(_, facts) returned carried and sent == facts and reply == carried
  }

  claim before screen.twins_lap(_, sent, reply, _) {
    sent.size + reply.size <= old @race.burrow.limit
  }

  // A line that's refused leaves the race as it was, and "quit" alone ends the game early.
  spec words = typed.trim().lower_ascii()
  spec was = old @race
  claim if was.turn() is :question(_) and typing.parse_style(words) is none {
    identical(@race, was)
  }

  claim if was.turn() is :burrow {
    identical(@race, was)
      or (typing.parse_facts(words, was.sendable()) is some(facts)
        and facts.size <= was.burrow.limit)
  }

  claim if was.turn() is not :over(_) { @is_over == (old @is_over or words == "quit") }

  spec is_command = words is "quit" | "story" | "help" | "?" | "bluff"
  claim if is_command or was.turn() is :over(_) { identical(@race, was) }

  // The excuses are offered when the player asks and may bluff, until they choose one or back out.
  claim if not old @is_choosing_excuse {
    @is_choosing_excuse == (words == "bluff" and was.bluff_refusal() is none)
  }

  claim if old @is_choosing_excuse {
    @is_choosing_excuse == (is_command or (words != "none" and typing.parse_style(words) is none))
  }

  // A line that's read as an excuse, an answer or facts that fit is taken as that and nothing more.
  claim if not is_command and old @is_choosing_excuse and typing.parse_style(words) is some(style) {
    @race.exchanges.size == was.exchanges.size + 1
      and was.hare.standing().last() is some(doubt)
      and @race.exchanges[was.exchanges.size].said.answer
        == Answer { topic: :excuse(doubt.issue), style }
      and identical(@race.burrow, was.burrow)
  }

  claim if not is_command
      and not old @is_choosing_excuse
      and was.turn() is :question(question)
      and typing.parse_style(words) is some(style) {
    @race.exchanges.size == was.exchanges.size + 1
      and @race.exchanges[was.exchanges.size].said.answer
        == Answer { topic: question.topic(), style }
      and identical(@race.burrow, was.burrow)
  }

  claim if not is_command
      and was.turn() is :burrow
      and typing.parse_facts(words, was.sendable()) is some(facts)
      and facts.size <= was.burrow.limit {
    @race.burrow.messages.get(was.burrow.messages.size) == Message { direction: :to_twin, facts }
      and @race.exchanges[was.exchanges.size..].all(
        exchange => exchange.said.end == :bottom and exchange.said.lap == was.lap + 1
      )
  }

  var page = Page.new()
  if @race.turn() is :over(_) { return @finish() }

  match typed.trim().lower_ascii() {
    "quit" => return @finish()
    "story" => story.show(edit page, @race)
    "help" | "?" => screen.rules(edit page, @race)
    "bluff" => @offer_excuses(edit page)
    line if @is_choosing_excuse => @choose_excuse(line, edit page)
    line => if @race.turn() is :burrow { @send(line, edit page) } else { @answer(line, edit page) }
  }

  @prompt(edit page)
  page
}

// Ends the game with both conversations, as far as they got.
pub fn Game.finish(edit self) -> Page {
  @is_over = true
  var page = Page.new()
  if @race.turn() is not :over(_) {
    page.paragraph(
      "You curl into a ball. So, a moment later, does a dot at the far end of the field."
    )
  }

  side_by_side.show(@race, edit page)
  page
}

fn Game.answer(edit self, line: Str, edit page: Page) {
  proved require not @is_choosing_excuse

  style = typing.parse_style(line) else {
    page.paragraph("The hare waits. Type 1, 2 or 3, or help.")
    return
  }

  exchange = @race.answer(style)
  screen.answered(edit page, @race, exchange)
}

fn Game.offer_excuses(edit self, edit page: Page) {
  if @race.bluff_refusal() is some(refusal) {
    screen.refusal(edit page, refusal)
  } else {
    @is_choosing_excuse = true
  }
}

fn Game.choose_excuse(edit self, line: Str, edit page: Page) {
  proved require @is_choosing_excuse

  if typing.parse_style(line) is some(style) {
    @is_choosing_excuse = false
    exchange = @race.bluff(style)
    screen.answered(edit page, @race, exchange)
  } else if line == "none" {
    @is_choosing_excuse = false
    page.paragraph("You think better of it.")
  } else {
    page.paragraph("You haven't said anything yet. Type 1, 2 or 3, or none, or help.")
  }
}

fn Game.send(edit self, line: Str, edit page: Page) {
  her_lap = @race.lap + 1
  facts = typing.parse_facts(line, @race.sendable()) else {
    page.paragraph(
      "Nothing was sent. Type numbers from the list, each just once, or none, or help."
    )
    return
  }

  reply = @race.send(facts) catch TooManyFacts(_) {
    page.paragraph("That won't fit, so nothing was sent. Choose no more than {@race.burrow.limit}.")
    return
  }

  screen.twins_lap(edit page, facts, reply, @race.shouts_on(her_lap))
  if @race.turn() is not :over(_) { screen.arrival(edit page, @race) }
}

fn Game.prompt(self, edit page: Page) {
  match @race.turn() {
    :question(_) if @is_choosing_excuse => screen.excuses(edit page, @race.latest_doubt())
    :question(question) => screen.question(edit page, @race, question)
    :burrow => screen.burrow(edit page, @race)
    :over(ending) => {
      screen.ending(edit page, ending, @race.hare.standing().size)
      page.paragraph("Press Enter to see both conversations side by side.")
    }
  }
}
