// Turns each line that the player types into a move in the race, and the lines to print.
import ./burrow { Limit, TooManyFacts }
import ./page { Page }
import ./race { Race }
import ./screen
import ./side_by_side
import ./story
import ./talk { Answer, Style }
import ./typing

pub type Game {
  seed: Int,
  pub readonly race: Race,
  // The excuses are on offer. The race knows nothing of a bluff until one is chosen.
  pub readonly is_choosing_excuse: Bool = false,
  pub readonly is_over: Bool = false,
}
  claim if @is_choosing_excuse { @race.bluff_refusal() is none }
  claim every method {
    @seed == old @seed and @race.burrow.limit == old @race.burrow.limit
  }

  // The race is never swapped for one with another history.
  claim every method {
    (old @race.exchanges).is_prefix_of(@race.exchanges)
      and (old @race.burrow.messages).is_prefix_of(@race.burrow.messages)
  }

pub fn Game.new(seed: Int, limit: Limit) -> Game {
  claim result.seed == seed and result.race.burrow.limit == limit

  Game { seed, race: Race.new(seed, limit) }
}

pub fn Game.how_to_repeat(self) -> Text {
  "To run this race again: --seed {@seed} --limit {@race.burrow.limit}"
}

pub fn Game.opening(self) -> Page {
  var page = Page.new()
  page.add("BOTH OF US ARE HEDGEHOG")
  page.add(@how_to_repeat())
  screen.rules(edit page, @race)
  screen.arrival(edit page, @race)
  @prompt(edit page)
  page
}

pub fn Game.respond(edit self, typed: Str) -> Page {
  spec words = typed.trim().lower_ascii()

  // A line that's read as a move is played as just that, and any other leaves the race as it was.
  claim if move_in(words, old self) is some(move) {
    is_played(move, old @race, @race)
  } else {
    identical(@race, old @race)
  }

  // "quit" alone ends the game early.
  claim if (old @race).turn() is not :over(_) { @is_over == (old @is_over or words == "quit") }

  // The excuses are offered when the player asks and may bluff, until they choose one or back out.
  claim @is_choosing_excuse
    == if old @is_choosing_excuse {
      words != "none" and move_in(words, old self) is none
    } else {
      words == "bluff" and (old @race).bluff_refusal() is none
    }

  // Only this lap's inventions and excuse can be sent.
  claim before Race.send(race, facts) { facts.all(fact => race.sendable().has(fact)) }

  // Apart from what he shouts, the page is given just what went through the burrow, so it has no
  // more facts than the limit.
  claim screen.twins_lap.calls.size <= 1
  claim before screen.twins_lap(_, sent, reply, _) {
    last Race.send(_, facts) returned carried
      and sent == facts
      and reply == carried
      and sent.size + reply.size <= old @race.burrow.limit
  }

  var page = Page.new()
  if @race.turn() is :over(_) { return @finish() }

  match typed.trim().lower_ascii() {
    "quit" => return @finish()
    "story" => story.show(edit page, @race)
    "help" | "?" => screen.rules(edit page, @race)
    "bluff" => @offer_excuses(edit page)
    line if @is_choosing_excuse => @choose_excuse(line, edit page)
    line => if @race.turn() is :burrow { @send(line, edit page) } else { @answer(line, edit page) }
  }

  @prompt(edit page)
  page
}

// Ends the game with both conversations, as far as they got.
pub fn Game.finish(edit self) -> Page {
  @is_over = true
  var page = Page.new()
  if @race.turn() is not :over(_) {
    page.paragraph(
      "You curl into a ball. So, a moment later, does a dot at the far end of the field."
    )
  }

  side_by_side.show(@race, edit page)
  page
}

fn Game.answer(edit self, line: Str, edit page: Page) {
  proved require not @is_choosing_excuse

  style = typing.parse_style(line) else {
    page.paragraph("The hare waits. Type 1, 2 or 3, or help.")
    return
  }

  exchange = @race.answer(style)
  screen.answered(edit page, @race, exchange)
}

fn Game.offer_excuses(edit self, edit page: Page) {
  if @race.bluff_refusal() is some(refusal) {
    screen.refusal(edit page, refusal)
  } else {
    @is_choosing_excuse = true
  }
}

fn Game.choose_excuse(edit self, line: Str, edit page: Page) {
  proved require @is_choosing_excuse

  if typing.parse_style(line) is some(style) {
    @is_choosing_excuse = false
    exchange = @race.bluff(style)
    screen.answered(edit page, @race, exchange)
  } else if line == "none" {
    @is_choosing_excuse = false
    page.paragraph("You think better of it.")
  } else {
    page.paragraph("You haven't said anything yet. Type 1, 2 or 3, or none, or help.")
  }
}

fn Game.send(edit self, line: Str, edit page: Page) {
  proved require not @is_choosing_excuse and @race.turn() is :burrow

  her_lap = @race.lap + 1
  facts = typing.parse_facts(line, @race.sendable()) else {
    page.paragraph(
      "Nothing was sent. Type numbers from the list, each just once, or none, or help."
    )
    return
  }

  reply = @race.send(facts) catch TooManyFacts(_) {
    page.paragraph("That won't fit, so nothing was sent. Choose no more than {@race.burrow.limit}.")
    return
  }

  screen.twins_lap(edit page, facts, reply, @race.shouts_on(her_lap))
  if @race.turn() is not :over(_) { screen.arrival(edit page, @race) }
}

fn Game.prompt(self, edit page: Page) {
  match @race.turn() {
    :question(_) if @is_choosing_excuse => screen.excuses(edit page, @race.latest_doubt())
    :question(question) => screen.question(edit page, @race, question)
    :burrow => screen.burrow(edit page, @race)
    :over(ending) => {
      screen.ending(edit page, ending, @race.hare.standing().size)
      page.paragraph("Press Enter to see both conversations side by side.")
    }
  }
}

// What a line can do to the race. The rest of this file is for the claims of `respond`.
spec type Move = answer(Style) | excuse(Style) | message(List<Answer>)

// The move that a line is read as, if any.
spec fn move_in(words: Str, game: Game) -> Move? {
  if words is "quit" | "story" | "help" | "?" | "bluff" { return none }
  match game.race.turn() {
    :question(_) if game.is_choosing_excuse => :excuse(try typing.parse_style(words))
    :question(_) => :answer(try typing.parse_style(words))
    :burrow => {
      facts = try typing.parse_facts(words, game.race.sendable())
      if facts.size <= game.race.burrow.limit { :message(facts) } else { none }
    }
    :over(_) => none
  }
}

// Whether the race has gone on by this move, and by nothing more than the twin's lap that it
// brings.
spec fn is_played(move: Move, before: Race, after: Race) -> Bool {
  match move {
    :answer(style) => before.turn() is :question(question)
      and has_one_more_answer(before, after, Answer { topic: question.topic(), style })
    :excuse(style) => before.hare.standing().last() is some(doubt)
      and has_one_more_answer(before, after, Answer { topic: :excuse(doubt.issue), style })
    :message(facts) => after.burrow.messages.get(before.burrow.messages.size) is some(message)
      and message.direction == :to_twin
      and message.facts == facts
      and before.exchanges.size <= after.exchanges.size
      and after.exchanges[before.exchanges.size..].all(
        exchange => exchange.said.end == :bottom and exchange.said.lap == before.lap + 1
      )
  }
}

spec fn has_one_more_answer(before: Race, after: Race, answer: Answer) -> Bool {
  after.exchanges.size == before.exchanges.size + 1
    and after.exchanges[before.exchanges.size].said.answer == answer
    and identical(after.burrow, before.burrow)
}
