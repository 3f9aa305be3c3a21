// One race, with no words of its own: whose turn it is, and who hears what. The moves are
// `answer`, `bluff` and `send`. After them come the steps that they take, then what can be asked of
// a race, and last the terms of its claims.
part race_lemmas

import random
import ./burrow { Burrow, Limit, Message }
import ./hare { Doubt, End, Hare, Remembered, Retraction }
import ./itinerary { Lap, Question }
import ./talk { Answer, Style, Topic }
import ./twin { Habit, Mood, Reason, Reply, Twin, follows_from }

// A question and its answer. Only the twin's answers have a reason, or can bring a retraction.
pub data Exchange {
  question: Question,
  said: Remembered,
  reason: Reason?,
  doubt: Doubt?,
  retraction: Retraction? = none,
}

// What the hare says loudly enough to be heard at the other end.
pub type Shout = doubt(Doubt) | retraction(Retraction)

pub type Ending = hare_drops | found_out

pub type Turn = question(Question) | burrow | over(Ending)

// Why the player can't bluff.
pub type Refusal = bluff_failed | last_lap | no_question | already_bluffed | no_doubt

pub type Race {
  pub readonly laps: List<Lap>,
  // The number of the lap that the hare has just run, from 1.
  pub readonly lap: Int = 1,
  // How many of that lap's questions have been answered.
  answered: Int = 0,
  pub readonly hare: Hare,
  pub readonly twin: Twin,
  pub readonly burrow: Burrow,
  pub readonly exchanges: List<Exchange> = [],
}
  // The twin knows only what she has heard herself or been sent, and she forgets none of it.
  claim every fact: Answer {
    @twin.knows.has(fact) == reached_twin(@exchanges, @burrow.messages).has(fact)
  }

  // One message goes through the burrow between each lap and the next.
  claim @lap == @burrow.messages.size + 1
  claim every exchange in @exchanges { 1 <= exchange.said.lap <= @lap }

  // The twin says nothing on the first lap.
  claim every exchange in @exchanges { exchange.said.end == :top or exchange.said.lap > 1 }

  // Each of her answers follows from her habit and from what had reached her by then.
  claim every at, exchange in @exchanges {
    if exchange.said.end == :bottom {
      exchange.reason is some(reason)
        and follows_from(
          Reply { answer: exchange.said.answer, reason },
          reached_twin(@exchanges[..at], @burrow.messages[..exchange.said.lap - 1]),
          @twin.habit,
          exchange.question.topic(),
          exchange.question.mood,
        )
    }
  }

  // The hare remembers just what was said, so whatever he quotes is in the record.
  claim @hare.heard == @exchanges.map(exchange => exchange.said)

  // The record has each of his doubts and no others, each beside the answer that raised it.
  claim @hare.doubts == @exchanges.filter_map(exchange => exchange.doubt)
  claim every exchange in @exchanges {
    if exchange.doubt is some(doubt) { doubt.later == exchange.said }
  }

  // Each answer is to a question that was dealt for its lap, or is an excuse for one of his doubts.
  claim every exchange in @exchanges {
    exchange.said.answer.topic == exchange.question.topic()
      and exchange.said.lap <= @laps.size
      and may_ask(exchange.question, @laps[exchange.said.lap - 1], @hare.doubts)
  }

  claim every lap in @laps { lap.questions.all(question => question.about is :chat(_)) }

  // She's asked for each excuse at most once.
  claim every at, exchange in @exchanges {
    if exchange.said.end == :bottom and exchange.question.about is :doubt(_) {
      not twin_was_asked(@exchanges[..at], exchange.question.topic())
    }
  }

  // Nothing that was said or sent is ever changed or lost.
  claim every method {
    (old @exchanges).is_prefix_of(@exchanges)
      and (old @burrow.messages).is_prefix_of(@burrow.messages)
  }

  // The questions, her habit and the limit stay as they were when the race began.
  claim every method {
    @laps == old @laps and @twin.habit == old @twin.habit and @burrow.limit == old @burrow.limit
  }

pub fn Race.new(seed: Int, limit: Limit) -> Race {
  claim result.burrow.limit == limit
  claim result.exchanges.is_empty() and result.burrow.messages.is_empty()

  var rng = random.new(seed)
  habit = Habit.all[rng.below(Habit.all.size)]
  Race {
    laps: itinerary.deal(edit rng),
    hare: Hare.new(),
    twin: Twin.new(habit),
    burrow: Burrow.new(limit),
  }
}

pub fn Race.turn(self) -> Turn {
  if @hare.is_sure() { return :over(:found_out) }
  if @laps[@lap - 1].questions.get(@answered) is some(question) { return :question(question) }
  if @lap == @laps.size { :over(:hare_drops) } else { :burrow }
}

// Gives the player's answer to the question that's waiting.
pub fn Race.answer(edit self, style: Style) -> Exchange {
  claim @exchanges == old @exchanges + [result]
  claim old @turn() == :question(result.question)
  claim result.said.end == :top and result.said.answer.style == style
  claim result.said.lap == @lap and result.reason is none
  claim identical(@twin, old @twin) and identical(@burrow, old @burrow)

  :question(question) = @turn() else panic("no question is waiting")
  @answered += 1
  @let_player_answer(question, style)
}

// Gives the player's excuse for the latest doubt. The question that was waiting still is.
pub fn Race.bluff(edit self, style: Style) -> Exchange {
  proved require @bluff_refusal() is none

  claim @exchanges == old @exchanges + [result]
  claim old @hare.standing().last() is some(doubt)
    and result.question == Question { about: :doubt(doubt), mood: old @parting_mood(@lap) }
  claim result.said.end == :top and result.said.answer.style == style
  claim result.said.lap == @lap and result.reason is none
  claim identical(@twin, old @twin) and identical(@burrow, old @burrow)

  question = Question { about: :doubt(@latest_doubt()), mood: @parting_mood(@lap) }
  @let_player_answer(question, style)
}

// Sends facts to the twin, and waits while he visits her. Returns the facts that she sends back,
// which are her inventions, latest first.
pub fn Race.send(edit self, facts: [Answer]) -> List<Answer> {
  proved require @turn() is :burrow

  claim fails == (facts.size > @burrow.limit)
  claim if fails { identical(self, old self) }
  claim if succeeds { facts.size + result.size <= @burrow.limit }

  // Just these facts go to her, and just the result comes back, unless the race ends at her end.
  spec sent = old @burrow.messages + [Message { direction: :to_twin, facts }]
  claim if succeeds {
    if @hare.is_sure() {
      @burrow.messages == sent and result.is_empty()
    } else {
      @burrow.messages == sent + [Message { direction: :from_twin, facts: result }]
    }
  }

  // All that's said meanwhile is put down to her, on the next lap.
  claim every exchange in @exchanges[(old @exchanges).size..] {
    exchange.said.end == :bottom and exchange.said.lap == old @lap + 1
  }

  // She sends back only what she really invented on that lap.
  claim if succeeds {
    every fact in result {
      @exchanges.any(
        exchange => exchange.said == Remembered { lap: old @lap + 1, end: :bottom, answer: fact }
          and not exchange.question.is_check
      ) and not fact.is_excuse()
    }
  }

  @run_to_twin(facts)
  @play_twins_lap()
  if @hare.is_sure() { [] } else { @run_to_player() }
}

fn Race.let_player_answer(edit self, question: Question, style: Style) -> Exchange {
  proved require @lap <= @laps.size and may_ask(question, @laps[@lap - 1], @hare.doubts)

  said = Remembered { lap: @lap, end: :top, answer: Answer { topic: question.topic(), style } }
  exchange = Exchange { question, said, reason: none, doubt: @hare.listen(said) }
  @exchanges.push(exchange)
  exchange
}

fn Race.run_to_twin(edit self, facts: [Answer]) {
  @burrow.send(facts)
  for fact in facts { @twin.learn(fact) }
  @lap += 1
  @answered = 0
}

// He checks the player's inventions, then any excuse, and then asks his new questions. He stops as
// soon as he's sure, even if the excuse would have saved the race.
fn Race.play_twins_lap(edit self) {
  proved require @lap > 1

  // `send` says this too, but its proof needs it here.
  claim @lap == old @lap and identical(@burrow, old @burrow)
  claim every exchange in @exchanges[(old @exchanges).size..] {
    exchange.said.end == :bottom and exchange.said.lap == @lap
  }

  while @turn() is :question(question) and question.is_check {
    @answered += 1
    @let_twin_answer(question)
  }

  if not @hare.is_sure() and @excuse_to_check() is some(check) { @let_twin_answer(check) }
  while @turn() is :question(question) {
    @answered += 1
    @let_twin_answer(question)
  }
}

// The question that checks the player's excuse of a lap ago, unless she has already been asked it.
fn Race.excuse_to_check(self) -> Question? {
  claim if result is some(question) {
    question.about is :doubt(doubt)
      and can_be_excused(doubt, @hare.doubts)
      and not twin_was_asked(@exchanges, question.topic())
  }

  mine = try @excuse_on(@lap - 1)
  if @exchange_about(mine.question.topic(), :bottom) is not none { return none }
  Question { ..mine.question, is_check: true }
}

fn Race.let_twin_answer(edit self, question: Question) {
  proved require 1 < @lap <= @laps.size and may_ask(question, @laps[@lap - 1], @hare.doubts)
  proved require question.about is :chat(_) or not twin_was_asked(@exchanges, question.topic())

  claim @lap == old @lap and identical(@burrow, old @burrow)
  claim @exchanges.size == (old @exchanges).size + 1
  claim @exchanges.last() is some(added) and added.said.lap == @lap and added.said.end == :bottom

  // The count that he gives is of the doubts that then stand.
  claim if @exchanges.last()?.retraction is some(retraction) {
    retraction.doubts_left == @hare.standing().size and @hare.explained.has(retraction.issue)
  }

  reply = @twin.reply(question.topic(), question.mood)
  spec known = reached_twin(@exchanges, @burrow.messages)
  proof twin.same_facts_same_reply(reply, @twin, known, question.topic(), question.mood)

  said = Remembered { lap: @lap, end: :bottom, answer: reply.answer }
  doubt = @hare.listen(said)
  retraction = if question.about is :doubt(quoted) { @hare.relent(quoted.issue) } else { none }
  exchange = Exchange { question, said, reason: reply.reason, doubt, retraction }
  @exchanges.push(exchange)

  // What he quoted in asking can't have swayed her, since an excuse takes no side.
  if question.about is :doubt(quoted) {
    @twin.learn(quoted.earlier.answer)
    @twin.learn(quoted.later.answer)
  }

  @twin.learn(reply.answer)
  if doubt is some(raised) { @twin.learn(raised.earlier.answer) }
  prove @twin.knows == old @twin.knows + heard_by_twin(exchange)
  proof one_more_exchange(old @exchanges, exchange, @burrow.messages)
}

fn Race.run_to_player(edit self) -> List<Answer> {
  reply = @burrow.reply(@inventions(@lap).reversed())
  @lap += 1
  @answered = 0
  reply
}

// The reasons that will last longest come first.
pub fn Race.bluff_refusal(self) -> Refusal? {
  if @hare.doubts.any(doubt => doubt.is_over_excuses()) { return :bluff_failed }
  if @lap == @laps.size { return :last_lap }
  if @turn() is not :question(_) { return :no_question }
  if @excuse_on(@lap) is not none { return :already_bluffed }
  if @hare.standing().is_empty() { :no_doubt } else { none }
}

// The doubt that a bluff would take on.
pub fn Race.latest_doubt(self) -> Doubt { @hare.standing().last() else panic("no doubt stands") }

fn Race.exchanges_on(self, lap: Int) -> List<Exchange> {
  @exchanges.filter(exchange => exchange.said.lap == lap)
}

pub fn Race.shouts_on(self, lap: Int) -> List<Shout> {
  var shouts = List<Shout>()
  for exchange in @exchanges_on(lap) {
    if exchange.doubt is some(doubt) { shouts.push(:doubt(doubt)) }
    if exchange.retraction is some(retraction) { shouts.push(:retraction(retraction)) }
  }

  shouts
}

// The answers to the questions that were new on a lap.
pub fn Race.inventions(self, lap: Int) -> List<Answer> {
  @exchanges_on(lap)
    .filter(exchange => exchange.question.about is :chat(_) and not exchange.question.is_check)
    .map(exchange => exchange.said.answer)
}

pub fn Race.excuse_on(self, lap: Int) -> Exchange? {
  @exchanges.first_where(
    exchange => exchange.said.lap == lap and exchange.question.about is :doubt(_)
  )
}

// What the player may send: this lap's inventions, and then its excuse.
pub fn Race.sendable(self) -> List<Answer> {
  var facts = @inventions(@lap)
  if @excuse_on(@lap) is some(excuse) { facts.push(excuse.said.answer) }
  facts
}

// The hare asks about a topic at most once at each end.
pub fn Race.exchange_about(self, topic: Topic, end: End) -> Exchange? {
  @exchanges.first_where(
    exchange => exchange.question.topic() == topic and exchange.said.end == end
  )
}

// The mood in which the hare leaves the player after a lap, and so reaches the twin.
pub fn Race.parting_mood(self, lap: Int) -> Mood { @laps[lap].questions[0].mood }

// He asks the small talk that was dealt for the lap, or about a doubt of his that isn't over
// excuses.
spec fn may_ask(question: Question, lap: Lap, doubts: [Doubt]) -> Bool {
  match question.about {
    :chat(_) => lap.questions.has(question)
    :doubt(doubt) => can_be_excused(doubt, doubts)
  }
}

spec fn can_be_excused(doubt: Doubt, doubts: [Doubt]) -> Bool {
  doubts.has(doubt) and not doubt.earlier.answer.is_excuse() and not doubt.later.answer.is_excuse()
}

spec fn twin_was_asked(exchanges: [Exchange], topic: Topic) -> Bool {
  exchanges.any(exchange => exchange.question.topic() == topic and exchange.said.end == :bottom)
}

spec fn reached_twin(exchanges: [Exchange], messages: [Message]) -> [Answer] {
  exchanges.flat_map(exchange => heard_by_twin(exchange))
    + messages.flat_map(message => sent_to_twin(message))
}

// She hears both answers of a doubt that she's asked to explain, her own answer, and the one that
// he quotes against it.
spec fn heard_by_twin(exchange: Exchange) -> [Answer] {
  if exchange.said.end != :bottom { return [] }
  to_explain: [Answer] = if exchange.question.about is :doubt(doubt) {
    [doubt.earlier.answer, doubt.later.answer]
  } else {
    []
  }

  against: [Answer] = if exchange.doubt is some(doubt) { [doubt.earlier.answer] } else { [] }
  to_explain + [exchange.said.answer] + against
}

spec fn sent_to_twin(message: Message) -> [Answer] {
  if message.direction == :to_twin { message.facts } else { [] }
}
