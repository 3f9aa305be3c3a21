// One race, with no words of its own: whose turn it is, and who hears what.
import random
import ./burrow { Burrow, Limit, Message }
import ./hare { Doubt, End, Hare, Remembered }
import ./itinerary { Lap, Question }
import ./talk { Answer, Style, Topic }
import ./twin { Habit, Mood, Reason, Reply, Twin, follows_from }

// A question and its answer. Only the twin's answers have a reason.
pub data Exchange { question: Question, said: Remembered, reason: Reason?, doubt: Doubt? }

pub type Ending = hare_drops | found_out

pub type Turn = question(Question) | burrow | over(Ending)

pub type Race {
  pub readonly laps: List<Lap>,
  // The number of the lap that the hare has just run, from 1.
  pub readonly lap: Int = 1,
  // How many of that lap's questions have been answered.
  answered: Int = 0,
  pub readonly hare: Hare,
  pub readonly twin: Twin,
  pub readonly burrow: Burrow,
  pub readonly exchanges: List<Exchange> = [],
}
  // The twin knows only what she has heard herself or been sent, and she forgets none of it.
  claim every fact: Answer {
    @twin.knows.has(fact) == reached_twin(@exchanges, @burrow.messages).has(fact)
  }

  // One message goes through the burrow between each lap and the next.
  claim @lap == @burrow.messages.size + 1
  claim every exchange in @exchanges { 1 <= exchange.said.lap <= @lap }

  // Each of her answers follows from her habit and from what had reached her by then.
  claim every at, exchange in @exchanges {
    if exchange.said.end == :bottom {
      exchange.reason is some(reason)
        and follows_from(
          Reply { answer: exchange.said.answer, reason },
          reached_twin(@exchanges[..at], @burrow.messages[..exchange.said.lap - 1]),
          @twin.habit,
          exchange.question.topic,
          exchange.question.mood,
        )
    }
  }

  // The hare remembers just what was said, so whatever he quotes is in the record.
  claim @hare.heard == @exchanges.map(exchange => exchange.said)

  // The record has each of his doubts and no others, each beside the answer that raised it.
  claim @hare.doubts == @exchanges.filter_map(exchange => exchange.doubt)
  claim every exchange in @exchanges {
    if exchange.doubt is some(doubt) { doubt.later == exchange.said }
  }

  // Each answer is to a question that was dealt for its lap.
  claim every exchange in @exchanges {
    exchange.said.answer.topic == exchange.question.topic
      and exchange.said.lap <= @laps.size
      and @laps[exchange.said.lap - 1].questions.has(exchange.question)
  }

  // Nothing that was said or sent is ever changed or lost.
  claim every method {
    (old @exchanges).is_prefix_of(@exchanges)
      and (old @burrow.messages).is_prefix_of(@burrow.messages)
  }

  // The questions, her habit and the limit stay as they were when the race began.
  claim every method {
    @laps == old @laps and @twin.habit == old @twin.habit and @burrow.limit == old @burrow.limit
  }

spec fn reached_twin(exchanges: [Exchange], messages: [Message]) -> [Answer] {
  exchanges.flat_map(exchange => heard_by_twin(exchange))
    + messages.flat_map(message => sent_to_twin(message))
}

// She hears her own answer, and the one that he quotes against it.
spec fn heard_by_twin(exchange: Exchange) -> [Answer] {
  if exchange.said.end != :bottom { return [] }
  if exchange.doubt is some(doubt) {
    [exchange.said.answer, doubt.earlier.answer]
  } else {
    [exchange.said.answer]
  }
}

spec fn sent_to_twin(message: Message) -> [Answer] {
  if message.direction == :to_twin { message.facts } else { [] }
}

pub fn Race.new(seed: Int, limit: Limit) -> Race {
  claim result.burrow.limit == limit
  claim result.exchanges.is_empty() and result.burrow.messages.is_empty()

  var rng = random.new(seed)
  habit = Habit.all[rng.below(Habit.all.size)]
  Race {
    laps: itinerary.deal(edit rng),
    hare: Hare.new(),
    twin: Twin.new(habit),
    burrow: Burrow.new(limit),
  }
}

pub fn Race.turn(self) -> Turn {
  if @hare.is_sure() { return :over(:found_out) }
  if @laps[@lap - 1].questions.get(@answered) is some(question) { return :question(question) }
  if @lap == @laps.size { :over(:hare_drops) } else { :burrow }
}

// Gives the player's answer to the question that's waiting.
pub fn Race.answer(edit self, style: Style) -> Exchange {
  claim @exchanges == old @exchanges + [result]
  claim old @turn() == :question(result.question)
  claim result.said.end == :top and result.said.answer.style == style
  claim result.said.lap == @lap and result.reason is none
  claim identical(@twin, old @twin) and identical(@burrow, old @burrow)

  :question(question) = @turn() else panic("no question is waiting")
  said = Remembered { lap: @lap, end: :top, answer: Answer { topic: question.topic, style } }
  exchange = Exchange { question, said, reason: none, doubt: @hare.listen(said) }
  @exchanges.push(exchange)
  @answered += 1
  exchange
}

// Sends facts to the twin, and plays her whole lap. Returns the facts that she sends back, which
// are her inventions, latest first.
pub fn Race.send(edit self, facts: [Answer]) -> List<Answer> {
  require @turn() is :burrow

  claim fails == (facts.size > @burrow.limit)
  claim if fails { identical(self, old self) }
  claim if succeeds { facts.size + result.size <= @burrow.limit }
  claim @burrow.limit == old @burrow.limit

  // Just these facts go to her, and just the result comes back, unless the race ends at her end.
  spec sent = old @burrow.messages + [Message { direction: :to_twin, facts }]
  claim if succeeds {
    if @hare.is_sure() {
      @burrow.messages == sent and result.is_empty()
    } else {
      @burrow.messages == sent + [Message { direction: :from_twin, facts: result }]
    }
  }

  // All that's said meanwhile is put down to her, on the next lap.
  claim every exchange in @exchanges[(old @exchanges).size..] {
    exchange.said.end == :bottom and exchange.said.lap == old @lap + 1
  }

  // She sends back only what she really invented on that lap.
  claim if succeeds {
    every fact in result {
      @exchanges.any(
        exchange => exchange.said == Remembered { lap: old @lap + 1, end: :bottom, answer: fact }
          and not exchange.question.is_check
      )
    }
  }

  @run_to_twin(facts)
  while @turn() is :question(question) { @let_twin_answer(question) }
  if @hare.is_sure() { [] } else { @run_to_player() }
}

fn Race.run_to_twin(edit self, facts: [Answer]) {
  @burrow.send(facts)
  for fact in facts { @twin.learn(fact) }
  @lap += 1
  @answered = 0
}

fn Race.run_to_player(edit self) -> List<Answer> {
  reply = @burrow.reply(@inventions(@lap).reversed())
  @lap += 1
  @answered = 0
  reply
}

fn Race.let_twin_answer(edit self, question: Question) {
  proved require @lap <= @laps.size and @laps[@lap - 1].questions.has(question)

  reply = @twin.reply(question.topic, question.mood)
  spec known = reached_twin(@exchanges, @burrow.messages)
  proof twin.same_facts_same_reply(reply, @twin, known, question.topic, question.mood)

  said = Remembered { lap: @lap, end: :bottom, answer: reply.answer }
  doubt = @hare.listen(said)
  @exchanges.push(Exchange { question, said, reason: reply.reason, doubt })
  @answered += 1

  @twin.learn(reply.answer)
  if doubt is some(raised) { @twin.learn(raised.earlier.answer) }
}

fn Race.exchanges_on(self, lap: Int) -> List<Exchange> {
  @exchanges.filter(exchange => exchange.said.lap == lap)
}

// The answers to the questions that were new on a lap.
pub fn Race.inventions(self, lap: Int) -> List<Answer> {
  @exchanges_on(lap)
    .filter(exchange => not exchange.question.is_check)
    .map(exchange => exchange.said.answer)
}

// The hare asks about a topic at most once at each end.
pub fn Race.exchange_about(self, topic: Topic, end: End) -> Exchange? {
  @exchanges.first_where(exchange => exchange.question.topic == topic and exchange.said.end == end)
}

// The mood in which the hare leaves the player after a lap, and so reaches the twin.
pub fn Race.parting_mood(self, lap: Int) -> Mood { @laps[lap].questions[0].mood }
