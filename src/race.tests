import ./burrow { TooManyFacts }
import ./playthrough { sample, sample_count }

fn harmless_style(topic: Topic) -> Style {
  Style.all.first_where(style => Answer { topic, style }.stance() is none)
    else panic("every topic has an answer that lets nothing slip")
}

fn at_first_burrow(seed: Int, limit: Limit) -> Race {
  var race = Race.new(seed, limit)
  while race.turn() is :question(question) { _ = race.answer(harmless_style(question.topic)) }
  race
}

// Plays a whole race with a burrow that's wide enough for every invention, both ways.
fn played_openly(seed: Int) -> Race {
  var race = Race.new(seed, 5), received = List<Answer>()
  loop {
    match race.turn() {
      :question(question) => {
        hers = received.first_where(fact => fact.topic == question.topic)
        _ = race.answer(hers?.style else harmless_style(question.topic))
      }
      :burrow => received = race.send(race.inventions(race.lap))
      :over(_) => return race
    }
  }
}

// Plays a whole race. Each number chooses an answer or the facts to send, and they're used in a
// ring.
fn played(seed: Int, limit: Limit, choices: [u8]) -> Race {
  var race = Race.new(seed, limit), turns = 0
  while race.turn() is not :over(_) {
    choice = if choices.is_empty() { 0 } else { Int(choices[turns % choices.size]) }
    turns += 1
    if race.turn() is :burrow {
      _ = race.send(race.inventions(race.lap).last_items(min(choice % 4, limit)))
    } else {
      _ = race.answer(Style.all[choice % 3])
    }
  }

  race
}

test "the twin repeats all that she's sent" (seed: Int) {
  var race = at_first_burrow(seed, 3)
  sent = race.inventions(1)
  expect race.send(sent).is_empty()

  checks = race.exchanges_on(2).filter(exchange => exchange.question.is_check)
  expect checks.size == 2 and checks.all(exchange => sent.has(exchange.said.answer))
  expect race.hare.doubts.is_empty() and race.lap == 3
}

test "what the player says and doesn't send has no effect on her first answer" (
  seed: Int,
  a: Style,
  b: Style,
) {
  expect first_unaided_answer(seed, a) == first_unaided_answer(seed, b)
}

// The twin's first answer, after a lap in one style and an empty message. Later answers may differ,
// since she hears what the hare quotes.
fn first_unaided_answer(seed: Int, style: Style) -> Answer {
  var race = Race.new(seed, 2)
  while race.turn() is :question(_) { _ = race.answer(style) }
  _ = race.send([])
  race.exchanges_on(2)[0].said.answer
}

test "she replies with her latest inventions, in the room that's left" (seed: Int) {
  var race = at_first_burrow(seed, 2)
  reply = race.send(race.inventions(1)[..1])
  expect reply == race.inventions(2)[1..]
}

test "a message that's too long leaves the hare where he is" (seed: Int) {
  var race = at_first_burrow(seed, 2)
  expect race.send(race.inventions(1)) fails TooManyFacts {}
  expect race.turn() is :burrow and race.twin.knows.is_empty()
}

test "twins who share everything are never doubted" (seed: Int) {
  race = played_openly(seed)
  expect race.turn() == :over(:hare_drops) and race.hare.doubts.is_empty()
}

test "a race ends at the third doubt, or else after nine laps" (seed: Int, choices: List<u8>) {
  race = if each(true, false) { played(seed, 2, choices) } else { played_openly(seed) }
  expect race.hare.doubts == race.exchanges.filter_map(exchange => exchange.doubt)
  if race.turn() == :over(:found_out) {
    expect race.hare.doubts.size == 3 and race.exchanges.last()?.doubt is not none
  } else {
    expect race.hare.doubts.size < 3 and race.lap == 9
    expect race.exchanges.size == race.laps.sum(lap => lap.questions.size)
  }
}

test "each of her answers follows from what she had heard or been sent by then" (
  seed: Int,
  choices: List<u8>,
) {
  replay_from_her_side(played(seed, 2, choices))
}

test "her answers follow from what reached her on the late laps too" {
  replay_from_her_side(sample(each(0..sample_count)).race)
}

// Expects the same answers from a twin who is given only what reached this one.
fn replay_from_her_side(race: Race) {
  var alone = Twin.new(race.twin.habit)
  for round, message in race.burrow.messages.filter(message => message.direction == :to_twin) {
    for fact in message.facts { alone.learn(fact) }
    for exchange in race.exchanges_on(2 * round + 2) {
      expect exchange.said.answer
        == alone.reply(exchange.question.topic, exchange.question.mood).answer
      alone.learn(exchange.said.answer)
      if exchange.doubt is some(doubt) { alone.learn(doubt.earlier.answer) }
    }
  }

  expect alone.knows == race.twin.knows
}
