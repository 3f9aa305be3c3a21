import codec
import sha256
import ./burrow { TooManyFacts }
import ./playthrough { first_bluffer, issue_of, sample, sample_count, standing_after }
import ./scripted { game_after, marriage_doubt }
import ./talk { Issue, conflict }

fn harmless_style(topic: Topic) -> Style {
  Style.all.first_where(style => Answer { topic, style }.stance() is none)
    else panic("every topic has an answer that lets nothing slip")
}

fn at_first_burrow(seed: Int, limit: Limit) -> Race {
  var race = Race.new(seed, limit)
  while race.turn() is :question(question) { _ = race.answer(harmless_style(question.topic())) }
  race
}

// Plays a whole race with a burrow that's wide enough for every invention, both ways.
fn played_openly(seed: Int) -> Race {
  var race = Race.new(seed, 5), received = List<Answer>()
  loop {
    match race.turn() {
      :question(question) => {
        hers = received.first_where(fact => fact.topic == question.topic())
        _ = race.answer(hers?.style else harmless_style(question.topic()))
      }
      :burrow => received = race.send(race.inventions(race.lap))
      :over(_) => return race
    }
  }
}

// Plays a whole race. Each number chooses an answer or the facts to send, and they're used in a
// ring.
fn played(seed: Int, limit: Limit, choices: [u8]) -> Race {
  var race = Race.new(seed, limit), turns = 0
  while race.turn() is not :over(_) {
    choice = if choices.is_empty() { 0 } else { Int(choices[turns % choices.size]) }
    turns += 1
    if race.turn() is :burrow {
      _ = race.send(race.inventions(race.lap).last_items(min(choice % 4, limit)))
    } else {
      _ = race.answer(Style.all[choice % 3])
    }
  }

  race
}

test "the twin repeats all that she's sent" (seed: Int) {
  var race = at_first_burrow(seed, 3)
  sent = race.inventions(1)
  expect race.send(sent).is_empty()

  checks = race.exchanges_on(2).filter(exchange => exchange.question.is_check)
  expect checks.size == 2 and checks.all(exchange => sent.has(exchange.said.answer))
  expect race.hare.doubts.is_empty() and race.lap == 3
}

test "what the player says and doesn't send has no effect on her first answer" (
  seed: Int,
  a: Style,
  b: Style,
) {
  expect first_unaided_answer(seed, a) == first_unaided_answer(seed, b)
}

// The twin's first answer, after a lap in one style and an empty message. Later answers may differ,
// since she hears what the hare quotes.
fn first_unaided_answer(seed: Int, style: Style) -> Answer {
  var race = Race.new(seed, 2)
  while race.turn() is :question(_) { _ = race.answer(style) }
  _ = race.send([])
  race.exchanges_on(2)[0].said.answer
}

test "she replies with her latest inventions, in the room that's left" (seed: Int) {
  var race = at_first_burrow(seed, 2)
  reply = race.send(race.inventions(1)[..1])
  expect reply == race.inventions(2)[1..]
}

test "a message that's too long leaves the hare where he is" (seed: Int) {
  var race = at_first_burrow(seed, 2)
  expect race.send(race.inventions(1)) fails TooManyFacts {}
  expect race.turn() is :burrow and race.twin.knows.is_empty()
}

test "twins who share everything are never doubted" (seed: Int) {
  race = played_openly(seed)
  expect race.turn() == :over(:hare_drops) and race.hare.doubts.is_empty()
}

test "the laps go from end to end, starting and finishing with the player" (seed: Int) {
  race = played_openly(seed)
  for lap in 1..=9 {
    end: End = if lap % 2 == 1 { :top } else { :bottom }
    expect race.exchanges_on(lap).map(exchange => (exchange.said.end, exchange.question))
      == race.laps[lap - 1].questions.map(question => (end, question))
  }
}

test "a race ends at the third doubt, or else after nine laps" (seed: Int, choices: List<u8>) {
  race = if each(true, false) { played(seed, 2, choices) } else { played_openly(seed) }
  expect race.hare.doubts == race.exchanges.filter_map(exchange => exchange.doubt)
  if race.turn() == :over(:found_out) {
    expect race.hare.doubts.size == 3 and race.exchanges.last()?.doubt is not none
  } else {
    expect race.hare.doubts.size < 3 and race.lap == 9
    expect race.exchanges.size == race.laps.sum(lap => lap.questions.size)
  }
}

test "each of her answers follows from what she had heard or been sent by then" (
  seed: Int,
  choices: List<u8>,
) {
  replay_from_her_side(played(seed, 2, choices))
}

test "her answers follow from what reached her on the late laps too" {
  replay_from_her_side(sample(each(0..sample_count)).race)
}

// Expects the same answers from a twin who is given only what reached this one.
fn replay_from_her_side(race: Race) {
  var alone = Twin.new(race.twin.habit)
  for round, message in race.burrow.messages.filter(message => message.direction == :to_twin) {
    for fact in message.facts { alone.learn(fact) }
    for exchange in race.exchanges_on(2 * round + 2) {
      if exchange.question.about is :doubt(doubt) {
        alone.learn(doubt.earlier.answer)
        alone.learn(doubt.later.answer)
      }

      expect exchange.said.answer
        == alone.reply(exchange.question.topic(), exchange.question.mood).answer
      alone.learn(exchange.said.answer)
      if exchange.doubt is some(doubt) { alone.learn(doubt.earlier.answer) }
    }
  }

  expect alone.knows == race.twin.knows
}

// The burrow of lap 3, after a bluff about marriage at that lap's first question.
fn after_bluffing(excuse: Style) -> Race {
  game_after(7, "{marriage_doubt}, bluff, {excuse.name}, 1, 2, 1, 1, 1").race
}

test "a bluff leaves the question waiting and the doubt standing, and can't be repeated" {
  var race = game_after(7, marriage_doubt).race
  waiting = race.turn()
  expect race.bluff_refusal() is none
  expect race.bluff(:cosy).said.answer
    == Answer { topic: :excuse(:matter(:marriage)), style: :cosy }
  expect race.turn() == waiting and race.hare.standing().size == 1
  expect race.bluff_refusal() == :already_bluffed
}

test "he checks the excuse between the inventions and his new questions, in his parting mood" {
  var race = after_bluffing(:cosy)
  _ = race.send([])
  asked = race.exchanges_on(4).map(exchange => exchange.question)
  expect asked.map(question => question.topic()) == [
    :chat(:breakfast),
    :chat(:first_word),
    :excuse(:matter(:marriage)),
    :chat(:motto),
    :chat(:legs),
  ]
  expect asked[2].mood == :cross and asked[2].about == :doubt(race.hare.doubts[0])
  replay_from_her_side(race)
}

test "she gives the excuse that she was sent or else her habit's, and he drops the doubt if it's mine" {
  (mine, is_sent) = (each(Style.all), each(true, false))
  var race = after_bluffing(mine)
  reply = race.send(if is_sent { race.sendable()[3..] } else { [] })
  hers = race.excuse_on(4) else panic("he asked her")
  expect hers.said.answer.style == if is_sent { mine } else { :grand }
  expect reply == race.inventions(4).reversed()[..if is_sent { 1 } else { 2 }]

  if is_sent or mine == :grand {
    expect hers.retraction == Retraction { issue: :matter(:marriage), doubts_left: 0 }
    expect hers.doubt is none and race.bluff_refusal() == :no_doubt
  } else {
    expect hers.retraction is none and hers.doubt?.earlier == race.excuse_on(3)?.said
    expect race.hare.standing().size == 2 and race.bluff_refusal() == :bluff_failed
  }
}

test "an excuse isn't sent back, however much room there is" {
  var race = Race.new(219, 9)
  for style in [Style.grand, Style.cosy] { _ = race.answer(style) }
  _ = race.bluff(:grand)
  _ = race.answer(:grand)
  expect race.send(race.inventions(1)).map(fact => fact.is_excuse()) == [false, false]
  expect race.excuse_on(2) is not none
}

test "he raises and drops just the doubts that the rules call for, and three standing end the race" {
  race = sample(each(0..sample_count)).race
  var explained = List<Issue>()
  for at, exchange in race.exchanges {
    expect standing_after(race.exchanges[..at]).size < 3
    (answer, heard) = (exchange.said.answer, race.hare.heard[..at])
    is_repeat = heard.any(past => past.answer == answer)
    against = heard.last_where(
      past => conflict(past.answer, answer)
        and (past.answer.topic == answer.topic or not explained.has(issue_of(past.answer, answer)))
    )
    expect exchange.doubt?.earlier == if is_repeat { none } else { against }

    if is_repeat and answer.topic is :excuse(issue) {
      explained.push(issue)
      doubts_left = standing_after(race.exchanges[..=at]).size
      expect exchange.retraction == Retraction { issue, doubts_left }
    } else {
      expect exchange.retraction is none
    }
  }

  expect race.hare.standing() == standing_after(race.exchanges)
  expect (race.turn() == :over(:found_out)) == (race.hare.standing().size == 3)
}

test "her excuse is her habit's whichever one the player gave, unless they sent it" {
  steps = sample(each(first_bluffer..sample_count)).steps
  for step in steps.filter(step => step.offer is not none) {
    var hers = List<Answer?>()
    for mine in Style.all {
      var race = copy step.before
      _ = race.bluff(mine)
      while race.turn() is :question(question) {
        _ = race.answer(
          race.exchange_about(question.topic(), :bottom)?.said.answer.style
            else harmless_style(question.topic())
        )
      }

      if race.hare.is_sure() { break }
      (lap, usual) = (race.lap, race.twin.habit.style_for(race.parting_mood(race.lap)))
      _ = race.send(race.inventions(lap).first_items(race.burrow.limit))
      excuse = race.excuse_on(lap + 1)?.said.answer
      expect excuse is none or excuse?.style == usual
      hers.push(excuse)
    }

    expect hers.all(excuse => excuse == hers[0])
  }
}

fn in_brief(said: Remembered) -> Text {
  :chat(chat) = said.answer.topic else panic("nobody bluffed")
  "{said.lap} {chat.name} {said.answer.style.name}"
}

// The digest was taken from the last version of the game that had no bluffing.
test "a race with no bluff has the questions, answers, doubts and ending that it always had" {
  var history: Text = ""
  for seed in 0..first_bluffer {
    race = sample(seed).race
    for exchange in race.exchanges {
      quoted = exchange.doubt.map(doubt => in_brief(doubt.earlier)) else "no doubt"
      history += "{exchange.question.mood.name}, {in_brief(exchange.said)}, {quoted}\n"
    }

    history += if race.turn() == :over(:hare_drops) { "won\n" } else { "lost\n" }
  }

  expect codec.hex(sha256.sha256(history))
    == "884a8518d0262a273026cd5694db5464f8d5064504ef2c01a2463bf62a945638"
}

// The races in which he asks one of the twin's next two new questions in another mood. This is
// for story.tests, which can't change a race's laps.
pub fn with_other_moods(race: Race) -> List<Race> {
  var others = List<Race>()
  for at, question in race.laps[race.lap].questions {
    if question.is_check { continue }
    for mood in Mood.all.filter(mood => mood != question.mood) {
      var other = copy race
      other.laps[race.lap].questions[at].mood = mood
      others.push(other)
    }
  }

  others
}
