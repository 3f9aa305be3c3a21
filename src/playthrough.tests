// Sample games for other tests to look through. A player who guesses is found out long before the
// late laps, so this one peeks at the race, and only slips now and then.
import random { Rng }
import ./burrow { Limit }
import ./game { Game }
import ./hare { Doubt }
import ./itinerary { Question }
import ./race { Exchange, Race }
import ./page { Page }
import ./talk { Answer, Issue, Matter, SmallTalk, Stance, Style, Topic, conflict }
import ./twin { Reason }

pub const sample_count = 160

// The player bluffs now and then from this sample on, and never before it.
pub const first_bluffer = 80

// One line that was typed: the facts that it sent, the page that it brought, and the game after it.
// If the line is an excuse, the player typed "bluff" just before it, and that brought the offer.
pub data Step {
  before: Race,
  offer: Page?,
  typed: Text,
  sent: List<Answer>,
  page: Page,
  game: Game,
}

pub data Playthrough { limit: Limit, opening: Page, steps: List<Step>, race: Race }

// The lines as one, so that a test needn't know where they wrap.
pub fn flowing(lines: [Text]) -> Text { lines.join(" ").words().list().join(" ") }

pub fn chat_topics() -> List<Topic> { SmallTalk.all.map(chat => Topic.chat(chat)) }

pub fn all_issues() -> List<Issue> {
  SmallTalk.all.map(chat => Issue.question(chat)) + Matter.all.map(matter => Issue.matter(matter))
}

// Every answer that there is, with the excuses.
pub fn all_answers() -> List<Answer> {
  topics = chat_topics() + all_issues().map(issue => Topic.excuse(issue))
  topics.flat_map(topic => Style.all.map(style => Answer { topic, style }))
}

// The side that an answer takes, in his words. This doesn't read Matter's columns, so that a slip
// in them shows.
pub table in_words(stance: Stance) -> Str {
  :yes(:swimming) => "you can swim"
  :no(:swimming)  => "you can't swim"
  :yes(:reading)  => "you can read"
  :no(:reading)   => "you can't read"
  :yes(:marriage) => "you have a wife"
  :no(:marriage)  => "you have never married"
  :yes(:family)   => "you have siblings"
  :no(:family)    => "you're an only child"
  :yes(:travel)   => "you've been abroad"
  :no(:travel)    => "you've never been abroad"
}

// As in "your coach, your spines and your friend". This doesn't call in_a_list, so that a slip in
// it shows.
pub fn listed_subjects(topics: [Topic]) -> Text {
  var subjects: Text = ""
  for at, topic in topics {
    if at > 0 {
      subjects += if at == topics.size - 1 { " and " } else { ", " }
    }

    subjects += topic.subject()
  }

  subjects
}

// The end of the step's page, from where it asks for the next line.
pub fn prompt_after(step: Step) -> Text {
  paragraphs = step.page.lines.split_where(line => line.is_empty())
  count = if step.game.race.turn() is :burrow { 2 } else { 1 }
  paragraphs.last_items(count).map(lines => flowing(lines)).join(" ")
}

pub fn sample(seed: Int) -> Playthrough {
  limit: Limit = [1, 2, 2, 3, 5][seed % 5]
  var game = Game.new(seed, limit), rng = random.new(seed + 1000), steps = List<Step>()
  opening = game.opening()
  while game.race.turn() is not :over(_) {
    before = copy game.race
    var sent = List<Answer>()
    is_bluffing = seed >= first_bluffer
      and before.bluff_refusal() is none
      and (before.lap == 1 or rng.below(3) == 0)
    offer: Page? = if is_bluffing { game.respond("bluff") } else { none }
    typed: Text = if is_bluffing {
      Style.all[rng.below(3)].name
    } else if before.turn() is :question(question) {
      is_reckless = seed >= first_bluffer and before.lap == 1
      if is_reckless {
        riskiest_style(before, question).name
      } else {
        choose_style(before, question, edit rng).name
      }
    } else {
      facts = facts_to_send(before)
      var numbers = List.filled_by(facts.size, at => at + 1)
      rng.shuffle(edit numbers)
      numbers.truncate(rng.below(min(limit, facts.size) + 1))
      sent = numbers.map(number => facts[number - 1])
      if numbers.is_empty() { "none" } else { numbers.map(number => "{number}").join(" ") }
    }

    page = game.respond(typed)
    expect game.race != before
    steps.push(Step { before, offer, typed, sent, page, game })
  }

  Playthrough { limit, opening, steps, race: game.race }
}

// What a burrow should offer: the last three pieces of small talk, and then any excuse of this lap.
pub fn facts_to_send(race: Race) -> List<Answer> {
  answers = race.hare.heard.filter(said => said.lap == race.lap).map(said => said.answer)
  answers.filter(answer => not answer.is_excuse()).last_items(3)
    + answers.filter(answer => answer.is_excuse())
}

// The doubts that should stand after these exchanges: all that he raised, except those on a subject
// that has since had the same excuse twice. It doesn't ask the hare what he has dropped.
pub fn standing_after(exchanges: [Exchange]) -> List<Doubt> {
  var standing = List<Doubt>()
  for at, exchange in exchanges {
    if exchange.doubt is some(doubt) { standing.push(doubt) }
    :excuse(issue) = exchange.said.answer.topic else continue
    if exchanges[..at].any(past => past.said.answer == exchange.said.answer) {
      standing.retain(doubt => issue_of(doubt.earlier.answer, doubt.later.answer) != issue)
    }
  }

  standing
}

// What a doubt over these two answers should be about.
pub fn issue_of(a: Answer, b: Answer) -> Issue {
  if a.topic is :excuse(issue) { return issue }
  if a.topic is :chat(chat) and b.topic == a.topic { return :question(chat) }
  :matter(
    Matter.all.first_where(matter => a.stance() == :yes(matter) or b.stance() == :yes(matter))
      else panic("they don't conflict")
  )
}

// A doubt on lap 1 is rare, unless the player looks for one.
fn riskiest_style(race: Race, question: Question) -> Style {
  answers = Style.all.map(style => Answer { topic: question.topic(), style })
  answers.max_by(
    answer => (
      race.hare.heard.any(past => conflict(past.answer, answer)),
      answer.stance() is not none,
    )
  )?.style else panic("there are three styles")
}

// Usually stays clear of all that the hare has heard, and says what the twin would.
fn choose_style(race: Race, question: Question, edit rng: Rng) -> Style {
  if rng.below(6) == 0 { return Style.all[rng.below(3)] }
  if race.exchange_about(question.topic(), :bottom) is some(hers) { return hers.said.answer.style }

  usual = race.twin.habit.style_for(question.mood)
  Style.all.min_by(
    style => (
      race.hare.heard.any(past => conflict(past.answer, Answer { topic: question.topic(), style })),
      style != usual,
    )
  ) else panic("there are three styles")
}

test "the samples reach every lap, with every kind of answer, message and ending" {
  races = List.filled_by(first_bluffer, seed => sample(seed).race)
  exchanges = races.flat_map(race => race.exchanges)
  for lap in 2..=9 {
    expect exchanges.any(exchange => exchange.said.lap == lap and exchange.doubt is not none)
  }

  for lap in [2, 4, 6, 8] {
    reasons =
      exchanges.filter(exchange => exchange.said.lap == lap).map(exchange => exchange.reason)
    expect reasons.has(:knew) and reasons.has(:habit) and reasons.has(:dodged)
    for size in 0..=2 {
      expect races.any(race => race.burrow.messages.get(lap - 1)?.facts.size == size)
    }
  }

  won = races.filter(race => race.turn() == :over(:hare_drops))
  for doubts in 0..=2 { expect won.any(race => race.hare.doubts.size == doubts) }
  for lap in [8, 9] {
    expect races.any(race => race.lap == lap and race.hare.is_sure())
  }
}

test "the samples have bluffs on every lap that allows one, with every outcome" {
  races = List.filled_by(sample_count - first_bluffer, at => sample(first_bluffer + at).race)
  hers = races
    .flat_map(race => race.exchanges)
    .filter(exchange => exchange.said.answer.is_excuse() and exchange.said.end == :bottom)
  for lap in [2, 4, 6, 8] { expect hers.any(exchange => exchange.said.lap == lap) }
  for reason in [Reason.knew, Reason.habit] {
    for left in 0..=1 {
      expect hers.any(
        exchange => exchange.reason == reason and exchange.retraction?.doubts_left == left
      )
    }
  }

  // Two bluffs work in one race, and he drops two doubts at once.
  expect races.any(race => race.hare.explained.size >= 2)
  expect races.any(
    race => race.hare.doubts.size - race.hare.standing().size > race.hare.explained.size
  )

  // A race is won after three doubts, and after a failed bluff. One is lost by a failed bluff, and
  // one before he has checked the excuse.
  won = races.filter(race => race.turn() == :over(:hare_drops))
  expect won.any(race => race.hare.doubts.size >= 3)
  expect won.any(race => race.hare.doubts.any(doubt => doubt.is_over_excuses()))
  lost = races.filter(race => race.hare.is_sure())
  expect lost.any(race => race.hare.doubts.last()?.is_over_excuses() == true)
  expect lost.any(race => race.hare.heard.count(said => said.answer.is_excuse()) % 2 == 1)
}
