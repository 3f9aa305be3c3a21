// Sample games for other tests to look through. A player who guesses is found out long before the
// late laps, so this one peeks at the race, and only slips now and then.
import random { Rng }
import ./burrow { Limit }
import ./game { Game }
import ./itinerary { Question }
import ./race { Race }
import ./screen { Page }
import ./talk { Answer, Issue, Matter, SmallTalk, Style, Topic, conflict }

pub const sample_count = 80

// One line that was typed: the facts that it sent, the page that it brought, and the game after it.
pub data Step { before: Race, typed: Text, sent: List<Answer>, page: Page, game: Game }

pub data Playthrough { limit: Limit, opening: Page, steps: List<Step>, race: Race }

// The lines as one, so that a test needn't know where they wrap.
pub fn flowing(lines: [Text]) -> Text { lines.join(" ").words().list().join(" ") }

pub fn chat_topics() -> List<Topic> { SmallTalk.all.map(chat => Topic.chat(chat)) }

pub fn all_issues() -> List<Issue> {
  SmallTalk.all.map(chat => Issue.question(chat)) + Matter.all.map(matter => Issue.matter(matter))
}

// Every answer that there is, with the excuses.
pub fn all_answers() -> List<Answer> {
  topics = chat_topics() + all_issues().map(issue => Topic.excuse(issue))
  topics.flat_map(topic => Style.all.map(style => Answer { topic, style }))
}

pub fn sample(seed: Int) -> Playthrough {
  limit: Limit = [1, 2, 2, 3, 5][seed % 5]
  var game = Game.new(seed, limit), rng = random.new(seed + 1000), steps = List<Step>()
  opening = game.opening()
  while game.race.turn() is not :over(_) {
    before = copy game.race
    var sent = List<Answer>()
    typed: Text = if before.turn() is :question(question) {
      choose_style(before, question, edit rng).name
    } else {
      var numbers: List<Int> = [1, 2, 3]
      rng.shuffle(edit numbers)
      numbers.truncate(rng.below(min(limit, 3) + 1))
      sent = numbers.map(number => before.exchanges.last_items(3)[number - 1].said.answer)
      if numbers.is_empty() { "none" } else { numbers.map(number => "{number}").join(" ") }
    }

    page = game.respond(typed)
    expect game.race != before
    steps.push(Step { before, typed, sent, page, game })
  }

  Playthrough { limit, opening, steps, race: game.race }
}

// Usually stays clear of all that the hare has heard, and says what the twin would.
fn choose_style(race: Race, question: Question, edit rng: Rng) -> Style {
  if rng.below(6) == 0 { return Style.all[rng.below(3)] }
  if race.exchange_about(question.topic, :bottom) is some(hers) { return hers.said.answer.style }

  usual = race.twin.habit.style_for(question.mood)
  Style.all.min_by(
    style => (
      race.hare.heard.any(past => conflict(past.answer, Answer { topic: question.topic, style })),
      style != usual,
    )
  ) else panic("there are three styles")
}

test "the samples reach every lap, with every kind of answer, message and ending" {
  races = List.filled_by(sample_count, seed => sample(seed).race)
  exchanges = races.flat_map(race => race.exchanges)
  for lap in 2..=9 {
    expect exchanges.any(exchange => exchange.said.lap == lap and exchange.doubt is not none)
  }

  for lap in [2, 4, 6, 8] {
    reasons =
      exchanges.filter(exchange => exchange.said.lap == lap).map(exchange => exchange.reason)
    expect reasons.has(:knew) and reasons.has(:habit) and reasons.has(:dodged)
    for size in 0..=2 {
      expect races.any(race => race.burrow.messages.get(lap - 1)?.facts.size == size)
    }
  }

  won = races.filter(race => race.turn() == :over(:hare_drops))
  for doubts in 0..=2 { expect won.any(race => race.hare.doubts.size == doubts) }
  for lap in [8, 9] {
    expect races.any(race => race.lap == lap and race.hare.is_sure())
  }
}
