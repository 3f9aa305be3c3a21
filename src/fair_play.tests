// Is the game fair? These players see only the printed page, and type lines as a person would.
import random
import ./game { Game }
import ./playthrough { all_answers, chat_topics, flowing }
import ./talk { Answer, Style, Topic, conflict }
import ./twin { Mood }

// Follows the advice in the rules. It understands every hint, and never forgets.
type Attentive {
  // The last page, as one line.
  page: Text = "",
  rules: Text = "",
  story: List<Answer> = [],
  // This lap's inventions, and the one that he yawned at.
  inventions: List<Answer> = [],
  dull: Answer? = none,
  // His mood at the last question of the twin's that has been worked out.
  mood: Mood = :smug,
}

fn Attentive.habit(self, mood: Mood) -> Style {
  Style.all.first_where(style => @rules.contains("{style.name} if he's {mood.name}"))
    else panic("the rules state her habit")
}

fn Attentive.type_line(edit self, lines: [Text]) -> Text {
  @page = flowing(lines)
  if @rules.is_empty() { @rules = @page }
  if @page.contains("He yawns.") { @dull = @inventions.last() }

  // The hare and the burrow put what the twin said in quotes.
  for answer in all_answers() {
    if @page.contains("\"{answer.line()}\"") { @story.push_unique(answer) }
  }

  if @page.contains("Send which?") { return @choose_facts() }

  topic = chat_topics().first_where(topic => @page.contains("{topic.question()} 1 grand"))
    else panic("no question on the page")
  style = if @page.contains("Invent something.") { @invent(topic) } else { @work_out(topic) }
  @story.push_unique(Answer { topic, style })
  style.name
}

// Stays clear of conflicts, spreads the styles, and lets as little slip as it can, in that order.
fn Attentive.invent(edit self, topic: Topic) -> Style {
  best = Style.all
      .map(style => Answer { topic, style })
      .min_by(
        answer => (
          @story.any(known => conflict(known, answer)),
          @inventions.any(made => made.style == answer.style and @dull != made),
          answer.stance() is not none,
        )
      )
    else panic("there are three styles")
  @inventions.push(best)
  best.style
}

fn Attentive.choose_facts(edit self) -> Text {
  @mood = Mood.all.first_where(mood => @page.contains("He is {mood.name.upper_ascii()}."))
    else panic("the page gives his mood")
  var numbers = List<Text>()
  for at, fact in @inventions {
    if @dull != fact and fact.style != @habit(@mood) { numbers.push("{at + 1}") }
  }

  @inventions = []
  if numbers.is_empty() { "none" } else { numbers.first_items(2).join(" ") }
}

fn Attentive.work_out(edit self, topic: Topic) -> Style {
  hinted = Style.all.first_where(style => @page.contains(Answer { topic, style }.hint()))
  possible =
    Mood.all.filter(mood => mood != @mood and not @page.contains("I wasn't {mood.name} when"))
  @mood = possible.first_where(
    mood => @page.contains("so {mood.name} when") or hinted == @habit(mood)
  ) else possible[0]
  told = @story.first_where(known => known.topic == topic)
  told?.style else hinted else @habit(@mood)
}

// Returns the hare's doubts at the end of the race.
fn play_attentively(seed: Int) -> Int {
  var game = Game.new(seed, 2), player = Attentive {}
  var page = game.opening()
  while game.race.turn() is not :over(_) { page = game.respond(player.type_line(page.lines)) }
  expect page.lines.has(
    if game.race.hare.doubts.size < 3 { "=== YOU WIN ===" } else { "=== FOUND OUT ===" }
  )
  game.race.hare.doubts.size
}

fn play_blindly(seed: Int) -> Int {
  var game = Game.new(seed, 2), rng = random.new(seed + 1000)
  while game.race.turn() is not :over(_) {
    _ = game.respond(if game.race.turn() is :burrow { "1 2" } else { "{1 + rng.below(3)}" })
  }

  game.race.hare.doubts.size
}

// A guess may be forced on lap 5, and another on lap 7. An unsent slip can also clash with an
// invention of the twin's, so even this player isn't sure to win.
test "a player who follows the rules and the remarks nearly always wins, and often with no doubt" {
  doubts = List.filled_by(200, seed => play_attentively(seed))
  expect doubts.count(count => count < 3) >= 195
  expect doubts.count(count => count == 0) >= 90
}

test "a player who guesses nearly always loses" {
  expect List.filled_by(200, seed => play_blindly(seed)).count(count => count < 3) <= 5
}
