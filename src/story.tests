// What `story` lists, first in chosen games and then in all the samples. The summary that ends it
// has its own examples in summary.tests.
import ./playthrough {
  Step, all_answers, flowing, in_words, listed_subjects, prompt_after, sample, sample_count,
}
import ./race { with_other_moods }
import ./scripted { game_after, marriage_doubt, play }
import ./talk { Matter, Stance }

test "the story has what was said, sent and received, and keeps the twin's other answer back" {
  var game = game_after(7, "3, 3, 3, 1")
  story = play(edit game, "story")
  expect story.contains("sent About your coach: A lawnmower. not sent About your spines: Eleven.")
  expect story.contains("from her About your book: The big cookery one.")
  expect not story.contains("About last night")
}

test "the story keeps a fact that she sent, even after the player has contradicted it" {
  var game = game_after(7, "3, 3, 3, 1, 1, 3")
  story = play(edit game, "story")
  expect story.contains("About your book: The Highway Code.")
  expect story.contains("from her About your book: The big cookery one. I can't read,")
}

// The story's lines, without its heading or the prompt that follows it.
fn story_after(seed: Int, lines: Str) -> List<Text> {
  var game = game_after(seed, lines)
  game.respond("story").lines.split_where(line => line.is_empty())[1][1..]
}

test "the story ends with the answers of hers that he quoted, at her end or at the player's" {
  expect story_after(1, "2, 1, 2, 2 3, 3, 3") == [
    "  not sent  About your best day: The day I fell into a trifle.",
    "  sent      About your first word: 'Checkmate.'",
    "  sent      About your job: I read bedtime stories to dormice. We've never",
    "            reached page two.",
    "  checked   About your treasure: A lucky hare's foot. Nobody you know.",
    "  checked   About your birthplace: Down a drain. It was raining. It still is,",
    "            down there.",
    "  quoted    About your best day: My near-wedding. I never did marry. She was a",
    "            hairbrush.",
    "  quoted    About your treasure: A medal from the Pope. I popped over to Rome",
    "            for it.",
  ]
}

test "an answer that he has only hinted at stays out of the story" {
  expect story_after(49, "1, 2, 2, 1 2") == [
    "  sent      About your coach: A cheetah, in my years abroad. I soon had to let",
    "            him go.",
    "  sent      About the prize money: All of it on an anniversary supper for my",
    "            wife.",
    "  not sent  About last night: In bed, under a pancake.",
    "  quoted    About last night: At the bottom of the pond. I can't swim, so I",
    "            walked.",
  ]
}

test "an answer that was both sent and quoted is listed once, as from her" {
  expect story_after(7, "3, 3, 3, 1, 1, 3") == [
    "  sent      About your coach: A lawnmower.",
    "  not sent  About your spines: Eleven. The rest are painted on.",
    "  not sent  About your friend: A conker. He's gone very quiet since the autumn.",
    "  checked   About last night: At a ball, refusing dukes. I've never married. It",
    "            would be unfair on the rest.",
    "  checked   About your book: The Highway Code. It has pictures of where I last",
    "            saw everyone.",
    "  from her  About your book: The big cookery one. I can't read, but the pages",
    "            taste of jam.",
    "  quoted    About your friend: A flea called Gerald. We go everywhere together.",
  ]
}

test "a quoted answer that the player gave, before or since, keeps the player's label" {
  first_lap: List<Text> = [
    "  sent      About your coach: My big sister. She ran ahead with a biscuit.",
    "  not sent  About your spines: Five thousand and two. My wife counts them to",
    "            get to sleep.",
    "  sent      About your friend: The Moon. She follows me everywhere. It's a bit",
    "            much.",
  ]
  expect story_after(7, "2, 2, 1, 1 3")
    == first_lap + [
      "  quoted    About last night: At a ball, refusing dukes. I've never married. It",
      "            would be unfair on the rest.",
    ]
  expect story_after(7, "2, 2, 1, 1 3, 1")
    == first_lap + [
      "  checked   About last night: At a ball, refusing dukes. I've never married. It",
      "            would be unfair on the rest.",
    ]
}

test "an answer that he has quoted in two doubts is listed once" {
  story = flowing(story_after(16, "3, 1, 2, 2 3, 3, 3, 1"))
  expect story.ends_with(
    "Abroad comes to me. quoted About your treasure: A medal from the Pope. I popped over to Rome "
      + "for it."
  )
}

test "with no doubt and no reply, the story has just the player's answers" {
  expect story_after(7, "3, 3, 3, 1 3") == [
    "  sent      About your coach: A lawnmower.",
    "  not sent  About your spines: Eleven. The rest are painted on.",
    "  sent      About your friend: A conker. He's gone very quiet since the autumn.",
  ]
}

test "the story has the player's excuse where they gave it, and hers if he quoted it" {
  var game = game_after(7, "{marriage_doubt}, bluff, 2, 1, 2, 1, 1, 1, none")
  story = play(edit game, "story")
  expect story.contains(
    "It's a bit much. not sent Excuse for marriage: We keep meaning to get up for the wedding, but "
      + "it's so warm in bed. checked About last night:"
  )
  expect story.contains("quoted Excuse for marriage: She married me. I never married her back.")
}

test "the story has an excuse that both gave just once" {
  (message, label) = each(("none", "not sent"), ("4", "sent"))
  var game = game_after(7, "{marriage_doubt}, bluff, 1, 1, 2, 1, 1, 1")
  expect play(edit game, message).contains("I drop every doubt about marriage")
  story = play(edit game, "story")
  expect story.contains("It's a bit much. {label} Excuse for marriage: She married me.")
  expect story.count("Excuse for") == 1
}

test "the story keeps the answers of a dropped doubt" {
  var game = game_after(7, "{marriage_doubt}, bluff, 2, 2, 2, 1, 1, 1, 4")
  expect game.race.hare.explained == [:matter(:marriage)]
  expect play(edit game, "story").contains("quoted About last night: At a ball, refusing dukes.")
}

fn story_line(fact: Answer) -> Text {
  if fact.topic is :excuse(issue) { return "Excuse for {issue.subject()}: {fact.line()}" }
  "About {fact.topic.subject()}: {fact.line()}"
}

// What the summary of this story should say, by the rules in NOTES.md. It doesn't ask the hare what
// he has accepted.
fn summary_of(story: Str, race: Race) -> Text {
  given = race.exchanges.map(exchange => exchange.said.answer)
  told = given.filter(answer => story.contains(answer.line()))
  var lines = List<Text>()
  for matter in [Matter.swimming, Matter.reading, Matter.marriage, Matter.family, Matter.travel] {
    sides = [Stance.yes(matter), Stance.no(matter)]
      .filter(side => told.any(answer => answer.stance() == side))
      .sorted_by(
        side => told.find_where(answer => answer.stance() == side) else panic("it's taken")
      )
    if sides.is_empty() { continue }
    var line: Text = ""
    for side in sides {
      topics = told.filter(answer => answer.stance() == side).map(answer => answer.topic)
      line += if line.is_empty() { "Y" + in_words(side)[1..] } else { ", and " + in_words(side) }
      line += " ({listed_subjects(Set.of(topics).keys())})"
    }

    excuses = given.filter(answer => answer.topic == :excuse(:matter(matter)))
    is_explained = excuses.size == 2 and excuses[0] == excuses[1]
    lines.push(line + if is_explained { ". That's been explained." } else { "." })
  }

  if lines.is_empty() { return "You've let nothing slip." }
  "What you've let slip: {lines.join(" ")}"
}

test "the story has the player's answers, her replies, what he quoted, a summary, and no more" {
  played = sample(each(0..sample_count))
  var sent = List<Answer>()
  for step in played.steps.filter(step => step.game.race.turn() is not :over(_)) {
    sent += step.sent
    race = step.game.race
    var story: Text = "Your story so far:"
    mine = race.exchanges.filter(exchange => exchange.said.lap % 2 == 1)
    for exchange in mine {
      fact = exchange.said.answer
      label = if exchange.question.is_check {
        "checked"
      } else if sent.has(fact) {
        "sent"
      } else {
        "not sent"
      }

      story += " {label} {story_line(fact)}"
    }

    for message in race.burrow.messages.filter(message => message.direction == :from_twin) {
      for fact in message.facts {
        if mine.any(exchange => exchange.said.answer == fact) { continue }
        story += " from her {story_line(fact)}"
      }
    }

    quotations = race.exchanges
      .filter_map(exchange => exchange.doubt)
      .flat_map(doubt => [doubt.earlier, doubt.later])
    for said in quotations.filter(said => said.end == :bottom) {
      item = story_line(said.answer)
      if not story.contains(item) { story += " quoted {item}" }
    }

    story += " {summary_of(story, race)}"
    if race.lap >= 3 {
      story += " Bramble may have let something slip in an answer that isn't listed here."
    }

    var game = copy step.game
    page = game.respond("story")
    expect flowing(page.lines) == "{story} {prompt_after(step)}"
    expect page.lines.all(line => line.size <= 79) and game == step.game
  }
}

// This goes by the printed pages alone. They show an answer as said by putting it after "YOU:" or
// in quotes, whoever is speaking, and a menu does neither.
test "the story has each answer that a page has shown as said, just once, and no other" {
  answers = all_answers()
  var told = List<Answer>()
  for step in sample(each(0..sample_count)).steps {
    if step.game.race.turn() is :over(_) { break }
    page = flowing(step.page.lines)
    told += answers.filter(
      answer => page.contains("YOU: {answer.line()}") or page.contains("\"{answer.line()}\"")
    )

    var game = copy step.game
    story = flowing(game.respond("story").lines).trim_suffix(prompt_after(step))
    for answer in answers {
      times = if told.has(answer) { 1 } else { 0 }
      expect story.count(answer.line()) == times
      expect story.count(story_line(answer)) == times
    }
  }
}

fn Race.repeat_move(edit self, step: Step) {
  if @turn() is :burrow {
    _ = @send(step.sent)
    return
  }

  style = step.game.race.exchanges[step.before.exchanges.size].said.answer.style
  _ = if step.offer is none { @answer(style) } else { @bluff(style) }
}

// Whether a player who made the same moves in both has had the same replies, doubts and pardons.
fn has_told_the_same(a: Race, b: Race) -> Bool {
  a.burrow == b.burrow and a.hare.doubts == b.hare.doubts and a.hare.explained == b.hare.explained
}

fn story_of(race: Race) -> List<Text> {
  var page = Page.new()
  show(edit page, race)
  page.lines
}

test "two races that differ only in answers that the player hasn't been told have the same story" {
  var laps_compared = Set<Int>()
  for seed in 0..sample_count {
    steps = sample(seed).steps
    for at, parting in steps {
      if parting.before.turn() is not :burrow { continue }
      var others = with_other_moods(parting.before)
      for edit other in others {
        for step in steps[at..] {
          other.repeat_move(step)
          race = step.game.race
          if other.hare.heard == race.hare.heard or not has_told_the_same(other, race) { break }
          expect story_of(other) == story_of(race)
          laps_compared.add(race.lap)
        }
      }
    }
  }

  expect [3, 5, 7, 9].all(lap => laps_compared.has(lap))
}
