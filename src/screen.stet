// The narration: the rules, the prompts, and what the player sees and hears as the race goes on.
import ./dialogue
import ./hare { Doubt, doubts_to_be_sure }
import ./itinerary { Question }
import ./page { Page, in_a_list }
import ./race { Ending, Exchange, Race, Refusal, Shout }
import ./talk { Answer, Style, Topic }
import ./twin { Habit, Mood }

fn hare_says(edit page: Page, text: Str) { page.labeled("HARE: ", text) }

fn menu_item(edit page: Page, number: Int, answer: Answer) {
  page.labeled("  {number} {answer.style.name.pad_end(6)}  ", answer.line())
}

fn menu(edit page: Page, topic: Topic) {
  for style in Style.all {
    menu_item(edit page, Int(style) + 1, Answer { topic, style })
  }
}

fn facts(count: Int) -> Text { count.with_noun("fact", "facts") }

table explanation(habit: Habit) -> Str {
  :obliging => "She won't be outdone, she mothers the tired, and she takes a sharp word to heart."
  :contrary => "She spoils his fun, she rubs it in, and she kills a temper with kindness."
  :peculiar => "She takes smugness for friendship, finds panting sad, and pulls rank on a temper."
}

fn habit_in_brief(habit: Habit) -> Text {
  Mood.all.map(mood => "{habit.style_for(mood).name} if he's {mood.name}").join(", ")
}

pub fn rules(edit page: Page, race: Race) {
  page.paragraph(
    "The hare laughed at your legs, so you have bet him a gold coin on a race of "
      + "{race.laps.size} laps. You won't be running. You stand at the top of the field, your twin "
      + "Bramble stands at the bottom, and he thinks that you're one very fast hedgehog. The flaw "
      + "in the plan is that he likes to chat."
  )
  page.blank_line()
  page.labeled(
    "THE HARE    ",
    "He asks new questions at each end, and repeats them at the other. He doubts you if a question "
      + "gets two different answers, or if two answers can't both be true, so mind what you let "
      + "slip. At {doubts_to_be_sure} doubts, the game is up.",
  )
  page.labeled(
    "HIS MOODS   ",
    "He's always smug, weary or cross. He checks your answers with Bramble in the mood he left you "
      + "in. Then his mood changes before each new question that he asks her. When he tells you a "
      + "mood that he wasn't in, it's never the one that he had just changed from.",
  )
  page.labeled(
    "BRAMBLE     ",
    "She gives any answer that she has heard or been sent. Otherwise she invents one, in a style "
      + "that depends on his mood. Today it's {habit_in_brief(race.twin.habit)}. "
      + "{explanation(race.twin.habit)} If that would contradict something she knows, she tries "
      + "the next style on the menu, going round to the top.",
  )
  page.labeled(
    "THE BURROW  ",
    "Each time he leaves you, you may send her up to {facts(race.burrow.limit)}. You needn't send "
      + "what she'd say anyway. She uses any room that you leave to send her own inventions back, "
      + "latest first. The rest you must work out from his remarks.",
  )
  page.labeled(
    "BLUFFING    ",
    "Once a lap, except on the last, you may type bluff at a question to make an excuse for his "
      + "latest doubt. You can send it like any fact. He checks your inventions with Bramble first, "
      + "then your excuse, quoting her both answers in the mood he left you in, and then asks his new "
      + "questions. If her excuse is the same, he drops every doubt on that subject. If it isn't, he "
      + "has another, and you can't bluff again. A doubt over two answers to one question is about "
      + "that question alone, so an excuse for reading won't clear a doubt about your book.",
  )
  page.paragraph("At any time you can type story, to see your story so far, or help or quit.")
}

// How he reaches the player, for each of the player's laps in turn.
const arrivals: List<Text> = [
  "The hare tears up the field like a thrown hat. \"Already here,\" you say.",
  "The hare skids in, looks behind him, and looks at you. \"Already here,\" you say.",
  "The hare arrives with one ear inside out. \"Already here,\" you say, and pat a yawn.",
  "The hare arrives at a walk, making running movements with his arms. \"Already here.\"",
  "The hare arrives mostly by chin. \"Don't,\" he says. \"Already here,\" you say.",
]

pub fn arrival(edit page: Page, race: Race) {
  doubts = "Doubts: {race.hare.standing().size} of {doubts_to_be_sure}"
  page.paragraph("=== LAP {race.lap} OF {race.laps.size} === {doubts} ===")
  page.add("Bramble goes {habit_in_brief(race.twin.habit)}.")
  page.paragraph(arrivals[race.lap / 2])
}

pub fn question(edit page: Page, race: Race, question: Question) {
  page.blank_line()
  if dialogue.remark(race, question) is some(remark) {
    hare_says(edit page, remark)
  } else if question.is_check {
    page.add("He gives nothing away about this one.")
  }

  hare_says(edit page, dialogue.asking(question))
  menu(edit page, question.topic())
  if race.bluff_refusal() is none {
    page.add("You can type bluff to explain away his latest doubt.")
  }

  task = if question.is_check { "What did Bramble say?" } else { "Invent something." }
  page.add("{task} (1, 2 or 3)")
}

pub fn excuses(edit page: Page, doubt: Doubt) {
  page.paragraph(
    "You think fast. His doubt is about {doubt.issue.subject()}, and this is what he heard."
  )
  for said in [doubt.earlier, doubt.later] { page.labeled("  ", dialogue.quotation(said)) }
  page.add("You could say:")
  menu(edit page, :excuse(doubt.issue))
  page.add("Which excuse? (1, 2 or 3, or none)")
}

table why_not(refusal: Refusal) -> Str {
  :bluff_failed    => "One bluff has failed, and he won't listen to another."
  :last_lap        => "This is the last lap, so Bramble couldn't back you up."
  :no_question     => "He has gone, and you're talking to a burrow."
  :already_bluffed => "You have already made an excuse on this lap."
  :no_doubt        => "He has no doubt to explain away."
}

pub fn refusal(edit page: Page, refusal: Refusal) {
  page.paragraph("You can't bluff. {why_not(refusal)}")
}

pub fn answered(edit page: Page, race: Race, exchange: Exchange) {
  page.blank_line()
  page.labeled("YOU:  ", exchange.said.answer.line())
  hare_says(edit page, dialogue.reaction(race, exchange))
  if exchange.doubt is not none { page.add("That's a doubt.") }
  if exchange.question.is_dull { page.add("He yawns. He won't be asking that one again.") }
}

table departure(mood: Mood) -> Str {
  :smug  => "He admires his own calves and bounds off towards Bramble. He is SMUG."
  :weary => "He sighs, picks up his feet one at a time, and sets off towards Bramble. He is WEARY."
  :cross => "He kicks a turnip and storms off towards Bramble. He is CROSS."
}

pub fn burrow(edit page: Page, race: Race) {
  page.paragraph(departure(race.parting_mood(race.lap)))
  page.paragraph("You put your nose in the burrow. It carries {facts(race.burrow.limit)}.")
  for at, fact in race.sendable() { menu_item(edit page, at + 1, fact) }
  page.add("Send which? (numbers with spaces between, or none)")
}

// What the player learns of the twin's lap: her reply, and the doubts that he raises or drops.
pub fn twins_lap(edit page: Page, sent: [Answer], reply: [Answer], shouts: [Shout]) {
  subjects = in_a_list(sent.map(fact => fact.topic.subject()))
  page.paragraph(if sent.is_empty() { "You send nothing." } else { "You send word of {subjects}." })
  page.add("Far away, a small voice says \"Already here,\" and there's some murmuring.")
  for fact in reply {
    page.labeled("BURROW: ", "He asked \"{fact.topic.question()}\" I said \"{fact.line()}\"")
  }

  for shout in shouts {
    page.paragraph("The hare's voice carries up the field.")
    match shout {
      :doubt(doubt) => {
        hare_says(edit page, dialogue.accusation(doubt))
        page.add("That's a doubt.")
        if doubt.is_over_excuses() { page.add("Your bluff has failed.") }
      }
      :retraction(retraction) => hare_says(edit page, dialogue.apology(retraction))
    }
  }
}

pub fn ending(edit page: Page, ending: Ending, doubts: Int) {
  match ending {
    :found_out => {
      page.paragraph("=== FOUND OUT ===")
      page.paragraph(
        "The hare climbs on a gatepost and looks at one end of the field, and then at the other. "
          + "Bramble waves. \"There are TWO of you,\" he says, and then, with real horror, \"and I "
          + "made conversation with BOTH.\" You lose the coin."
      )
    }
    :hare_drops => {
      page.paragraph("=== YOU WIN ===")
      page.paragraph(
        "The hare lies down in a furrow and hands up the gold coin. {last_words(doubts)}"
      )
    }
  }
}

fn last_words(doubts: Int) -> Text {
  match doubts {
    0 => "\"I have never felt that I knew anyone so well,\" he whispers. He hasn't one doubt, and "
      + "asks you to be godfather to his leverets. You take it in turns."
    1 => "\"There was just one odd thing,\" he says, but he's asleep before he can think what."
    else => "\"Something is wrong with you,\" he says, \"and when I can feel my legs I shall find "
      + "out what.\" You both move house that night."
  }
}
